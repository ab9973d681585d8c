// Finds the target, or the flat bonus, that comes closest to giving a wanted chance.
import ./chance { Chance }
import ./contest { Ties, outcome, trials, wins }
import ./distribution { Distribution }

// Whether the chance to beat `mark` is at least as close to `wanted` as the chance to beat `other`.
pub spec fn is_as_close(
  odds: Distribution,
  ties: Ties,
  wanted: Chance,
  mark: Int,
  other: Int,
) -> Bool {
  wanted.gap(wins(odds, mark, ties), trials(odds, mark, ties)) * trials(odds, other, ties)
    <= wanted.gap(wins(odds, other, ties), trials(odds, other, ties)) * trials(odds, mark, ties)
}

// Of targets that are equally close, this picks the lowest, but it doesn't go on down past one that
// can't be missed.
pub fn target(odds: Distribution, ties: Ties, wanted: Chance) -> Int {
  claim every other: Int { is_as_close(odds, ties, wanted, result, other) }

  // A lower target is as close only if this one already can't be missed.
  claim every other: Int {
    if other < result and is_as_close(odds, ties, wanted, other, result) {
      wins(odds, result, ties) == trials(odds, result, ties)
    }
  }

  // And it's never lower than it has to be for that, since the next one up can be missed.
  claim if ties is :win | :lose {
    wins(odds, result + 1, ties) < trials(odds, result + 1, ties)
  }

  sure = if ties is :win { odds.lowest } else { odds.lowest - 1 }
  best = closest_mark(odds, ties, wanted, sure)
  prove wins(odds, sure, ties) == trials(odds, sure, ties)
  prove odds.below(best + 1) + (if ties is :win { 0 } else { odds.level(best + 1) })
    >= odds.level(odds.lowest)
    > 0
  best
}

// Adding a bonus to the roll is the same as taking it off the mark. Of bonuses that are equally
// close, this picks the one that's nearest to 0.
pub fn bonus(odds: Distribution, mark: Int, ties: Ties, wanted: Chance) -> Int {
  claim every other: Int { is_as_close(odds, ties, wanted, mark - result, other) }
  claim every other: Int {
    if is_as_close(odds, ties, wanted, other, mark - result) {
      result.abs() <= (mark - other).abs()
    }
  }

  mark - closest_mark(odds, ties, wanted, mark)
}

pub proof fn a_bonus_lowers_the_mark(odds: Distribution, added: Int, mark: Int, ties: Ties) {
  claim if odds.shifted(added) returns moved {
    wins(moved, mark, ties) == wins(odds, mark - added, ties)
      and trials(moved, mark, ties) == trials(odds, mark - added, ties)
  }
}

spec fn is_as_good(
  odds: Distribution,
  ties: Ties,
  wanted: Chance,
  preferred: Int,
  mark: Int,
  other: Int,
) -> Bool {
  is_as_close(odds, ties, wanted, mark, other)
    and (not is_as_close(odds, ties, wanted, other, mark)
      or (mark - preferred).abs() <= (other - preferred).abs())
}

// A mark that's more than one step outside the results has the same chance as one that's just
// outside, so there's no need to look further.
fn closest_mark(odds: Distribution, ties: Ties, wanted: Chance, preferred: Int) -> Int {
  claim every other: Int { is_as_good(odds, ties, wanted, preferred, result, other) }

  (first, last) = (odds.lowest - 1, odds.highest() + 1)
  var best = preferred
  for mark in first..last + 1 {
    invariant is_as_good(odds, ties, wanted, preferred, best, preferred)
    invariant every other in first..mark { is_as_good(odds, ties, wanted, preferred, best, other) }

    order = wanted.compare_gaps(outcome(odds, mark, ties).win, outcome(odds, best, ties).win)
    if order < 0 or (order == 0 and (mark - preferred).abs() < (best - preferred).abs()) {
      best = mark
    }
  }

  prove every other: Int { is_as_good(odds, ties, wanted, preferred, best, other) } by {
    // This mark was tried. It has the same chance as the other, and is no farther from `preferred`.
    spec tried = if other < first {
      min(first, preferred)
    } else if other > last {
      max(last, preferred)
    } else {
      other
    }

    prove wins(odds, other, ties) == wins(odds, tried, ties)
    prove trials(odds, other, ties) == trials(odds, tried, ties)
  }

  best
}
