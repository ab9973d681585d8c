// A contest is a roll that has to beat a mark. Against a target, the mark is that target. Against
// another roll, the odds are those of the difference between the two, and the mark is 0.
import big { Nat }
import ./chance { Chance }
import ./distribution { Distribution, Split }
import ./rolls { Rolls }

pub type Ties = win | lose | coin | reroll | draw

pub data Outcome { win: Chance, draw: Chance, loss: Chance }

// The chance to win is `wins` out of `trials`. A coin splits each outcome in two. Rerolling leaves
// the ties out, unless every roll ties, which would go on forever and so counts as a draw.
pub spec fn wins(odds: Distribution, mark: Int, ties: Ties) -> Int {
  match ties {
    :win => odds.above(mark) + odds.level(mark)
    :coin => 2 * odds.above(mark) + odds.level(mark)
    :lose | :reroll | :draw => odds.above(mark)
  }
}

pub spec fn trials(odds: Distribution, mark: Int, ties: Ties) -> Int {
  decided = odds.above(mark) + odds.below(mark)
  match ties {
    :coin => 2 * odds.outcomes.value()
    :reroll if decided > 0 => decided
    else => odds.outcomes.value()
  }
}

pub fn outcome(odds: Distribution, mark: Int, ties: Ties) -> Outcome {
  claim result.win.ways.value() == wins(odds, mark, ties)
  claim result.win.out_of.value() == trials(odds, mark, ties)

  // There's a draw only if the rule says that ties stand, or if rerolling could never break one.
  spec ties_stand = ties is :draw or (ties is :reroll and odds.level(mark) == odds.outcomes.value())
  claim result.draw.ways.value() == if ties_stand { odds.level(mark) } else { 0 }

  // The three chances add up to one.
  claim result.draw.out_of == result.win.out_of and result.loss.out_of == result.win.out_of
  claim result.win.ways.value() + result.draw.ways.value() + result.loss.ways.value()
    == result.win.out_of.value()

  // No rule for ties leaves either side with less than its chance of winning outright.
  claim result.win.ways.value() * odds.outcomes.value()
    >= odds.above(mark) * result.win.out_of.value()
  claim result.loss.ways.value() * odds.outcomes.value()
    >= odds.below(mark) * result.loss.out_of.value()

  Split { below, level, above } = odds.split_at(mark)
  nothing = Nat.zero()
  match ties {
    :win => shares(above.add(level), nothing, below)
    :lose => shares(above, nothing, below.add(level))
    :coin => shares(above.add(above).add(level), nothing, below.add(below).add(level))
    :reroll if not (above.is_zero() and below.is_zero()) => shares(above, nothing, below)
    :reroll | :draw => shares(above, level, below)
  }
}

// A gap above 0 is the player's roll being higher, and a gap of 0 is the two rolls being equal.
pub proof fn the_gap_compares_the_rolls(gap: Distribution, player: Rolls, opponent: Rolls) {
  require gap.counts(player.minus(opponent))
  claim gap.above(0) == player.pairs(opponent, (mine, theirs) => mine > theirs)
  claim gap.level(0) == player.pairs(opponent, (mine, theirs) => mine == theirs)
  claim gap.below(0) == player.pairs(opponent, (mine, theirs) => mine < theirs)

  distribution.splits_the_rolls(gap, player.minus(opponent), 0)
  count_gaps(player, opponent, margin => margin > 0, (mine, theirs) => mine > theirs)
  count_gaps(player, opponent, margin => margin == 0, (mine, theirs) => mine == theirs)
  count_gaps(player, opponent, margin => margin < 0, (mine, theirs) => mine < theirs)
}

proof fn count_gaps(
  player: Rolls,
  opponent: Rolls,
  by_gap: fn(Int) -> Bool,
  by_pair: fn(Int, Int) -> Bool,
) {
  require every mine in player.results {
    every theirs in opponent.results { by_gap(mine - theirs) == by_pair(mine, theirs) }
  }

  claim player.minus(opponent).results.count(by_gap) == player.pairs(opponent, by_pair)

  rolls.count_by_parts(
    player.results,
    mine => opponent.results.map(theirs => mine - theirs),
    by_gap,
  )
}

fn shares(win: Nat, draw: Nat, loss: Nat) -> Outcome {
  proved require win.value() + draw.value() + loss.value() > 0

  all = win.add(draw).add(loss)
  Outcome { win: Chance(win, all), draw: Chance(draw, all), loss: Chance(loss, all) }
}
