// Why the tallies of a reroll, of an extra roll and of hits count the rolls that meaning.stet
// lists.
part of chances

proof fn rerolls_are_counted(sides: Int, low: Int, odds: Distribution) {
  require 1 <= low < sides and odds.lowest == 1 and odds.ways.size == sides
  require odds.outcomes.value() == sides * sides
  require every at: Size {
    if at < sides {
      tally.ways_at(odds.ways, at) == low + if at >= low { sides } else { 0 }
    }
  }

  spec die = rolls.faces(1, sides)
  claim odds.counts(meaning.rerolled_once(die, low))

  rolls.size_by_parts(
    die.results,
    first => die.results.map(second => if first <= low { second } else { first }),
    sides,
  )
  prove every at in 0..odds.ways.size {
    odds.ways[at].value()
      == meaning.rerolled_once(die, low).results.count(roll => roll == odds.lowest + at)
  } by {
    spec face = odds.lowest + at
    prove die.results.count(roll => roll == face) == 1
    prove every first in die.results {
      die.results
          .map(second => if first <= low { second } else { first })
          .count(roll => roll == face)
        == if first <= low { 1 } else if first == face { sides } else { 0 }
    }

    rolls.count_by_parts(
      die.results,
      first => die.results.map(second => if first <= low { second } else { first }),
      roll => roll == face,
    )
    prove every n in 0..=sides {
      range_list(1, n + 1)
          .sum(first => if first <= low { 1 } else if first == face { sides } else { 0 })
        == min(n, low) + if low < face <= n { sides } else { 0 }
    }
  }
}

proof fn extras_are_counted(
  die: Distribution,
  extra: Distribution,
  first: Rolls,
  more: Rolls,
  odds: Distribution,
) {
  spec top = die.ways.size - 1
  spec top_face = die.lowest + top

  require die.counts(first) and extra.counts(more) and top > 0
  require odds.lowest == die.lowest
    and odds.outcomes.value() == die.outcomes.value() * extra.outcomes.value()
  require every at: Size {
    tally.ways_at(odds.ways, at)
      == extra.outcomes.value() * tally.ways_at(die.ways[..top], at)
        + tally.ways_at(die.ways, top) * tally.ways_at(extra.ways, at - top - extra.lowest)
  }

  claim odds.counts(meaning.adding_on(first, top_face, more))

  rolls.size_by_parts(
    first.results,
    face => more.results.map(roll => if face == top_face { face + roll } else { face }),
    more.results.size,
  )
  prove every at in 0..odds.ways.size {
    odds.ways[at].value()
      == meaning.adding_on(first, top_face, more).results.count(roll => roll == odds.lowest + at)
  } by {
    spec total = odds.lowest + at
    spec earned = extra.level(total - top_face)
    spec stood = if total == top_face { 0 } else { more.results.size }
    distribution.splits_the_rolls(extra, more, total - top_face)
    distribution.splits_the_rolls(die, first, total)
    distribution.splits_the_rolls(die, first, top_face)
    prove every face in first.results {
      more.results
          .map(roll => if face == top_face { face + roll } else { face })
          .count(roll => roll == total)
        == (if face == top_face { earned } else { 0 }) + (if face == total { stood } else { 0 })
    }

    rolls.count_by_parts(
      first.results,
      face => more.results.map(roll => if face == top_face { face + roll } else { face }),
      roll => roll == total,
    )
    two_faces(first.results, top_face, earned, total, stood)
    prove odds.ways[at].value() == tally.ways_at(odds.ways, at)
  }
}

proof fn two_faces(die: [Int], one: Int, one_ways: Int, other: Int, other_ways: Int) {
  claim die.sum(
    face => (if face == one { one_ways } else { 0 }) + (if face == other { other_ways } else { 0 })
  ) == die.count(face => face == one) * one_ways + die.count(face => face == other) * other_ways
}

// How many of the extra roll's outcomes leave a die that shows `face` with `score` hits.
spec fn ways_from(
  face: Int,
  top: Int,
  hits: Hits,
  is_extra: Bool,
  extra: Distribution,
  score: Int,
) -> Int {
  opaque

  rest = score - meaning.hits_on(face, top, hits, is_extra)
  if face == top { extra.level(rest) } else if rest == 0 { extra.outcomes.value() } else { 0 }
}

// The ways to `score` that start from one of the die's first `count` faces.
spec fn ways_to_score(
  die: Distribution,
  count: Int,
  top: Int,
  hits: Hits,
  is_extra: Bool,
  extra: Distribution,
  score: Int,
) -> Int {
  range_list(0, count).sum(
    at => tally.ways_at(die.ways, at)
      * ways_from(die.lowest + at, top, hits, is_extra, extra, score)
  )
}

proof fn one_face_is_counted(
  face: Int,
  top: Int,
  hits: Hits,
  is_extra: Bool,
  extra: Distribution,
  more: Rolls,
  score: Int,
) {
  require extra.counts(more)
  claim meaning.scores_with(face, top, hits, is_extra, more).count(roll => roll == score)
    == ways_from(face, top, hits, is_extra, extra, score)

  spec own = meaning.hits_on(face, top, hits, is_extra)
  distribution.splits_the_rolls(extra, more, score - own)
}

proof fn one_score_is_counted(
  die: Distribution,
  top: Int,
  hits: Hits,
  is_extra: Bool,
  extra: Distribution,
  first: Rolls,
  more: Rolls,
  score: Int,
) {
  require die.counts(first) and extra.counts(more)
  claim meaning.scoring(first, top, hits, is_extra, more).results.count(roll => roll == score)
    == ways_to_score(die, die.ways.size, top, hits, is_extra, extra, score)

  prove every face in first.results {
    meaning.scores_with(face, top, hits, is_extra, more).count(roll => roll == score)
      == ways_from(face, top, hits, is_extra, extra, score)
  } by {
    one_face_is_counted(face, top, hits, is_extra, extra, more, score)
  }

  rolls.count_by_parts(
    first.results,
    face => meaning.scores_with(face, top, hits, is_extra, more),
    roll => roll == score,
  )
  distribution.no_roll_is_outside(die, first)
  distribution.sum_by_results(
    die,
    first,
    face => ways_from(face, top, hits, is_extra, extra, score),
    die.ways.size,
  )
}

proof fn hits_are_counted(
  die: Distribution,
  top: Int,
  hits: Hits,
  is_extra: Bool,
  extra: Distribution,
  first: Rolls,
  more: Rolls,
  odds: Distribution,
) {
  require die.counts(first) and extra.counts(more)
  require odds.outcomes.value() == die.outcomes.value() * extra.outcomes.value()
  require every at in 0..odds.ways.size {
    odds.ways[at].value()
      == ways_to_score(die, die.ways.size, top, hits, is_extra, extra, odds.lowest + at)
  }

  spec all = meaning.scoring(first, top, hits, is_extra, more)
  claim odds.counts(all)

  rolls.size_by_parts(
    first.results,
    face => meaning.scores_with(face, top, hits, is_extra, more),
    more.results.size,
  )
  prove every at in 0..odds.ways.size {
    odds.ways[at].value() == all.results.count(roll => roll == odds.lowest + at)
  } by {
    one_score_is_counted(die, top, hits, is_extra, extra, first, more, odds.lowest + at)
  }
}
