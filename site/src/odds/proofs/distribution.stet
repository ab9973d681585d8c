// What follows when a distribution counts a list of rolls, and why a sum counts every pair.
part of distribution

proof fn first_results_are_counted(odds: Distribution, all: Rolls, count: Int) {
  require odds.counts(all) and 0 <= count <= odds.ways.size
  claim all.results.count(roll => odds.lowest <= roll < odds.lowest + count)
    == tally.total(odds.ways[..count])

  if count > 0 { first_results_are_counted(odds, all, count - 1) }
}

pub proof fn no_roll_is_outside(odds: Distribution, all: Rolls) {
  require odds.counts(all)
  claim every roll in all.results { odds.lowest <= roll < odds.lowest + odds.ways.size }

  first_results_are_counted(odds, all, odds.ways.size)
}

pub proof fn splits_the_rolls(odds: Distribution, all: Rolls, mark: Int) {
  require odds.counts(all)
  claim odds.level(mark) == all.results.count(roll => roll == mark)
  claim odds.below(mark) == all.results.count(roll => roll < mark)
  claim odds.above(mark) == all.results.count(roll => roll > mark)

  no_roll_is_outside(odds, all)
  first_results_are_counted(odds, all, min(max(mark + 1 - odds.lowest, 0), odds.ways.size))
}

pub proof fn reaches_as_often(odds: Distribution, all: Rolls, mark: Int) {
  require odds.counts(all)
  claim odds.level(mark) + odds.above(mark) == all.results.count(roll => roll >= mark)
  claim odds.outcomes.value() == all.results.size

  splits_the_rolls(odds, all, mark)
}

// A sum over the rolls can be taken a result at a time.
pub proof fn sum_by_results(odds: Distribution, all: Rolls, f: fn(Int) -> Int, count: Int) {
  require odds.counts(all) and 0 <= count <= odds.ways.size
  claim all.results.sum(roll => if roll < odds.lowest + count { f(roll) } else { 0 })
    == range_list(0, count).sum(at => tally.ways_at(odds.ways, at) * f(odds.lowest + at))

  no_roll_is_outside(odds, all)
  if count > 0 {
    sum_by_results(odds, all, f, count - 1)
    rolls.sum_up_to(all.results, f, odds.lowest + count - 1)
  }
}

proof fn pairs_are_counted(
  first: Distribution,
  second: Distribution,
  sum: Distribution,
  mine: Rolls,
  theirs: Rolls,
) {
  require sum.lowest == first.lowest + second.lowest
  require sum.outcomes.value() == first.outcomes.value() * second.outcomes.value()
  require every at: Size {
    tally.ways_at(sum.ways, at) == tally.ways_to_sum(first.ways, first.ways.size, second.ways, at)
  }

  require first.counts(mine) and second.counts(theirs)
  claim sum.counts(mine.plus(theirs))

  no_roll_is_outside(first, mine)
  rolls.size_by_parts(
    mine.results,
    roll => theirs.results.map(other => roll + other),
    theirs.results.size,
  )
  prove every at in 0..sum.ways.size {
    sum.ways[at].value() == mine.plus(theirs).results.count(roll => roll == sum.lowest + at)
  } by {
    spec total = sum.lowest + at
    prove every roll in mine.results {
      theirs.results.map(other => roll + other).count(pair => pair == total)
        == second.level(total - roll)
    } by {
      splits_the_rolls(second, theirs, total - roll)
    }

    rolls.count_by_parts(
      mine.results,
      roll => theirs.results.map(other => roll + other),
      pair => pair == total,
    )
    sum_by_results(first, mine, roll => second.level(total - roll), first.ways.size)
    prove tally.ways_at(sum.ways, at)
      == tally.ways_to_sum(first.ways, first.ways.size, second.ways, at)
  }
}
