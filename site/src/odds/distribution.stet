import big { Nat }
import ./chance { Chance }
import ./rolls { Rolls }
import ./tally { Tally }

part proofs/distribution

// The chance of every result of a roll. The dice can fall in `outcomes` ways that are equally
// likely, and `ways[i]` of those give the result `lowest + i`.
pub type Distribution {
  pub readonly lowest: Int,
  pub readonly ways: Tally,
  pub readonly outcomes: Nat,
  running_totals: List<Nat>,
}
  // The chances add up to one. No code gets `outcomes` by adding up `ways`, so this would be false
  // if a sum lost an outcome or counted one twice.
  claim tally.total(@ways) == @outcomes.value() and @outcomes.value() > 0
  claim tally.are_running_totals(@running_totals, @ways)
  // The lowest and the highest result can both happen, as the page says when it names them.
  claim tally.is_trimmed(@ways)

pub fn Distribution.new(lowest: Int, take ways: Tally, take outcomes: Nat) -> Distribution {
  proved require tally.total(ways) == outcomes.value() and outcomes.value() > 0
  proved require tally.is_trimmed(ways)

  running_totals = tally.running_totals(ways)
  Distribution { lowest, ways, outcomes, running_totals }
}

// Leaves off the results at either end that can't happen.
pub fn Distribution.trimmed(lowest: Int, ways: [Nat], take outcomes: Nat) -> Distribution {
  proved require tally.total(ways) == outcomes.value() and outcomes.value() > 0
  claim result.outcomes == outcomes
  claim every total: Int { result.level(total) == tally.ways_at(ways, total - lowest) }

  var from = 0, to = ways.size
  while ways[from].is_zero() { from += 1 }
  while ways[to - 1].is_zero() {
    invariant from < to <= ways.size and tally.total(ways[from..to]) == outcomes.value()

    to -= 1
  }

  Distribution(lowest + from, ways[from..to], outcomes)
}

// Whether each result has as many ways as there are rolls that give it, and no roll is left over.
pub spec fn Distribution.counts(self, all: Rolls) -> Bool {
  opaque

  @outcomes.value() == all.results.size and every at in 0..@ways.size {
    @ways[at].value() == all.results.count(roll => roll == @lowest + at)
  }
}

pub fn Distribution.certain(total: Int) -> Distribution {
  claim result.counts(rolls.only(total))

  Distribution(total, [Nat.from_u64(1)], Nat.from_u64(1))
}

pub fn Distribution.fair_die(sides: u8) -> Distribution {
  require sides > 0
  claim result.counts(rolls.faces(1, sides))

  Distribution(1, List.filled(sides, Nat.from_u64(1)), Nat.from_u64(sides))
}

pub fn Distribution.highest(self) -> Int { @lowest + @ways.size - 1 }

// How many of the outcomes give a result that's less than `mark`, equal to it, and greater.
pub spec fn Distribution.below(self, mark: Int) -> Int {
  tally.total(@ways[..min(max(mark - @lowest, 0), @ways.size)])
}

pub spec fn Distribution.level(self, mark: Int) -> Int {
  if 0 <= mark - @lowest < @ways.size { @ways[mark - @lowest].value() } else { 0 }
}

pub spec fn Distribution.above(self, mark: Int) -> Int {
  tally.total(@ways[min(max(mark + 1 - @lowest, 0), @ways.size)..])
}

pub data Split { below: Nat, level: Nat, above: Nat }

pub fn Distribution.split_at(self, mark: Int) -> Split {
  claim result.below.value() == @below(mark)
  claim result.level.value() == @level(mark)
  claim result.above.value() == @above(mark)

  not_above = @running_totals[(mark + 1 - @lowest).clamp(0, @ways.size)]
  Split {
    below: @running_totals[(mark - @lowest).clamp(0, @ways.size)],
    level: @ways.get(mark - @lowest) else Nat.zero(),
    above: @outcomes.checked_sub(not_above) else panic("the chances add up to one"),
  }
}

pub fn Distribution.exactly(self, total: Int) -> Chance {
  claim result.ways.value() == @level(total) and result.out_of == @outcomes

  Chance(@split_at(total).level, @outcomes)
}

pub fn Distribution.at_least(self, total: Int) -> Chance {
  claim result.ways.value() == @level(total) + @above(total) and result.out_of == @outcomes

  split = @split_at(total)
  Chance(split.level.add(split.above), @outcomes)
}

pub fn Distribution.shifted(self, bonus: Int) -> Distribution {
  claim every all: Rolls {
    if @counts(all) { result.counts(all.shifted(bonus)) }
  }

  Distribution(@lowest + bonus, @ways, @outcomes)
}

pub fn Distribution.negated(self) -> Distribution {
  claim every all: Rolls {
    if @counts(all) { result.counts(all.negated()) }
  }

  Distribution(-@highest(), @ways.reversed(), @outcomes)
}

pub fn Distribution.plus(self, other: Distribution) -> Distribution {
  claim every mine: Rolls {
    every theirs: Rolls {
      if @counts(mine) and other.counts(theirs) { result.counts(mine.plus(theirs)) }
    }
  } by {
    pairs_are_counted(self, other, result, mine, theirs)
  }

  sums = tally.of_sums(@ways, other.ways)
  Distribution(@lowest + other.lowest, sums, @outcomes.mul(other.outcomes))
}

pub fn Distribution.minus(self, other: Distribution) -> Distribution {
  claim every mine: Rolls {
    every theirs: Rolls {
      if @counts(mine) and other.counts(theirs) { result.counts(mine.minus(theirs)) }
    }
  }

  @plus(other.negated())
}
