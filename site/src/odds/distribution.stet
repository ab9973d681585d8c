import big { Nat }
import ./chance { Chance }
import ./tally { Tally }

// The chance of every result of a roll. The dice can fall in `outcomes` ways that are equally
// likely, and `ways[i]` of those give the result `lowest + i`.
pub type Distribution {
  pub readonly lowest: Int,
  pub readonly ways: Tally,
  pub readonly outcomes: Nat,
}
  // The chances add up to one. No code gets `outcomes` by adding up `ways`, so this would be false
  // if a sum lost an outcome or counted one twice.
  claim tally.total(@ways) == @outcomes.value() and @outcomes.value() > 0

pub fn Distribution.new(lowest: Int, take ways: Tally, take outcomes: Nat) -> Distribution {
  proved require tally.total(ways) == outcomes.value() and outcomes.value() > 0

  Distribution { lowest, ways, outcomes }
}

pub fn Distribution.certain(total: Int) -> Distribution {
  Distribution(total, [Nat.from_u64(1)], Nat.from_u64(1))
}

pub fn Distribution.fair_die(sides: u8) -> Distribution {
  require sides > 0

  Distribution(1, List.filled(sides, Nat.from_u64(1)), Nat.from_u64(sides))
}

pub fn Distribution.highest(self) -> Int { @lowest + @ways.size - 1 }

pub fn Distribution.exactly(self, total: Int) -> Chance {
  Chance(@ways.get(total - @lowest) else Nat.zero(), @outcomes)
}

pub fn Distribution.shifted(self, bonus: Int) -> Distribution {
  Distribution(@lowest + bonus, @ways, @outcomes)
}

pub fn Distribution.negated(self) -> Distribution {
  Distribution(-@highest(), @ways.reversed(), @outcomes)
}

pub fn Distribution.plus(self, other: Distribution) -> Distribution {
  sums = tally.of_sums(@ways, other.ways)
  Distribution(@lowest + other.lowest, sums, @outcomes.mul(other.outcomes))
}

pub fn Distribution.minus(self, other: Distribution) -> Distribution { @plus(other.negated()) }
