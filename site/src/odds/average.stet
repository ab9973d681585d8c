// The average result of a roll, or the difference between two averages, as an exact fraction.
import big { Integer, Nat }
import ./chance
import ./distribution { Distribution }
import ./rolls { Rolls }
import ./tally

pub type Average { sum: Integer, out_of: Integer }
  claim @out_of.value() > 0

// Adds up the results of all the outcomes that give one of the first `count` results.
spec fn sum_of_results(odds: Distribution, count: Int) -> Int {
  range_list(0, count).sum(at => (odds.lowest + at) * odds.level(odds.lowest + at))
}

pub fn Average.new(odds: Distribution) -> Average {
  claim result.sum.value() == sum_of_results(odds, odds.ways.size)
  claim result.out_of.value() == odds.outcomes.value()

  var sum = Integer.from_int(0)
  for at, ways in odds.ways {
    invariant sum.value() == sum_of_results(odds, at)

    sum = sum.add(ways.to_integer().mul_int(odds.lowest + at))
  }

  Average { sum, out_of: odds.outcomes.to_integer() }
}

pub proof fn is_the_sum_of_every_roll(odds: Distribution, all: Rolls) {
  require odds.counts(all)
  claim sum_of_results(odds, odds.ways.size) == all.results.sum()

  distribution.no_roll_is_outside(odds, all)
  distribution.sum_by_results(odds, all, roll => roll, odds.ways.size)
}

// How much the house rule raises the average. It's negative if the house rule lowers it.
pub fn gain(old_odds: Distribution, house_odds: Distribution) -> Average {
  spec old_outcomes = old_odds.outcomes.value()
  spec house_outcomes = house_odds.outcomes.value()
  claim result.out_of.value() == house_outcomes * old_outcomes
  claim result.sum.value()
    == sum_of_results(house_odds, house_odds.ways.size) * old_outcomes
      - sum_of_results(old_odds, old_odds.ways.size) * house_outcomes

  Average(house_odds).minus(Average(old_odds))
}

fn Average.minus(self, other: Average) -> Average {
  Average {
    sum: @sum.mul(other.out_of).sub(other.sum.mul(@out_of)),
    out_of: @out_of.mul(other.out_of),
  }
}

pub fn Average.sign(self) -> Int {
  claim result == @sum.value().clamp(-1, 1)

  @sum.sign()
}

pub fn Average.abs(self) -> Average {
  claim result.sum.value() == @sum.value().abs() and result.out_of == @out_of

  Average { sum: @sum.abs(), out_of: @out_of }
}

// A half goes toward 0, as it does for any other pair of bonuses that are equally close.
pub fn Average.nearest_whole(self) -> Int {
  claim 2 * (result * @out_of.value() - @sum.value()).abs() <= @out_of.value()
  claim if 2 * (result * @out_of.value() - @sum.value()).abs() == @out_of.value() {
    (result * @out_of.value()).abs() < @sum.value().abs()
  }

  @rounded(1, :half_down)
}

pub fn Average.to_two_places(self) -> Text {
  spec nearest = (200 * @sum.value().abs() + @out_of.value()) / (2 * @out_of.value())
  spec digits = chance.two_places(nearest)
  claim if @sum.value() < 0 and nearest > 0 {
    result == "−".bytes + digits
  } else {
    result == digits
  }

  hundredths = @rounded(100, :half_up)
  prove hundredths.abs() == nearest and (hundredths < 0) == (@sum.value() < 0 and nearest > 0)
  sign = if hundredths < 0 { "−" } else { "" }
  "{sign}{hundredths.abs() / 100}.{(hundredths.abs() % 100).zero_pad(2)}"
}

// A house rule that only adds a bonus to the old one gains exactly that much.
pub proof fn a_bonus_is_worth_itself(odds: Distribution, moved: Distribution, bonus: Int) {
  require moved.lowest == odds.lowest + bonus and moved.ways == odds.ways
  claim if gain(odds, moved) returns found { found.sum.value() == bonus * found.out_of.value() }

  prove every count in 0..=odds.ways.size {
    sum_of_results(moved, count)
      == sum_of_results(odds, count) + bonus * tally.total(odds.ways[..count])
  }

  prove sum_of_results(moved, moved.ways.size)
    == sum_of_results(odds, odds.ways.size) + bonus * odds.outcomes.value()
}

fn Average.rounded(self, scale: Int, rounding: Round) -> Int {
  @sum.mul_int(scale).div_rounded(@out_of, rounding)?.to_int() else panic("an average is small")
}
