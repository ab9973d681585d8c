// The average result of a roll, or the difference between two averages, as an exact fraction.
import big { Integer, Nat }
import ./distribution { Distribution }

pub type Average { sum: Integer, out_of: Integer }
  claim @out_of.value() > 0

// Adds up the results of all the outcomes that give one of the first `count` results.
spec fn sum_of_results(odds: Distribution, count: Int) -> Int {
  range_list(0, count).sum(at => (odds.lowest + at) * odds.level(odds.lowest + at))
}

pub fn Average.new(odds: Distribution) -> Average {
  claim result.sum.value() == sum_of_results(odds, odds.ways.size)
  claim result.out_of.value() == odds.outcomes.value()

  var sum = Integer.from_int(0)
  for at, ways in odds.ways {
    invariant sum.value() == sum_of_results(odds, at)

    sum = sum.add(ways.to_integer().mul_int(odds.lowest + at))
  }

  Average { sum, out_of: odds.outcomes.to_integer() }
}

pub fn Average.minus(self, other: Average) -> Average {
  Average {
    sum: @sum.mul(other.out_of).sub(other.sum.mul(@out_of)),
    out_of: @out_of.mul(other.out_of),
  }
}

pub fn Average.sign(self) -> Int { @sum.sign() }

pub fn Average.abs(self) -> Average { Average { sum: @sum.abs(), out_of: @out_of } }

// A half goes toward 0, as it does for any other pair of bonuses that are equally close.
pub fn Average.nearest_whole(self) -> Int {
  claim 2 * (result * @out_of.value() - @sum.value()).abs() <= @out_of.value()

  @rounded(1, :half_down)
}

pub fn Average.to_two_places(self) -> Text {
  hundredths = @rounded(100, :half_up)
  sign = if hundredths < 0 { "−" } else { "" }
  "{sign}{hundredths.abs() / 100}.{(hundredths.abs() % 100).zero_pad(2)}"
}

fn Average.rounded(self, scale: Int, rounding: Round) -> Int {
  @sum.mul_int(scale).div_rounded(@out_of, rounding)?.to_int() else panic("an average is small")
}
