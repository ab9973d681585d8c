// A chance is an exact fraction. It's rounded only as it's written out or drawn, and never so far
// that a possible result looks impossible.
import big { Nat }
import ./divisor

pub type Chance { pub readonly ways: Nat, pub readonly out_of: Nat }
  claim @ways.value() <= @out_of.value() and @out_of.value() > 0

pub fn Chance.new(take ways: Nat, take out_of: Nat) -> Chance {
  proved require ways.value() <= out_of.value() and out_of.value() > 0

  Chance { ways, out_of }
}

pub fn Chance.ratio(ways: u32, out_of: u32) -> Chance {
  require ways <= out_of and out_of > 0

  Chance(Nat.from_u64(ways), Nat.from_u64(out_of))
}

pub fn Chance.is_impossible(self) -> Bool {
  claim result == (@ways.value() == 0)

  @ways.is_zero()
}

pub fn Chance.is_certain(self) -> Bool {
  claim result == (@ways.value() == @out_of.value())

  @ways.compare(@out_of) == 0
}

// Returns this share of `whole`, to the nearest whole number. A half rounds up.
pub fn Chance.share_of(self, whole: u32) -> Int {
  claim big.is_rounded_quotient(result, @ways.value() * whole, @out_of.value(), :half_up)

  share = @ways.to_integer().mul_int(whole).div_rounded(@out_of.to_integer(), :half_up)
  share?.to_int() else panic("a share is no larger than the whole")
}

// How a number of hundredths is written, so that 705 is "7.05".
pub spec fn two_places(hundredths: Int) -> [u8] {
  require hundredths >= 0

  decimal(hundredths / 100) + "." + zero_padded(hundredths % 100, 2)
}

// Writes the chance to a hundredth of a percent, as in "16.67%".
pub fn Chance.percent(self) -> Text {
  claim (result == "0%") == @is_impossible()
  claim (result == "100%") == @is_certain()
  claim result != "0.00%" and result != "100.00%"

  // The chance is rounded to the nearest hundredth of a percent, and a half rounds up.
  spec nearest = (20_000 * @ways.value() + @out_of.value()) / (2 * @out_of.value())
  claim if 0 < nearest < 10_000 { result == two_places(nearest) + "%" }
  claim if nearest == 0 and not @is_impossible() { result == "<0.01%" }
  claim if nearest == 10_000 and not @is_certain() { result == ">99.99%" }

  if @is_impossible() { return "0%" }
  if @is_certain() { return "100%" }
  hundredths = @share_of(10_000)
  if hundredths <= 0 { return "<0.01%" }
  if hundredths >= 10_000 { return ">99.99%" }
  "{hundredths / 100}.{hundredths / 10 % 10}{hundredths % 10}%"
}

// Writes the chance to a whole percent, as in "17%".
pub fn Chance.whole_percent(self) -> Text {
  claim (result == "0%") == @is_impossible()
  claim (result == "100%") == @is_certain()

  // The chance is rounded to the nearest percent, and a half rounds up.
  spec nearest = (200 * @ways.value() + @out_of.value()) / (2 * @out_of.value())
  claim if 0 < nearest < 100 { result == decimal(nearest) + "%" }
  claim if nearest == 0 and not @is_impossible() { result == "<1%" }
  claim if nearest == 100 and not @is_certain() { result == ">99%" }

  if @is_impossible() { return "0%" }
  if @is_certain() { return "100%" }
  percents = @share_of(100)
  if percents <= 0 { return "<1%" }
  if percents >= 100 { return ">99%" }
  "{percents}%"
}

// Writes the chance in lowest terms, as in "1/6".
pub fn Chance.fraction(self) -> Text {
  claim (result == "0") == @is_impossible()
  claim (result == "1") == @is_certain()
  claim if not (@is_impossible() or @is_certain()) {
    result == decimal(@reduced().ways.value()) + "/" + decimal(@reduced().out_of.value())
  }

  if @is_impossible() { return "0" }
  if @is_certain() { return "1" }
  reduced = @reduced()
  "{reduced.ways}/{reduced.out_of}"
}

fn Chance.reduced(self) -> Chance {
  claim result.ways.value() * @out_of.value() == @ways.value() * result.out_of.value()
  claim divisor.gcd(result.ways.value(), result.out_of.value()) == 1

  proof divisor.leaves_no_common_factor(@ways.value(), @out_of.value())
  common = divisor.greatest_common(@ways, @out_of)
  Chance(quotient(@ways, common), quotient(@out_of, common))
}

fn quotient(number: Nat, common: Nat) -> Nat {
  number.div_rem(common)?.quotient else panic("a common divisor isn't zero")
}

// How far `ways` out of `out_of` is from this chance, times both of the denominators.
pub spec fn Chance.gap(self, ways: Int, out_of: Int) -> Int {
  (ways * @out_of.value() - @ways.value() * out_of).abs()
}

// Returns -1 if `first` is closer to this chance than `second` is, 1 if it's farther, or else 0.
pub fn Chance.compare_gaps(self, first: Chance, second: Chance) -> Int {
  spec first_gap = @gap(first.ways.value(), first.out_of.value()) * second.out_of.value()
  spec second_gap = @gap(second.ways.value(), second.out_of.value()) * first.out_of.value()
  claim (result < 0) == (first_gap < second_gap) and (result == 0) == (first_gap == second_gap)

  @gap_to(first).mul(second.out_of).compare(@gap_to(second).mul(first.out_of))
}

fn Chance.gap_to(self, other: Chance) -> Nat {
  claim result.value() == @gap(other.ways.value(), other.out_of.value())

  other.ways.mul(@out_of).to_integer().sub(@ways.mul(other.out_of).to_integer()).magnitude
}
