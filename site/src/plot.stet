// Lays out the bars and the axes of a chart.
import big
import ./odds/chance { Chance }
import ./odds/distribution { Distribution }

// Heights are in thousandths of the chart's.
const full_height = 1000
const least_height = 10

pub table Reading | label: Str {
  exactly         | "Exactly"
  at_least        | "At least"
}

// How many of the outcomes the bar over `total` stands for.
pub spec fn Reading.ways(self, odds: Distribution, total: Int) -> Int {
  odds.level(total) + if self is :at_least { odds.above(total) } else { 0 }
}

pub fn Reading.chance(self, odds: Distribution, total: Int) -> Chance {
  claim result.ways.value() == @ways(odds, total) and result.out_of == odds.outcomes

  match self {
    :exactly => odds.exactly(total)
    :at_least => odds.at_least(total)
  }
}

// The chart has a column for each total from `first` to `last`, and goes up to `top` percent.
pub type Frame { pub readonly first: Int, pub readonly last: Int, top: Int } where top > 0
  claim @top % percent_step(@top) == 0

// Whether a bar, to the nearest thousandth of a percent, is no higher than `top` percent.
spec fn is_under(odds: Distribution, reading: Reading, total: Int, top: Int) -> Bool {
  200_000 * reading.ways(odds, total) < (2000 * top + 1) * odds.outcomes.value()
}

spec fn is_over_half(odds: Distribution, reading: Reading, total: Int, top: Int) -> Bool {
  200 * reading.ways(odds, total) > top * odds.outcomes.value()
}

pub fn Frame.around(one: Distribution, other: Distribution, reading: Reading) -> Frame {
  claim every total: Int {
    if one.level(total) > 0 or other.level(total) > 0 { result.first <= total <= result.last }
  }

  // The page says that the results at both ends are possible, so they have to be.
  claim one.level(result.first) + other.level(result.first) > 0
  claim one.level(result.last) + other.level(result.last) > 0

  // No bar runs off the top, and the chart is less than twice as high as it needs to be.
  claim every total: Int {
    is_under(one, reading, total, result.top) and is_under(other, reading, total, result.top)
  }

  claim result.top == 1 or any total: Int {
    is_over_half(one, reading, total, result.top) or is_over_half(other, reading, total, result.top)
  }

  tallest = max(tallest_percent(one, reading), tallest_percent(other, reading))
  top = max(tallest.round_up(percent_step(tallest)), 1)
  prove top == 1 or top <= 2 * (tallest - 1)

  Frame { first: min(one.lowest, other.lowest), last: max(one.highest(), other.highest()), top }
}

// Extra rolls give long tails, which squeeze the likely results into a corner. This leaves off the
// part of each end that neither rule reaches more than once in 2,000 rolls.
pub fn Frame.zoomed_in(self, one: Distribution, other: Distribution) -> Frame {
  claim result.top == @top and result.first >= @first and result.last <= @last

  // No more is left off than that.
  claim result.first == @first
    or (is_rare(one.below(result.first), one) and is_rare(other.below(result.first), other))
  claim result.last == @last
    or (is_rare(one.above(result.last), one) and is_rare(other.above(result.last), other))

  // And nothing rarer is left on. A high tail of exactly one in 2,000 stays, as a half rounds up.
  claim not (is_rare(one.below(result.first + 1), one)
    and is_rare(other.below(result.first + 1), other))
  claim 2000 * one.above(result.last - 1) >= one.outcomes.value()
    or 2000 * other.above(result.last - 1) >= other.outcomes.value()

  var first = @first, last = @last
  while min(thousandths(one, first + 1), thousandths(other, first + 1)) == 1000 { first += 1 }
  while max(thousandths(one, last), thousandths(other, last)) == 0 { last -= 1 }
  Frame { first, last, top: @top }
}

spec fn is_rare(ways: Int, odds: Distribution) -> Bool { 2000 * ways <= odds.outcomes.value() }

fn thousandths(odds: Distribution, from: Int) -> Int {
  claim 0 <= result <= 1000
  claim (result == 1000) == is_rare(odds.below(from), odds)
  claim (result == 0) == (2000 * odds.above(from - 1) < odds.outcomes.value())

  odds.at_least(from).share_of(1000)
}

pub fn Frame.columns(self) -> Int { @last - @first + 1 }

// However small a chance is, its bar is tall enough to see. Only an impossible result has none.
pub fn Frame.height_in_thousandths(self, chance: Chance) -> Int {
  claim if chance.ways.value() == 0 { result == 0 } else { result >= 10 }

  // Apart from that sliver, it's drawn to scale, to within a thousandth of the chart's height.
  spec scaled = 100_000 * chance.ways.value()
  spec unit = @top * chance.out_of.value()
  claim scaled < (result + 1) * unit
  claim result == 10 or (result - 1) * unit < scaled

  if chance.is_impossible() { return 0 }
  max(chance.share_of(100 * full_height) / @top, least_height)
}

pub fn Frame.height_in_percent(self, chance: Chance) -> F64 {
  100.0 * F64(@height_in_thousandths(chance)) / F64(full_height)
}

pub proof fn the_likelier_bar_is_never_shorter(frame: Frame, rare: Chance, likely: Chance) {
  require rare.ways.value() * likely.out_of.value() <= likely.ways.value() * rare.out_of.value()
  claim frame.height_in_thousandths(rare) <= frame.height_in_thousandths(likely)

  spec low = rare.share_of(100_000)
  spec high = likely.share_of(100_000)
  prove (2 * low - 1) * rare.out_of.value() * likely.out_of.value()
    <= 200_000 * rare.ways.value() * likely.out_of.value()
  prove low <= high
}

// Returns the percentages that get a line across the chart, from the top down.
pub fn Frame.grid_lines(self) -> List<Int> {
  // The styles space the lines evenly, so each one's label is true of its height.
  claim result.size > 0
  claim every at, percent in result { percent * result.size == @top * (result.size - at) }

  step = percent_step(@top)
  List.filled_by(@top / step, at => @top - at * step)
}

// Every total that's a multiple of this gets a label.
pub fn Frame.label_step(self) -> Int {
  [1, 2, 5, 10, 25, 50].first_where(step => @columns() <= 20 * step) else 100
}

fn tallest_percent(odds: Distribution, reading: Reading) -> Int {
  claim every total: Int { is_under(odds, reading, total, result) }
  claim result >= 0 and any total: Int {
    100 * reading.ways(odds, total) > (result - 1) * odds.outcomes.value()
  }

  shares =
    List.filled_by(odds.ways.size, at => reading.chance(odds, odds.lowest + at).share_of(100_000))
  most = shares.max() else 0
  spec outcomes = odds.outcomes.value()
  prove every at in 0..odds.ways.size {
    big.is_rounded_quotient(
      shares[at],
      reading.ways(odds, odds.lowest + at) * 100_000,
      outcomes,
      :half_up,
    )
  }

  prove every total: Int {
    200_000 * reading.ways(odds, total) < (2 * most + 1) * outcomes
  } by {
    spec at = min(max(total - odds.lowest, 0), odds.ways.size - 1)
    prove reading.ways(odds, total) <= reading.ways(odds, odds.lowest + at)
  }

  most.ceil_div(1000)
}

table percent_step(top: Int) -> Int {
  0..=5   => 1
  6..=10  => 2
  11..=25 => 5
  26..=50 => 10
  else    => 25
}
