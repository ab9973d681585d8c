// Lays out the bars and the axes of a chart.
import ./odds/chance { Chance }
import ./odds/distribution { Distribution }

// Heights are in thousandths of the chart's.
const full_height = 1000
const least_height = 10

pub table Reading | label: Str {
  exactly         | "Exactly"
  at_least        | "At least"
}

pub fn Reading.chance(self, odds: Distribution, total: Int) -> Chance {
  match self {
    :exactly => odds.exactly(total)
    :at_least => odds.at_least(total)
  }
}

// The chart has a column for each total from `first` to `last`, and goes up to `top` percent.
pub data Frame { first: Int, last: Int, top: Int } where top > 0

pub fn Frame.around(one: Distribution, other: Distribution, reading: Reading) -> Frame {
  claim every total: Int {
    if one.level(total) > 0 or other.level(total) > 0 { result.first <= total <= result.last }
  }

  tallest = max(tallest_percent(one, reading), tallest_percent(other, reading))
  Frame {
    first: min(one.lowest, other.lowest),
    last: max(one.highest(), other.highest()),
    top: max(tallest.round_up(percent_step(tallest)), 1),
  }
}

// Extra rolls give long tails, which squeeze the likely results into a corner. This leaves off the
// part of each end that neither rule reaches more than once in 2,000 rolls.
pub fn Frame.zoomed_in(self, one: Distribution, other: Distribution) -> Frame {
  var first = @first, last = @last
  while min(thousandths(one, first + 1), thousandths(other, first + 1)) == 1000 { first += 1 }
  while max(thousandths(one, last), thousandths(other, last)) == 0 { last -= 1 }
  Frame { first, last, top: @top }
}

fn thousandths(odds: Distribution, from: Int) -> Int { odds.at_least(from).share_of(1000) }

pub fn Frame.columns(self) -> Int { @last - @first + 1 }

// However small a chance is, its bar is tall enough to see. Only an impossible result has none.
pub fn Frame.height(self, chance: Chance) -> Int {
  claim if chance.ways.value() == 0 { result == 0 } else { result >= 10 }

  if chance.is_impossible() { return 0 }
  max(chance.share_of(100 * full_height) / @top, least_height)
}

// Returns the percentages that get a line across the chart, from the top down.
pub fn Frame.grid_lines(self) -> List<Int> {
  step = percent_step(@top)
  List.filled_by(@top / step, at => @top - at * step)
}

// Every total that's a multiple of this gets a label.
pub fn Frame.label_step(self) -> Int {
  [1, 2, 5, 10, 25, 50].first_where(step => @columns() <= 20 * step) else 100
}

fn tallest_percent(odds: Distribution, reading: Reading) -> Int {
  shares =
    List.filled_by(odds.ways.size, at => reading.chance(odds, odds.lowest + at).share_of(100_000))
  (shares.max() else 0).ceil_div(1000)
}

table percent_step(top: Int) -> Int {
  0..=5   => 1
  6..=10  => 2
  11..=25 => 5
  26..=50 => 10
  else    => 25
}
