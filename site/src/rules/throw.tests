import ./chances
import ./notation

// This shares no sums with the exact chances, so it also checks those for pools too large to list.
test "thrown dice come up about as often as the exact chances say" {
  rule = notation.read(
    each(
      "12d6ro<=2!2kh4 + 3",
      "9d8rr<=3!1kl5 - 2d4ro1 - 7",
      "1d2!5",
      "12d6ro1!2kh5>=4f<=2dbl - 9d8rr1!1kl6>=6f<=3 + 1",
      "20d10!5>=8f1 + d4",
    )
  )
  odds = chances.of_rule(rule)
  totals = List.filled_by(10_000, seed => total(rule, dice(rule, u64(seed))))
  expect not totals.any(result => odds.exactly(result).is_impossible())
  for mark in odds.lowest..=odds.highest() {
    // The standard deviation of this count is at most 50.
    expect (totals.count(result => result >= mark) - odds.at_least(mark).share_of(10_000)).abs()
      <= 175
  }
}
