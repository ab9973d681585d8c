import ./odds/average
import ./odds/chance { Chance }
import ./odds/matching
import ./rules/pool { Pool }

// The proofs say nothing of a call that panics or never ends, so this makes the page's calls.
test "any rule that's accepted can be worked out, written and drawn" (
  first: Pool,
  second: Pool?,
  bonus: i8,
) {
  set_time_limit(120s)
  pools: List<Pool> = if second is some(other) { [first, other] } else { [first] }
  rule = Rule(pools, bonus) catch _ { return }
  (odds, plain) = (chances.of_rule(rule), distribution.Distribution.fair_die(20))
  frame = Frame.around(plain, odds, :exactly)
  zoomed = frame.zoomed_in(plain, odds)
  expect zoomed.first <= 1 and zoomed.last >= 20
  for end in [odds.exactly(odds.lowest), odds.exactly(odds.highest())] {
    expect end.percent() != "0%"
      and end.fraction() != "0"
      and 10 <= frame.height_in_thousandths(end) <= 1000
  }

  expect matching.target(odds, :win, Chance.ratio(1, 1)) == odds.lowest
  expect odds.lowest - 11 <= average.gain(plain, odds).nearest_whole() <= odds.highest() - 10
  expect not contest.outcome(odds.minus(odds), 0, :draw).draw.is_impossible()
}
