import big { Nat }
import ./odds/helpers { die }

test "the frame takes in both rules, and ends at a round percentage" {
  frame = Frame.around(die(6).shifted(-3), die(20), :exactly)
  expect frame == Frame { first: -2, last: 20, top: 20 }
  expect frame.grid_lines() == [20, 15, 10, 5] and frame.label_step() == 2
  expect frame.height_in_thousandths(Chance.ratio(1, 20)) == 250
}

test "no bar is taller than the chart, and the grid divides it evenly" {
  odds = die(u8(each(1..=100)))
  frame = Frame.around(odds, odds, :exactly)
  expect frame.height_in_thousandths(odds.exactly(1)) <= full_height
  expect frame.grid_lines().last().map(step => step * frame.grid_lines().size) == frame.top
}

test "zooming in leaves off a low tail of exactly one in 2,000, but not one that's any likelier" {
  (rest, first) = each((u64(1999), 2), (u64(1998), 1))
  odds = Distribution(1, [Nat.from_u64(1), Nat.from_u64(rest)], Nat.from_u64(rest + 1))
  zoomed = Frame.around(odds, odds, :exactly).zoomed_in(odds, odds)
  expect zoomed.first == first and zoomed.last == 2
}
