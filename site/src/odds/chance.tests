expect Chance.ratio(1, 6).percent() == "16.67%"
expect Chance.ratio(1, 20).percent() == "5.00%"
expect Chance.ratio(1, 32).percent() == "3.13%"
expect Chance.ratio(1, 1296).percent() == "0.08%"
expect Chance.ratio(0, 6).percent() == "0%"
expect Chance.ratio(6, 6).percent() == "100%"

expect Chance.ratio(1, 8).whole_percent() == "13%"
expect Chance.ratio(1, 3).whole_percent() == "33%"
expect Chance.ratio(0, 6).whole_percent() == "0%"
expect Chance.ratio(6, 6).whole_percent() == "100%"

// This is 48.50% to a hundredth, so rounding twice would give 49%.
expect Chance.ratio(419, 864).whole_percent() == "48%"

expect Chance.ratio(21, 1296).fraction() == "7/432"
expect Chance.ratio(0, 6).fraction() == "0"
expect Chance.ratio(6, 6).fraction() == "1"

test "a chance that's too small for a float is still possible, and its opposite isn't certain" {
  (one, huge) = (Nat.from_u64(1), Nat.from_u64(10).pow(400))
  expect Chance(one, huge).percent() == "<0.01%"
  expect Chance(one, huge).fraction() == "1/1{"0".repeat(400)}"
  expect Chance(huge, huge.add(one)).percent() == ">99.99%"
  expect Chance(one, huge).whole_percent() == "<1%"
  expect Chance(huge, huge.add(one)).whole_percent() == ">99%"
}

test "the figures give way to a bound only where they'd round to nothing or to everything" {
  written = [1, 2, 39_997, 39_998].map(ways => Chance.ratio(u32(ways), 40_000).percent())
  expect written == ["<0.01%", "0.01%", "99.99%", ">99.99%"]
}

test "whole percents give way to a bound only where they'd round to nothing or to everything" {
  written = [49, 50, 9949, 9950].map(ways => Chance.ratio(u32(ways), 10_000).whole_percent())
  expect written == ["<1%", "1%", "99%", ">99%"]
}
