import ./helpers { die, listed }

expect listed(highest(die(4), 2, 1)) == "1: 1/16, 2: 3/16, 3: 5/16, 4: 7/16"
expect listed(lowest(die(4), 2, 1)) == "1: 7/16, 2: 5/16, 3: 3/16, 4: 1/16"
expect highest(die(6), 3, 3) == die(6).plus(die(6)).plus(die(6))

test "the best three of 4d6 match the well-known table" {
  expected = [1, 4, 10, 21, 38, 62, 91, 122, 148, 167, 172, 160, 131, 94, 54, 21]
  scores = highest(die(6), 4, 3)
  expect scores.lowest == 3 and scores.outcomes == Nat.from_u64(1296)
  expect scores.ways == expected.map(ways => Nat.from_u64(u64(ways)))
}
