import ./helpers { die, listed }

expect listed(die(2).shifted(-3)) == "-2: 1/2, -1: 1/2"
expect listed(die(2).plus(die(3))) == "2: 1/6, 3: 1/3, 4: 1/3, 5: 1/6"
expect listed(die(2).minus(die(3))) == "-2: 1/6, -1: 1/3, 0: 1/3, 1: 1/6"
expect die(6).exactly(each(0, 7)).is_impossible()

expect [0, 1, 5, 6, 7].map(total => die(6).at_least(total).fraction())
  == ["1", "1", "1/3", "1/6", "0"]

test "negating an uneven distribution mirrors it" {
  uneven = Distribution(1, [Nat.from_u64(1), Nat.from_u64(3)], Nat.from_u64(4))
  expect listed(uneven.negated()) == "-2: 3/4, -1: 1/4"
}
