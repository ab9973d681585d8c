fn uneven(size: Int, seed: u64) -> Tally {
  List.filled_by(size, at => Nat.from_u64((seed + u64(at * at)) % 7).pow(30))
}

test "sums that are taken by halves are those that are taken pair by pair" {
  first = [Nat.from_u64(1)] + uneven(each(0..30), 1)
  second = uneven(each(0, 4, 5, 6, 12, 41), 3) + [Nat.from_u64(2)]
  (quick, plain) = (of_sums(first, second), pair_by_pair(first, second))
  for sum in 0..max(quick.size, plain.size) { expect ways_to(quick, sum) == ways_to(plain, sum) }
}
