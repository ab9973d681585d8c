// Why sums that are taken by halves count every pair once.
part of tally

spec fn Halves.are_of(self, tally: [Nat]) -> Bool {
  @even.size == (tally.size + 1) / 2
    and @odd.size == @even.size
    and @both.size == @even.size
    and every at: Int {
      ways_at(@even, at) == ways_at(tally, 2 * at)
        and ways_at(@odd, at) == ways_at(tally, 2 * at + 1)
        and ways_at(@both, at) == ways_at(@even, at) + ways_at(@odd, at)
    }
}

spec fn ways_by_halves(even_pairs: [Nat], odd_pairs: [Nat], all_pairs: [Nat], sum: Int) -> Int {
  half = sum / 2
  if sum % 2 == 0 {
    ways_at(even_pairs, half) + ways_at(odd_pairs, half - 1)
  } else {
    ways_at(all_pairs, half) - ways_at(even_pairs, half) - ways_at(odd_pairs, half)
  }
}

proof fn one_more_result(first: [Nat], count: Int, second: [Nat], sum: Int) {
  require count >= 0
  claim ways_to_sum(first, count + 1, second, sum)
    == ways_to_sum(first, count, second, sum) + ways_at(first, count) * ways_at(second, sum - count)
}

// This is for the first `count` twos of `first`'s results.
proof fn even_sums(
  first: [Nat],
  second: [Nat],
  mine: Halves,
  theirs: Halves,
  count: Int,
  half: Int,
) {
  require mine.are_of(first) and theirs.are_of(second) and count >= 0
  decreases count
  claim ways_to_sum(first, 2 * count, second, 2 * half)
    == ways_to_sum(mine.even, count, theirs.even, half)
      + ways_to_sum(mine.odd, count, theirs.odd, half - 1)

  if count > 0 {
    spec last = count - 1
    even_sums(first, second, mine, theirs, last, half)
    one_more_result(first, 2 * last, second, 2 * half)
    one_more_result(first, 2 * last + 1, second, 2 * half)
    one_more_result(mine.even, last, theirs.even, half)
    one_more_result(mine.odd, last, theirs.odd, half - 1)
  }
}

proof fn odd_sums(
  first: [Nat],
  second: [Nat],
  mine: Halves,
  theirs: Halves,
  count: Int,
  half: Int,
) {
  require mine.are_of(first) and theirs.are_of(second) and count >= 0
  decreases count
  claim ways_to_sum(first, 2 * count, second, 2 * half + 1)
    == ways_to_sum(mine.both, count, theirs.both, half)
      - ways_to_sum(mine.even, count, theirs.even, half)
      - ways_to_sum(mine.odd, count, theirs.odd, half)

  if count > 0 {
    spec last = count - 1
    odd_sums(first, second, mine, theirs, last, half)
    one_more_result(first, 2 * last, second, 2 * half + 1)
    one_more_result(first, 2 * last + 1, second, 2 * half + 1)
    one_more_result(mine.both, last, theirs.both, half)
    one_more_result(mine.even, last, theirs.even, half)
    one_more_result(mine.odd, last, theirs.odd, half)
  }
}

spec fn is_of_sums(sums: [Nat], first: [Nat], second: [Nat]) -> Bool {
  every sum: Size {
    ways_at(sums, sum) == ways_to_sum(first, first.size, second, sum)
  }
}

proof fn halves_make_the_whole(
  first: [Nat],
  second: [Nat],
  mine: Halves,
  theirs: Halves,
  even_pairs: [Nat],
  odd_pairs: [Nat],
  all_pairs: [Nat],
  sum: Size,
) {
  require mine.are_of(first) and theirs.are_of(second)
  require is_of_sums(even_pairs, mine.even, theirs.even)
    and is_of_sums(odd_pairs, mine.odd, theirs.odd)
  require is_of_sums(all_pairs, mine.both, theirs.both)
  claim ways_by_halves(even_pairs, odd_pairs, all_pairs, sum)
    == ways_to_sum(first, first.size, second, sum)

  even_sums(first, second, mine, theirs, mine.even.size, sum / 2)
  odd_sums(first, second, mine, theirs, mine.even.size, sum / 2)
  one_more_result(first, first.size, second, sum)
  out_of_reach(mine.odd, mine.odd.size, theirs.odd, -1)
}

proof fn out_of_reach(first: [Nat], count: Int, second: [Nat], sum: Int) {
  require count >= 0 and (sum < 0 or sum >= count + second.size - 1)
  decreases count
  claim ways_to_sum(first, count, second, sum) == 0

  if count > 0 { out_of_reach(first, count - 1, second, sum) }
}

// The ways to get any sum below `limit`.
spec fn ways_below(first: [Nat], count: Int, second: [Nat], limit: Int) -> Int {
  range_list(0, limit).sum(sum => ways_to_sum(first, count, second, sum))
}

proof fn one_more_row(first: [Nat], count: Int, second: [Nat], limit: Int) {
  require count >= 0 and limit >= 0
  decreases limit
  claim ways_below(first, count + 1, second, limit)
    == ways_below(first, count, second, limit)
      + ways_at(first, count) * total(second[..min(max(limit - count, 0), second.size)])

  if limit > 0 {
    one_more_row(first, count, second, limit - 1)
    one_more_result(first, count, second, limit - 1)
  }
}

proof fn every_pair_has_a_sum(first: [Nat], count: Int, second: [Nat], limit: Int) {
  require 0 <= count <= first.size and limit >= max(count + second.size - 1, 0)
  decreases count
  claim ways_below(first, count, second, limit) == total(first[..count]) * total(second)

  if count > 0 {
    every_pair_has_a_sum(first, count - 1, second, limit)
    one_more_row(first, count - 1, second, limit)
  }
}

proof fn no_sum_is_left_out(first: [Nat], second: [Nat], sums: [Nat]) {
  require first.size > 0 and second.size > 0 and sums.size == first.size + second.size - 1
  require every sum in 0..sums.size {
    sums[sum].value() == ways_to_sum(first, first.size, second, sum)
  }

  claim is_of_sums(sums, first, second) and total(sums) == total(first) * total(second)
  claim if is_trimmed(first) and is_trimmed(second) { is_trimmed(sums) }

  prove every sum: Size {
    ways_at(sums, sum) == ways_to_sum(first, first.size, second, sum)
  } by {
    if sum >= sums.size { out_of_reach(first, first.size, second, sum) }
  }

  prove every limit in 0..=sums.size {
    total(sums[..limit]) == ways_below(first, first.size, second, limit)
  }

  every_pair_has_a_sum(first, first.size, second, sums.size)
  prove every count in 1..=first.size {
    ways_to_sum(first, count, second, 0) == ways_at(first, 0) * ways_at(second, 0)
  }

  out_of_reach(first, first.size - 1, second, sums.size - 1)
}
