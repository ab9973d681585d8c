// A tally counts the ways to get each of 0, 1, 2 and so on. All the sums on dice come down to
// adding one tally into another.
import big { Nat }

part proofs/tally

pub type Tally = List<Nat>

// Halving a shorter tally than this saves nothing.
const least_to_halve = 6

pub spec fn total(tally: [Nat]) -> Int { tally.sum(ways => ways.value()) }

pub spec fn ways_at(tally: [Nat], at: Int) -> Int {
  if 0 <= at < tally.size { tally[at].value() } else { 0 }
}

// Whether its first and last results can both happen.
pub spec fn is_trimmed(tally: [Nat]) -> Bool {
  ways_at(tally, 0) > 0 and ways_at(tally, tally.size - 1) > 0
}

// Moves each of `other`'s results up by `shift`, and adds in `factor` times its ways.
pub fn add_into(edit sum: Tally, other: [Nat], shift: Size, factor: Nat) {
  claim total(sum) == total(old sum) + factor.value() * total(other)
  claim sum.size
    == if factor.value() == 0 { old sum.size } else { max(old sum.size, shift + other.size) }
  claim every at: Size {
    ways_at(sum, at) == ways_at(old sum, at) + factor.value() * ways_at(other, at - shift)
  }

  if factor.is_zero() { return }
  while sum.size < shift + other.size { sum.push(Nat.zero()) }
  for at, ways in other {
    invariant total(sum) == total(old sum) + factor.value() * total(other[..at])
    invariant every to: Size {
      ways_at(sum, to) == ways_at(old sum, to) + factor.value() * ways_at(other[..at], to - shift)
    }

    if not ways.is_zero() { sum[shift + at] = sum[shift + at].add(ways.mul(factor)) }
  }
}

// The ways to get `sum` from one of the first `count` results of `first`, and one of `second`.
pub spec fn ways_to_sum(first: [Nat], count: Int, second: [Nat], sum: Int) -> Int {
  range_list(0, count).sum(at => ways_at(first, at) * ways_at(second, sum - at))
}

// Counts each sum of one result from `first` and one from `second`.
//
// Counted dice can have hundreds of results, each with hundreds of digits of ways, so this saves on
// multiplying, by Karatsuba's method. An even sum comes from two even results or two odd ones. An
// odd sum comes from one of each, and those pairs are what's left when the others are taken from
// all.
pub fn of_sums(first: [Nat], second: [Nat]) -> Tally {
  claim total(result) == total(first) * total(second)
  claim every sum: Size {
    ways_at(result, sum) == ways_to_sum(first, first.size, second, sum)
  }

  claim if is_trimmed(first) and is_trimmed(second) { is_trimmed(result) }

  if min(first.size, second.size) < least_to_halve { return pair_by_pair(first, second) }

  (mine, theirs) = (Halves(first), Halves(second))
  even_pairs = of_sums(mine.even, theirs.even)
  odd_pairs = of_sums(mine.odd, theirs.odd)
  all_pairs = of_sums(mine.both, theirs.both)
  sums = List.filled_by(
    first.size + second.size - 1,
    sum => from_halves(even_pairs, odd_pairs, all_pairs, sum),
  )
  prove every sum in 0..sums.size {
    sums[sum].value() == ways_to_sum(first, first.size, second, sum)
  } by {
    halves_make_the_whole(first, second, mine, theirs, even_pairs, odd_pairs, all_pairs, sum)
  }

  proof no_sum_is_left_out(first, second, sums)
  sums
}

fn from_halves(even_pairs: [Nat], odd_pairs: [Nat], all_pairs: [Nat], sum: Size) -> Nat {
  claim result.value() == ways_by_halves(even_pairs, odd_pairs, all_pairs, sum)

  half = sum / 2
  if sum % 2 == 0 {
    return ways_to(even_pairs, half).add(ways_to(odd_pairs, half - 1))
  }

  alike = ways_to(even_pairs, half).add(ways_to(odd_pairs, half))
  ways_to(all_pairs, half).checked_sub(alike) else panic("those pairs are among them all")
}

fn ways_to(tally: [Nat], at: Int) -> Nat {
  claim result.value() == ways_at(tally, at)

  tally.get(at) else Nat.zero()
}

// A tally's results in twos: the even one of each two, the odd one, and both together.
type Halves { even: Tally, odd: Tally, both: Tally }

fn Halves.new(tally: [Nat]) -> Halves {
  claim result.are_of(tally)

  size = (tally.size + 1) / 2
  even = List.filled_by(size, at => ways_to(tally, 2 * at))
  odd = List.filled_by(size, at => ways_to(tally, 2 * at + 1))
  both = List.filled_by(size, at => even[at].add(odd[at]))
  Halves { even, odd, both }
}

fn pair_by_pair(first: [Nat], second: [Nat]) -> Tally {
  claim total(result) == total(first) * total(second)
  claim every sum: Size {
    ways_at(result, sum) == ways_to_sum(first, first.size, second, sum)
  }

  var sums = Tally()
  for at, ways in first {
    invariant total(sums) == total(first[..at]) * total(second)
    invariant every sum: Size { ways_at(sums, sum) == ways_to_sum(first, at, second, sum) }
    invariant if is_trimmed(first) and is_trimmed(second) {
      if at == 0 { sums.size == 0 } else { is_trimmed(sums) }
    }

    add_into(edit sums, second, at, ways)
  }

  sums
}

pub spec fn are_running_totals(totals: [Nat], tally: [Nat]) -> Bool {
  totals.size == tally.size + 1
    and every at in 0..totals.size { totals[at].value() == total(tally[..at]) }
}

pub fn running_totals(tally: [Nat]) -> List<Nat> {
  claim are_running_totals(result, tally)

  var totals: List<Nat> = [Nat.zero()]
  for at, ways in tally { totals.push(totals[at].add(ways)) }

  totals
}
