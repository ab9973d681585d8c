// What it means to roll dice, for the claims. It lists the result of every way that they can fall,
// one by one, so it shares no sums with the code, and is far too slow to run.

// Each of these is as likely as any other, so a result that's twice as likely is listed twice.
pub spec data Rolls { results: List<Int> }

pub spec fn only(total: Int) -> Rolls { Rolls { results: [total] } }

pub spec fn faces(from: Int, to: Int) -> Rolls { Rolls { results: range_list(from, to + 1) } }

pub spec fn Rolls.shifted(self, bonus: Int) -> Rolls {
  Rolls { results: @results.map(roll => roll + bonus) }
}

pub spec fn Rolls.negated(self) -> Rolls { Rolls { results: @results.map(roll => -roll) } }

pub spec fn Rolls.plus(self, other: Rolls) -> Rolls {
  Rolls { results: @results.flat_map(mine => other.results.map(theirs => mine + theirs)) }
}

pub spec fn Rolls.minus(self, other: Rolls) -> Rolls {
  Rolls { results: @results.flat_map(mine => other.results.map(theirs => mine - theirs)) }
}

pub spec fn Rolls.highest(self, count: Int, kept: Int) -> Rolls {
  Rolls { results: scores(@results, [], count, count - kept, count) }
}

pub spec fn Rolls.lowest(self, count: Int, kept: Int) -> Rolls {
  Rolls { results: scores(@results, [], count, 0, kept) }
}

// Rolls `left` more dice into a hand that's in order, in every way that they could fall. Each full
// hand scores its dice in the places `from..to`.
pub spec fn scores(die: [Int], hand: [Int], left: Int, from: Int, to: Int) -> List<Int> {
  decreases left

  if left > 0 {
    return die.flat_map(roll => scores(die, placed(hand, roll), left - 1, from, to))
  }

  if 0 <= from <= to <= hand.size { [hand[from..to].sum()] } else { [0] }
}

// Puts one more die in its place in a hand.
pub spec fn placed(hand: [Int], roll: Int) -> List<Int> {
  claim result.size == hand.size + 1
  claim is_permutation(result, hand + [roll])
  claim if is_in_order(hand) { is_in_order(result) }

  last = hand.last() else return [roll]
  if last <= roll { hand + [roll] } else { placed(hand[..hand.size - 1], roll) + [last] }
}

pub spec fn is_in_order(hand: [Int]) -> Bool {
  every at in 1..hand.size { hand[at - 1] <= hand[at] }
}

// How many of the pairs of one of these rolls and one of the other's pass a test.
pub spec fn Rolls.pairs(self, other: Rolls, is_counted: fn(Int, Int) -> Bool) -> Int {
  @results.sum(mine => other.results.count(theirs => is_counted(mine, theirs)))
}

pub proof fn size_by_parts(rolls: [Int], part: fn(Int) -> List<Int>, size: Int) {
  require every roll in rolls { part(roll).size == size }
  claim rolls.flat_map(part).size == rolls.size * size

  if rolls.size > 0 { size_by_parts(rolls[..rolls.size - 1], part, size) }
}

pub proof fn count_by_parts(rolls: [Int], part: fn(Int) -> List<Int>, is_counted: fn(Int) -> Bool) {
  claim rolls.flat_map(part).count(is_counted) == rolls.sum(roll => part(roll).count(is_counted))
}

pub proof fn sum_up_to(rolls: [Int], f: fn(Int) -> Int, top: Int) {
  claim rolls.sum(roll => if roll <= top { f(roll) } else { 0 })
    == rolls.sum(roll => if roll < top { f(roll) } else { 0 })
      + rolls.count(roll => roll == top) * f(top)
}
