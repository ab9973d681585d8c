// Compares two rolls of the same dice, one fall at a time, for the claims.
import ../keeping
import ../rolls

// Whether each way for the dice to fall gives no more in `low` than it does in `high`.
pub spec fn is_never_higher(low: [Int], high: [Int]) -> Bool {
  low.size == high.size and every at in 0..low.size { low[at] <= high[at] }
}

pub proof fn reaches_no_more_often(low: [Int], high: [Int], mark: Int) {
  require is_never_higher(low, high)
  claim low.count(roll => roll >= mark) <= high.count(roll => roll >= mark)

  if low.size > 0 {
    reaches_no_more_often(low[..low.size - 1], high[..high.size - 1], mark)
  }
}

pub proof fn by_parts(
  low: [Int],
  high: [Int],
  low_part: fn(Int) -> List<Int>,
  high_part: fn(Int) -> List<Int>,
) {
  require low.size == high.size
  require every at in 0..low.size { is_never_higher(low_part(low[at]), high_part(high[at])) }
  claim is_never_higher(low.flat_map(low_part), high.flat_map(high_part))

  if low.size > 0 {
    by_parts(low[..low.size - 1], high[..high.size - 1], low_part, high_part)
  }
}

// If no die scores more, then neither do the dice in any places of a hand that's in order.
pub proof fn kept_dice(
  low: [Int],
  high: [Int],
  low_hand: [Int],
  high_hand: [Int],
  left: Int,
  from: Int,
  to: Int,
) {
  require is_never_higher(low, high) and is_never_higher(low_hand, high_hand)
  require rolls.is_in_order(low_hand) and rolls.is_in_order(high_hand)
  decreases left
  claim is_never_higher(
    rolls.scores(low, low_hand, left, from, to),
    rolls.scores(high, high_hand, left, from, to),
  )

  if left > 0 {
    prove every at in 0..low.size {
      is_never_higher(
        rolls.scores(low, rolls.placed(low_hand, low[at]), left - 1, from, to),
        rolls.scores(high, rolls.placed(high_hand, high[at]), left - 1, from, to),
      )
    } by {
      one_more_die(low_hand, high_hand, low[at], high[at])
      kept_dice(
        low,
        high,
        rolls.placed(low_hand, low[at]),
        rolls.placed(high_hand, high[at]),
        left - 1,
        from,
        to,
      )
    }

    by_parts(
      low,
      high,
      roll => rolls.scores(low, rolls.placed(low_hand, roll), left - 1, from, to),
      roll => rolls.scores(high, rolls.placed(high_hand, roll), left - 1, from, to),
    )
  }
}

proof fn one_more_die(low_hand: [Int], high_hand: [Int], low: Int, high: Int) {
  require is_never_higher(low_hand, high_hand) and low <= high
  require rolls.is_in_order(low_hand) and rolls.is_in_order(high_hand)
  claim is_never_higher(rolls.placed(low_hand, low), rolls.placed(high_hand, high))

  // In each hand, a place gets the new die or a neighbor, and those are all no higher in the first.
  keeping.places(low_hand, low)
  keeping.places(high_hand, high)
}
