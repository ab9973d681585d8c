// Why keeping.stet's sums count every hand. `tallied` follows the code, and `finishes` rolls the
// dice one at a time. The two agree at each face, and after the last one no roll is left out.
part of keeping

// What `allow_face` puts at `at` in the tally of `n` dice, once `done` of them may show `face`.
spec fn tallied(die: [Nat], dropped: Int, face: Int, done: Int, n: Int, at: Int) -> Int {
  require face >= 0 and 0 <= done <= n
  decreases (face, done)
  claim result >= 0 and (at >= 0 or result == 0)
  claim if at == 0 and tally.ways_at(die, 0) > 0 and (face > 0 or done == n) { result > 0 }

  if done > 0 {
    shift = if n > dropped { face } else { 0 }
    tallied(die, dropped, face, done - 1, n, at)
      + tally.ways_at(die, face) * tallied(die, dropped, face, done - 1, n - 1, at - shift)
  } else if face > 0 {
    tallied(die, dropped, face - 1, n, n, at)
  } else if n == 0 and at == 0 {
    1
  } else {
    0
  }
}

spec fn is_tallied(ways: [Nat], die: [Nat], dropped: Int, face: Int, done: Int, n: Int) -> Bool {
  opaque

  require face >= 0 and 0 <= done <= n

  (ways.size == 0 or tally.ways_at(ways, ways.size - 1) > 0)
    and tally.ways_at(ways, 0) == tallied(die, dropped, face, done, n, 0)
    and every at: Size {
      tally.ways_at(ways, at) == tallied(die, dropped, face, done, n, at)
    }
}

// The ways for a hand to score `total`, after `wide` more dice that show at most `top`, and then
// `narrow` that show less than that.
spec fn finishes(
  die: [Int],
  dropped: Int,
  top: Int,
  hand: [Int],
  wide: Int,
  narrow: Int,
  total: Int,
) -> Int {
  decreases max(wide, 0) + max(narrow, 0)

  if wide > 0 {
    die.sum(roll => if roll <= top {
      finishes(die, dropped, top, rolls.placed(hand, roll), wide - 1, narrow, total)
    } else {
      0
    })
  } else if narrow > 0 {
    die.sum(roll => if roll < top {
      finishes(die, dropped, top, rolls.placed(hand, roll), 0, narrow - 1, total)
    } else {
      0
    })
  } else if hand[min(max(dropped, 0), hand.size)..].sum() == total {
    1
  } else {
    0
  }
}

// A die that shows the top face stays on top, so it adds that much unless every die is dropped.
proof fn top_die_stays_on_top(
  die: [Int],
  dropped: Int,
  top: Int,
  hand: [Int],
  narrow: Int,
  total: Int,
) {
  require dropped >= 0 and narrow >= 0
  decreases narrow

  spec rest = total - if hand.size + narrow >= dropped { top } else { 0 }
  claim finishes(die, dropped, top, hand + [top], 0, narrow, total)
    == finishes(die, dropped, top, hand, 0, narrow, rest)

  if narrow > 0 {
    prove every roll in die {
      if roll < top {
        finishes(die, dropped, top, rolls.placed(hand + [top], roll), 0, narrow - 1, total)
          == finishes(die, dropped, top, rolls.placed(hand, roll), 0, narrow - 1, rest)
      }
    } by {
      // A lower die goes in underneath it.
      prove rolls.placed(hand + [top], roll) == rolls.placed(hand, roll) + [top]
      top_die_stays_on_top(die, dropped, top, rolls.placed(hand, roll), narrow - 1, total)
    }
  }
}

// One more die may show the top face. Either it doesn't, or it does and is on top of the others.
proof fn one_more_die(
  die: [Int],
  dropped: Int,
  top: Int,
  hand: [Int],
  wide: Int,
  narrow: Int,
  total: Int,
) {
  require dropped >= 0 and wide >= 0 and narrow >= 0 and every roll in hand { roll <= top }
  decreases wide

  spec rest = total - if hand.size + wide + narrow >= dropped { top } else { 0 }
  spec ways = die.count(roll => roll == top)
  claim finishes(die, dropped, top, hand, wide + 1, narrow, total)
    == finishes(die, dropped, top, hand, wide, narrow + 1, total)
      + ways * finishes(die, dropped, top, hand, wide, narrow, rest)

  if wide == 0 {
    rolls.sum_up_to(
      die,
      roll => finishes(die, dropped, top, rolls.placed(hand, roll), 0, narrow, total),
      top,
    )
    prove rolls.placed(hand, top) == hand + [top]
    top_die_stays_on_top(die, dropped, top, hand, narrow, total)
  } else {
    prove every roll in die {
      if roll <= top {
        finishes(die, dropped, top, rolls.placed(hand, roll), wide, narrow, total)
          == finishes(die, dropped, top, rolls.placed(hand, roll), wide - 1, narrow + 1, total)
            + ways * finishes(die, dropped, top, rolls.placed(hand, roll), wide - 1, narrow, rest)
      }
    } by {
      one_more_die(die, dropped, top, rolls.placed(hand, roll), wide - 1, narrow, total)
    }

    sum_of_two(
      die,
      roll => if roll <= top {
        finishes(die, dropped, top, rolls.placed(hand, roll), wide, narrow, total)
      } else {
        0
      },
      roll => if roll <= top {
        finishes(die, dropped, top, rolls.placed(hand, roll), wide - 1, narrow + 1, total)
      } else {
        0
      },
      ways,
      roll => if roll <= top {
        finishes(die, dropped, top, rolls.placed(hand, roll), wide - 1, narrow, rest)
      } else {
        0
      },
    )
  }
}

proof fn sum_of_two(
  die: [Int],
  whole: fn(Int) -> Int,
  first: fn(Int) -> Int,
  factor: Int,
  second: fn(Int) -> Int,
) {
  require every roll in die { whole(roll) == first(roll) + factor * second(roll) }
  claim die.sum(whole) == die.sum(first) + factor * die.sum(second)

  if die.size > 0 {
    sum_of_two(die[..die.size - 1], whole, first, factor, second)
  }
}

// Showing at most one face is the same as showing less than the next.
proof fn next_face(die: [Int], dropped: Int, top: Int, hand: [Int], left: Int, total: Int) {
  require dropped >= 0 and left >= 0
  decreases left
  claim finishes(die, dropped, top + 1, hand, 0, left, total)
    == finishes(die, dropped, top, hand, left, 0, total)

  if left > 0 {
    prove every roll in die {
      finishes(die, dropped, top + 1, rolls.placed(hand, roll), 0, left - 1, total)
        == finishes(die, dropped, top, rolls.placed(hand, roll), left - 1, 0, total)
    } by {
      next_face(die, dropped, top, rolls.placed(hand, roll), left - 1, total)
    }
  }
}

proof fn tallies_the_finishes(
  die: Distribution,
  one: Rolls,
  dropped: Int,
  face: Int,
  done: Int,
  n: Int,
  at: Int,
) {
  require die.counts(one) and dropped >= 0 and face >= 0 and 0 <= done <= n
  decreases (face, done)

  spec top = die.lowest + face
  spec total = at + die.lowest * max(n - dropped, 0)
  claim tallied(die.ways, dropped, face, done, n, at)
    == finishes(one.results, dropped, top, [], done, n - done, total)

  if done > 0 {
    tallies_the_finishes(die, one, dropped, face, done - 1, n, at)
    tallies_the_finishes(
      die,
      one,
      dropped,
      face,
      done - 1,
      n - 1,
      at - if n > dropped { face } else { 0 },
    )
    one_more_die(one.results, dropped, top, [], done - 1, n - done, total)
    distribution.splits_the_rolls(die, one, top)
  } else if face > 0 {
    tallies_the_finishes(die, one, dropped, face - 1, n, n, at)
    next_face(one.results, dropped, top - 1, [], n, total)
  } else {
    distribution.no_roll_is_outside(die, one)
  }
}

// Once every face is allowed, the ways to finish a hand are all the ways that the dice can fall.
proof fn every_face_is_allowed(
  die: [Int],
  dropped: Int,
  top: Int,
  hand: [Int],
  left: Int,
  count: Int,
  total: Int,
) {
  require left >= 0
    and 0 <= dropped <= count
    and count == hand.size + left
    and every roll in die { roll < top }
  decreases left
  claim finishes(die, dropped, top, hand, 0, left, total)
    == rolls.scores(die, hand, left, dropped, count).count(score => score == total)

  if left > 0 {
    prove every roll in die {
      finishes(die, dropped, top, rolls.placed(hand, roll), 0, left - 1, total)
        == rolls.scores(die, rolls.placed(hand, roll), left - 1, dropped, count)
          .count(score => score == total)
    } by {
      every_face_is_allowed(die, dropped, top, rolls.placed(hand, roll), left - 1, count, total)
    }

    rolls.count_by_parts(
      die,
      roll => rolls.scores(die, rolls.placed(hand, roll), left - 1, dropped, count),
      score => score == total,
    )
  }
}

proof fn number_of_hands(die: [Int], hand: [Int], left: Int, from: Int, to: Int) {
  decreases left
  claim rolls.scores(die, hand, left, from, to).size == power(die.size, left)

  if left > 0 {
    prove every roll in die {
      rolls.scores(die, rolls.placed(hand, roll), left - 1, from, to).size
        == power(die.size, left - 1)
    } by {
      number_of_hands(die, rolls.placed(hand, roll), left - 1, from, to)
    }

    rolls.size_by_parts(
      die,
      roll => rolls.scores(die, rolls.placed(hand, roll), left - 1, from, to),
      power(die.size, left - 1),
    )
  }
}

proof fn highest_are_counted(
  die: Distribution,
  one: Rolls,
  count: Int,
  kept: Int,
  odds: Distribution,
) {
  require die.counts(one) and 1 <= kept <= count
  require odds.lowest == die.lowest * kept
    and odds.outcomes.value() == power(die.outcomes.value(), count)
  require is_tallied(odds.ways, die.ways, count - kept, die.ways.size, 0, count)
  claim odds.counts(one.highest(count, kept))

  number_of_hands(one.results, [], count, count - kept, count)
  distribution.no_roll_is_outside(die, one)
  prove every at in 0..odds.ways.size {
    odds.ways[at].value()
      == one.highest(count, kept).results.count(roll => roll == odds.lowest + at)
  } by {
    prove tally.ways_at(odds.ways, at)
      == tallied(die.ways, count - kept, die.ways.size, 0, count, at)
    tallies_the_finishes(die, one, count - kept, die.ways.size, 0, count, at)
    every_face_is_allowed(
      one.results,
      count - kept,
      die.lowest + die.ways.size,
      [],
      count,
      count,
      odds.lowest + at,
    )
  }
}

spec fn mirrored(hand: [Int]) -> List<Int> { hand.reversed().map(roll => -roll) }

// In a hand that's in order, each place gets the new die, or else the nearer of its neighbors.
pub proof fn places(hand: [Int], roll: Int) {
  require rolls.is_in_order(hand)
  claim every at, found in rolls.placed(hand, roll) {
    found
      == if at > 0 and hand[at - 1] > roll {
        hand[at - 1]
      } else if at < hand.size and hand[at] < roll {
        hand[at]
      } else {
        roll
      }
  }

  if hand.size > 0 { places(hand[..hand.size - 1], roll) }
}

// With every face negated, a hand's order is reversed, so its lowest dice become its highest.
proof fn mirrored_scores(die: [Int], hand: [Int], left: Int, count: Int, kept: Int) {
  require rolls.is_in_order(hand) and left >= 0 and count == hand.size + left and 0 <= kept <= count
  decreases left

  spec other = die.map(roll => -roll)
  claim rolls.scores(other, mirrored(hand), left, count - kept, count).map(score => -score)
    == rolls.scores(die, hand, left, 0, kept)

  if left > 0 {
    prove every roll in die {
      rolls.scores(other, rolls.placed(mirrored(hand), -roll), left - 1, count - kept, count)
          .map(score => -score)
        == rolls.scores(die, rolls.placed(hand, roll), left - 1, 0, kept)
    } by {
      places(hand, roll)
      places(mirrored(hand), -roll)
      prove rolls.placed(mirrored(hand), -roll) == mirrored(rolls.placed(hand, roll))
      mirrored_scores(die, rolls.placed(hand, roll), left - 1, count, kept)
    }

    mirrored_parts(
      die,
      roll => rolls.scores(
        other,
        rolls.placed(mirrored(hand), roll),
        left - 1,
        count - kept,
        count,
      ),
      roll => rolls.scores(die, rolls.placed(hand, roll), left - 1, 0, kept),
    )
  } else {
    prove mirrored(hand)[count - kept..count] == mirrored(hand[..kept])
  }
}

proof fn mirrored_parts(die: [Int], image: fn(Int) -> List<Int>, part: fn(Int) -> List<Int>) {
  require every roll in die { image(-roll).map(score => -score) == part(roll) }
  claim die.map(roll => -roll).flat_map(image).map(score => -score) == die.flat_map(part)

  if die.size > 0 { mirrored_parts(die[..die.size - 1], image, part) }
}

proof fn lowest_mirrors_highest(one: Rolls, count: Int, kept: Int) {
  require 1 <= kept <= count
  claim one.negated().highest(count, kept).negated() == one.lowest(count, kept)

  mirrored_scores(one.results, [], count, count, kept)
}
