// Adds up the highest or the lowest few of a handful of dice, without listing every way that they
// could fall.
import big { Nat, power }
import ./distribution { Distribution }
import ./rolls { Rolls }
import ./tally { Tally }

part proofs/keeping

pub fn highest(die: Distribution, count: u8, kept: u8) -> Distribution {
  require 1 <= kept <= count
  claim result.outcomes.value() == power(die.outcomes.value(), count)
  claim every one: Rolls {
    if die.counts(one) { result.counts(one.highest(count, kept)) }
  } by {
    highest_are_counted(die, one, count, kept, result)
  }

  // Picture the dice in order. `bottoms[n]` is for the lowest `n` of them: it counts what they add
  // to the result, when they show only the faces that have been allowed so far. At first no face is
  // allowed, so only a handful of no dice can fall at all.
  var bottoms = List.filled(Int(count) + 1, Tally())
  bottoms[0].push(Nat.from_u64(1))
  for face in 0..die.ways.size {
    invariant bottoms.size == count + 1
      and counts_every_fall(bottoms, tally.total(die.ways[..face]))
    invariant every n in 0..bottoms.size {
      is_tallied(bottoms[n], die.ways, count - kept, face, 0, n)
    }

    allow_face(edit bottoms, die.ways, face, count - kept)
  }

  prove is_tallied(bottoms[count], die.ways, count - kept, die.ways.size, 0, count)
  Distribution(die.lowest * kept, bottoms[count], die.outcomes.pow(count))
}

pub fn lowest(die: Distribution, count: u8, kept: u8) -> Distribution {
  require 1 <= kept <= count
  claim every one: Rolls {
    if die.counts(one) { result.counts(one.lowest(count, kept)) }
  } by {
    lowest_mirrors_highest(one, count, kept)
  }

  highest(die.negated(), count, kept).negated()
}

// If one die can fall in `ways` ways, then `n` dice can fall in that many to the power of `n`.
spec fn counts_every_fall(bottoms: [Tally], ways: Int) -> Bool {
  every n in 0..bottoms.size { tally.total(bottoms[n]) == power(ways, n) }
}

// Lets the dice show a new highest face, one die at a time. That die either doesn't show it, which
// is counted already, or it does and is the top one of the `n`, above `n - 1` others.
fn allow_face(edit bottoms: List<Tally>, die: [Nat], face: Size, dropped: Size) {
  proved require face < die.size and tally.is_trimmed(die)
  proved require every n in 0..bottoms.size { is_tallied(bottoms[n], die, dropped, face, 0, n) }
  proved require bottoms.size >= 2 and counts_every_fall(bottoms, tally.total(bottoms[1]))
  spec before = tally.total(old bottoms[1])
  spec after = before + die[face].value()
  claim bottoms.size == old bottoms.size and counts_every_fall(bottoms, after)
  claim every n in 0..bottoms.size { is_tallied(bottoms[n], die, dropped, face + 1, 0, n) }

  for done in 0..bottoms.size {
    invariant every n in 0..bottoms.size {
      tally.total(bottoms[n]) == falls(n, done, before, after)
    }

    invariant every n in 0..bottoms.size {
      is_tallied(bottoms[n], die, dropped, face, min(n, done), n)
    }

    for n in reverse done + 1..bottoms.size {
      invariant every m in 0..bottoms.size {
        tally.total(bottoms[m]) == falls(m, if m < n { done } else { done + 1 }, before, after)
      }

      invariant every m in 0..n { is_tallied(bottoms[m], die, dropped, face, min(m, done), m) }
      invariant every m in n..bottoms.size {
        is_tallied(bottoms[m], die, dropped, face, done + 1, m)
      }

      prove falls(n, done + 1, before, after)
        == falls(n, done, before, after) + die[face].value() * falls(n - 1, done, before, after)
      tally.add_into(edit bottoms[n], bottoms[n - 1], if n > dropped { face } else { 0 }, die[face])
    }
  }
}

// The ways for `n` dice to fall, if up to `done` of them have `after` ways each, and the rest
// `before`.
spec fn falls(n: Int, done: Int, before: Int, after: Int) -> Int {
  power(after, min(n, done)) * power(before, n - done)
}
