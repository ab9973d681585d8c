// What a rule means, for the claims: every way that its dice could fall at the table. So that those
// are equally likely, each roll that might be needed is made, even if it's then ignored.
import ../odds/proofs/comparing
import ../odds/rolls { Rolls, faces }
import ./pool { Hits, Pool }

part proofs/meaning

pub spec fn of_pools(pools: [Pool], bonus: Int) -> Rolls {
  pool = pools.last() else return rolls.only(bonus)
  before = of_pools(pools[..pools.size - 1], bonus)
  if pool.is_subtracted { before.minus(of_pool(pool)) } else { before.plus(of_pool(pool)) }
}

pub spec fn of_pool(pool: Pool) -> Rolls {
  die = of_die(pool)
  match pool.keep {
    :all => die.highest(pool.count, pool.count)
    :highest(kept) => die.highest(pool.count, kept)
    :lowest(kept) => die.lowest(pool.count, kept)
  }
}

pub spec fn of_die(pool: Pool) -> Rolls {
  match pool.hits {
    none => with_extra_rolls(after_reroll(pool), pool.sides, pool.extra_rolls)
    some(hits) => judged(after_reroll(pool), pool.sides, hits, false, pool.extra_rolls)
  }
}

pub spec fn after_reroll(pool: Pool) -> Rolls {
  die = faces(1, pool.sides)
  match pool.reroll {
    :no => die
    :once(low) => rerolled_once(die, low)
    :repeatedly(low) => faces(low + 1, pool.sides)
  }
}

pub spec fn rerolled_once(die: Rolls, low: Int) -> Rolls {
  Rolls {
    results: die.results.flat_map(first => die.results.map(second => if first <= low {
      second
    } else {
      first
    })),
  }
}

// An extra roll is of the plain die, and can earn another while any are left.
pub spec fn with_extra_rolls(die: Rolls, sides: Int, left: Int) -> Rolls {
  decreases left

  if left <= 0 { return die }
  adding_on(die, sides, with_extra_rolls(faces(1, sides), sides, left - 1))
}

pub spec fn adding_on(die: Rolls, top: Int, extra: Rolls) -> Rolls {
  Rolls {
    results: die.results.flat_map(face => extra.results.map(more => if face == top {
      face + more
    } else {
      face
    })),
  }
}

// A counted die scores the hits of its face, and on a top face those of an extra roll too, while
// any are left. That roll is judged by itself.
pub spec fn judged(die: Rolls, sides: Int, hits: Hits, is_extra: Bool, left: Int) -> Rolls {
  decreases left

  extra = if left <= 0 {
    rolls.only(0)
  } else {
    judged(faces(1, sides), sides, hits, true, left - 1)
  }

  scoring(die, sides, hits, is_extra, extra)
}

pub spec fn scoring(die: Rolls, top: Int, hits: Hits, is_extra: Bool, extra: Rolls) -> Rolls {
  Rolls { results: die.results.flat_map(face => scores_with(face, top, hits, is_extra, extra)) }
}

pub spec fn scores_with(
  face: Int,
  top: Int,
  hits: Hits,
  is_extra: Bool,
  extra: Rolls,
) -> List<Int> {
  extra.results.map(more => hits_on(face, top, hits, is_extra) + if face == top { more } else { 0 })
}

pub spec fn hits_on(face: Int, top: Int, hits: Hits, is_extra: Bool) -> Int {
  (if face >= hits.least { 1 } else { 0 })
    + (if hits.is_top_doubled and face == top { 1 } else { 0 })
    - (if face <= hits.cancels_up_to and not is_extra { 1 } else { 0 })
}
