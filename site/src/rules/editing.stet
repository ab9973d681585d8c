// The changes that a rule's controls can make. Each one gives a rule that's still sound, or is
// refused.
import ./pool { Count, ExtraRolls, Hits, Keep, LeastHit, Pool, Reroll, Sides }
import ./rule { Rule }

pub type Change = bonus(Int) | add_pool | remove_pool(at: Size) | pool(at: Size, change: PoolChange)

pub type PoolChange =
  | count(Count)
  | sides(Sides)
  | reroll(Reroll)
  | extra_rolls(ExtraRolls)
  | keep(Keep)
  | least_hit(LeastHit?)
  | cancels_up_to(u8)
  | top_doubled(Bool)
  | subtracted(Bool)

// Whether the rule has the group that this change is for.
pub fn Change.fits(self, rule: Rule) -> Bool {
  if self is :remove_pool(at) | :pool(at, _) { at < rule.pools.size } else { true }
}

pub fn changed(rule: Rule, change: Change) -> Rule {
  var pools = copy rule.pools, bonus: Int = rule.bonus
  match change {
    :bonus(amount) => bonus = amount
    :add_pool => pools.push(Pool { count: 1, sides: 4 })
    :remove_pool(at) => _ = pools.remove(at)
    :pool(at, pool_change) => pools[at] = changed_pool(pools[at], pool_change)
  }

  Rule(pools, bonus)
}

// With fewer dice no more than those are kept, and a smaller die still keeps its top face,
// which still hits.
fn changed_pool(pool: Pool, change: PoolChange) -> Pool {
  claim never panics

  match change {
    :count(count) => Pool { ..pool, count, keep: pool.keep.at_most(count) }
    :sides(sides) => Pool {
      ..pool,
      sides,
      reroll: pool.reroll.at_most(sides - 1),
      hits: pool.hits.map(hits => hits.with_least(min(hits.least, sides))),
    }
    :reroll(reroll) => Pool { ..pool, reroll: reroll.at_most(pool.sides - 1) }
    :extra_rolls(extra_rolls) => Pool { ..pool, extra_rolls }
    :keep(keep) => Pool { ..pool, keep: keep.at_most(pool.count) }
    :least_hit(none) => Pool { ..pool, hits: none }
    :least_hit(some(face)) => {
      least = min(face, pool.sides)
      before = pool.hits else Hits { least }
      Pool { ..pool, hits: before.with_least(least) }
    }
    :cancels_up_to(face) => Pool { ..pool, hits: pool.hits.map(hits => hits.cancelling(face)) }
    :top_doubled(is_top_doubled) => Pool {
      ..pool,
      hits: pool.hits.map(hits => Hits { ..hits, is_top_doubled }),
    }
    :subtracted(is_subtracted) => Pool { ..pool, is_subtracted }
  }
}
