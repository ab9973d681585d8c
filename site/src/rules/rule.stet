// A rule is one or more pools of dice and a flat bonus, all added up.
import ./pool { Pool }

pub const max_pools = 3
pub const max_bonus = 99

// The work grows with the square of a rule's reach. At this much, summed dice take a fraction of a
// second. Counted dice have far more ways to fall, and can take several seconds.
pub const max_reach = 600

pub type Bonus = Int where -max_bonus <= it <= max_bonus

pub data Rule { pools: List<Pool>, bonus: Bonus = 0 }
  where 1 <= pools.size <= max_pools and reach(pools) <= max_reach

// Why a rule can't be used, in words for the person who asked for it.
pub data Refusal { reason: Text }

// Returns the most that all the dice could score together, whether or not they're kept.
pub fn reach(pools: [Pool]) -> Int {
  pools.sum(pool => Int(pool.count) * pool.top_score() * (Int(pool.extra_rolls) + 1))
}

pub fn Rule.new(take pools: List<Pool>, bonus: Int) -> Rule {
  if pools.is_empty() {
    fail Refusal { reason: "A rule needs some dice, such as 2d6." }
  }

  if pools.size > max_pools {
    fail Refusal { reason: "A rule can have up to {max_pools} groups of dice." }
  }

  if reach(pools) > max_reach { fail out_of_reach(pools) }
  Rule { pools, bonus: checked_bonus(bonus) }
}

fn out_of_reach(pools: [Pool]) -> Refusal {
  has_hits = pools.any(pool => pool.hits is not none)
  (verb, advice) = if has_hits {
    ("score", " Use fewer dice or extra rolls.")
  } else {
    ("show", "")
  }

  Refusal {
    reason: "Together those dice could {verb} {reach(pools)}, and this page stops at {max_reach}.{advice}",
  }
}

pub fn checked_bonus(number: Int) -> Bonus {
  Bonus.of(number)
    else fail Refusal { reason: "The bonus can be from −{max_bonus} to {max_bonus}." }
}

pub fn Rule.counts_hits(self) -> Bool { @pools.all(pool => pool.hits is not none) }

pub fn Rule.is_all_summed(self) -> Bool { @pools.all(pool => pool.hits is none) }
