import url
import ./rules/pool { Pool }

test "any setup reads back from its link, and not from one that's cut short" (
  pools: (Pool, Pool, Pool),
  bonus: i8,
  target: Target,
  wanted: Percent,
  target_ties: TargetTies,
  opposed_ties: Ties,
) {
  setup = Setup {
    old_rule: small_rule([pools.0], Int(bonus) % 100),
    house_rule: small_rule([pools.1, pools.0, pools.2], 0),
    opponent: small_rule([pools.2], -Int(bonus) % 100),
    target_ties,
    target,
    wanted,
    opposed_ties,
  }

  query = "{write(setup)}".strip_prefix("?") else panic("a link is only a query")
  expect read(name => url.find_param(query, name)) == setup
  for end in "old=".size..query.size {
    expect is_damaged(name => url.find_param(query[..end], name))
  }
}

// Leaves out any pool that would take the rule over its limit.
fn small_rule(pools: [Pool], bonus: Int) -> Rule {
  var kept = List<Pool>()
  for pool in pools {
    if rule.reach(kept + [pool]) <= rule.max_reach { kept.push(pool) }
  }

  if kept.is_empty() { kept.push(Pool { count: 1, sides: 20 }) }
  Rule(kept, bonus)
}
