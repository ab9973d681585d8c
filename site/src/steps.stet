// Explains how a rule's chances are built, with the chances as they stand after each step.
import ./odds/distribution { Distribution }
import ./rules/chances
import ./rules/pool { Hits, Pool }
import ./rules/rule { Rule }
import ./words

pub data Step { title: Text, reason: Text, odds: Distribution }

pub fn of_rule(rule: Rule) -> List<Step> {
  var steps = List<Step>(), sum = Distribution.certain(0)
  for at, pool in rule.pools {
    odds = chances.of_pool(pool)
    steps.push(one_die(pool))
    if pool.reroll is not :no { steps.push(reroll(pool)) }
    if pool.hits is some(hits) { steps.push(counting(pool, hits)) }
    if pool.extra_rolls > 0 { steps.push(extra_rolls(pool)) }
    if pool.count > 1 { steps.push(handful(pool, odds)) }

    sum = if pool.is_subtracted { sum.minus(odds) } else { sum.plus(odds) }
    if at > 0 or pool.is_subtracted { steps.push(joining(pool, sum)) }
  }

  if rule.bonus != 0 { steps.push(bonus(rule.bonus, sum)) }
  steps
}

fn one_die(pool: Pool) -> Step {
  Step {
    title: "Roll one d{pool.sides}",
    reason: "Each face has a chance of 1/{pool.sides}.",
    odds: Distribution.fair_die(pool.sides),
  }
}

fn reroll(pool: Pool) -> Step {
  odds = chances.die_after_reroll(pool)
  faces = words.faces_up_to(pool.reroll.highest_face())
  (low, high) = (odds.exactly(1).fraction(), odds.exactly(pool.sides).fraction())
  if pool.reroll is :once(_) {
    reason =
      "The second roll stands, so a low face still has a chance of {low}. Any other has {high}."
    return Step { title: "Reroll {faces} once", reason, odds }
  }

  reason = "A low face never stands, so each face that's left has a chance of {high}."
  Step { title: "Reroll {faces} every time", reason, odds }
}

fn counting(pool: Pool, hits: Hits) -> Step {
  var reason = "Each {words.face_or_more(hits.least, pool.sides)} is a hit."
  if hits.is_top_doubled { reason += " Each {pool.sides} counts double." }
  if hits.cancels_up_to > 0 {
    reason += " {words.faces_up_to(hits.cancels_up_to)} cancel a hit."
  }

  odds = chances.of_die(Pool { ..pool, extra_rolls: 0 })
  var shares = List<Text>()
  for score in odds.lowest..=odds.highest() {
    chance = odds.exactly(score)
    if not chance.is_impossible() { shares.push("{words.hits(score)} ({chance.fraction()})") }
  }

  Step {
    title: "Count one die's hits",
    reason: "{reason} So its face scores {shares.join(" or ")}.",
    odds,
  }
}

fn extra_rolls(pool: Pool) -> Step {
  chance = chances.die_after_reroll(pool).exactly(pool.sides).fraction()
  limit = if pool.extra_rolls == 1 {
    "can't earn another"
  } else {
    "can earn another, up to {pool.extra_rolls} in all"
  }

  reason = "The chance of earning one is {chance}. It isn't rerolled, and {limit}."
  odds = chances.of_die(pool)
  if pool.hits is none {
    return Step { title: "Add an extra roll on {pool.sides}s", reason, odds }
  }

  Step {
    title: "Add the hits of an extra roll on {pool.sides}s",
    reason: "{reason} It's judged by itself, and never cancels.",
    odds,
  }
}

fn handful(pool: Pool, odds: Distribution) -> Step {
  by_hits = if pool.hits is none { "" } else { ", by their hits" }
  title = match pool.keep {
    :all if pool.hits is none => "Add up {pool.count} such dice"
    :all => "Add up the hits of {pool.count} such dice"
    :highest(kept) => "Keep the highest {kept} of {pool.count} such dice{by_hits}"
    :lowest(kept) => "Keep the lowest {kept} of {pool.count} such dice{by_hits}"
  }

  reason = "Multiply the dice's chances for each way that they can fall, and add up the ways that score the same."
  Step { title, reason, odds }
}

fn joining(pool: Pool, odds: Distribution) -> Step {
  title = if pool.is_subtracted { "Take that from the total" } else { "Add that to the total" }
  Step {
    title,
    reason: "Pair every result with every total so far, and multiply their chances.",
    odds,
  }
}

fn bonus(amount: Int, before: Distribution) -> Step {
  (verb, direction) = if amount > 0 { ("Add", "up") } else { ("Subtract", "down") }
  Step {
    title: "{verb} {amount.abs()}",
    reason: "Every result moves {direction} by {amount.abs()} and keeps its chance.",
    odds: before.shifted(amount),
  }
}
