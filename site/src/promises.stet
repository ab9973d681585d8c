// The rules in README.md, from end to end. Each starts from the dice that the host chose and the
// plain list of ways to roll them, and ends at what the page is given to write or draw.
import ./chat
import ./odds/contest
import ./odds/distribution
import ./odds/proofs/comparing
import ./odds/rolls { Rolls }
import ./plot { Frame, Reading }
import ./rules/chances
import ./rules/meaning
import ./rules/pool { Pool }
import ./rules/rule { Rule }
import ./success { TargetTies }

pub proof fn each_result_has_its_share(rule: Rule, total: Int) {
  spec all = meaning.of_pools(rule.pools, rule.bonus)
  claim if chances.of_rule(rule) returns odds {
    odds.exactly(total).ways.value() == all.results.count(roll => roll == total)
      and odds.exactly(total).out_of.value() == all.results.size
      and odds.at_least(total).ways.value() == all.results.count(roll => roll >= total)
  }

  if chances.of_rule(rule) returns odds { distribution.splits_the_rolls(odds, all, total) }
}

pub proof fn a_possible_result_never_looks_impossible(
  rule: Rule,
  total: Int,
  reading: Reading,
  frame: Frame,
) {
  spec all = meaning.of_pools(rule.pools, rule.bonus)

  require all.results.has(total)

  claim if chances.of_rule(rule) returns odds {
    if reading.chance(odds, total) returns chance {
      not chance.is_impossible()
        and chance.percent() != "0%"
        and chance.fraction() != "0"
        and frame.height_in_thousandths(chance) >= 10
    }
  }

  if chances.of_rule(rule) returns odds { distribution.splits_the_rolls(odds, all, total) }
}

spec fn count_successes(all: Rolls, target: Int, ties: TargetTies) -> Int {
  if ties is :win {
    all.results.count(roll => roll >= target)
  } else {
    all.results.count(roll => roll > target)
  }
}

pub proof fn the_chat_never_hides_a_success_or_a_miss(rule: Rule, target: Int, ties: TargetTies) {
  spec all = meaning.of_pools(rule.pools, rule.bonus)
  spec successes = count_successes(all, target, ties)

  claim if chances.of_rule(rule) returns odds {
    if chat.figure(odds, target, ties) returns figure {
      (figure == "0%") == (successes == 0) and (figure == "100%") == (successes == all.results.size)
    }
  }

  if chances.of_rule(rule) returns odds {
    distribution.splits_the_rolls(odds, all, target)
    distribution.reaches_as_often(odds, all, target)
  }
}

pub proof fn the_chat_gives_the_nearest_percent(
  rule: Rule,
  target: Int,
  ties: TargetTies,
  percent: Int,
) {
  spec all = meaning.of_pools(rule.pools, rule.bonus)
  spec successes = count_successes(all, target, ties)

  require 0 < percent < 100

  // The share that succeeds is from half a percent below this, to just short of half above it.
  require (2 * percent - 1) * all.results.size
    <= 200 * successes
    < (2 * percent + 1) * all.results.size

  claim if chances.of_rule(rule) returns odds {
    if chat.figure(odds, target, ties) returns figure { figure == decimal(percent) + "%" }
  }

  if chances.of_rule(rule) returns odds {
    distribution.splits_the_rolls(odds, all, target)
    distribution.reaches_as_often(odds, all, target)
    prove (200 * successes + all.results.size) / (2 * all.results.size) == percent
  }
}

pub proof fn a_higher_face_is_never_likelier(harder: Pool, easier: Pool, hits: Int) {
  require meaning.asks_no_less(harder, easier)
  claim if chances.of_pool(harder) returns hard and chances.of_pool(easier) returns easy {
    hard.at_least(hits).out_of.value() == easy.at_least(hits).out_of.value()
      and hard.at_least(hits).ways.value() <= easy.at_least(hits).ways.value()
  }

  (fewer, more) = (meaning.of_pool(harder), meaning.of_pool(easier))
  meaning.a_harder_pool_scores_no_more(harder, easier)

  // No fall of the dice scores more, so no more of them reach that many hits.
  comparing.reaches_no_more_often(fewer.results, more.results, hits)
  if chances.of_pool(harder) returns hard { distribution.reaches_as_often(hard, fewer, hits) }
  if chances.of_pool(easier) returns easy { distribution.reaches_as_often(easy, more, hits) }
}

pub proof fn a_duel_compares_the_two_rolls(rule: Rule, opponent: Rule) {
  spec mine = meaning.of_pools(rule.pools, rule.bonus)
  spec theirs = meaning.of_pools(opponent.pools, opponent.bonus)
  claim if chances.of_rule(rule).minus(chances.of_rule(opponent)) returns gap {
    gap.above(0) == mine.pairs(theirs, (player, other) => player > other)
      and gap.level(0) == mine.pairs(theirs, (player, other) => player == other)
      and gap.below(0) == mine.pairs(theirs, (player, other) => player < other)
  }

  if chances.of_rule(rule).minus(chances.of_rule(opponent)) returns gap {
    contest.the_gap_compares_the_rolls(gap, mine, theirs)
  }
}
