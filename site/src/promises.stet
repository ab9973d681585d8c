// The rules in README.md, from end to end. Each starts from the dice that the host chose and the
// plain list of ways to roll them, and ends at what the page is given to write or draw.
import ./odds/comparing
import ./odds/contest
import ./odds/distribution
import ./plot { Frame, Reading }
import ./rules/chances
import ./rules/meaning
import ./rules/pool { Pool }
import ./rules/rule { Rule }

pub proof fn each_result_has_its_share(rule: Rule, total: Int) {
  spec all = meaning.of_pools(rule.pools, rule.bonus)
  claim if chances.of_rule(rule) returns odds {
    odds.exactly(total).ways.value() == all.results.count(roll => roll == total)
      and odds.exactly(total).out_of.value() == all.results.size
      and odds.at_least(total).ways.value() == all.results.count(roll => roll >= total)
  }

  if chances.of_rule(rule) returns odds { distribution.splits_the_rolls(odds, all, total) }
}

pub proof fn a_possible_result_never_looks_impossible(
  rule: Rule,
  total: Int,
  reading: Reading,
  frame: Frame,
) {
  spec all = meaning.of_pools(rule.pools, rule.bonus)

  require all.results.has(total)

  claim if chances.of_rule(rule) returns odds {
    if reading.chance(odds, total) returns chance {
      not chance.is_impossible()
        and chance.percent() != "0%"
        and chance.fraction() != "0"
        and frame.height(chance) >= 10
    }
  }

  if chances.of_rule(rule) returns odds { distribution.splits_the_rolls(odds, all, total) }
}

pub proof fn a_higher_face_is_never_likelier(harder: Pool, easier: Pool, hits: Int) {
  require meaning.asks_no_less(harder, easier)
  claim if chances.of_pool(harder) returns hard and chances.of_pool(easier) returns easy {
    hard.at_least(hits).out_of.value() == easy.at_least(hits).out_of.value()
      and hard.at_least(hits).ways.value() <= easy.at_least(hits).ways.value()
  }

  (fewer, more) = (meaning.of_pool(harder), meaning.of_pool(easier))
  meaning.a_harder_pool_scores_no_more(harder, easier)

  // No fall of the dice scores more, so no more of them reach that many hits.
  comparing.reaches_no_more_often(fewer.results, more.results, hits)
  if chances.of_pool(harder) returns hard { distribution.reaches_as_often(hard, fewer, hits) }
  if chances.of_pool(easier) returns easy { distribution.reaches_as_often(easy, more, hits) }
}

pub proof fn a_duel_compares_the_two_rolls(rule: Rule, opponent: Rule) {
  spec mine = meaning.of_pools(rule.pools, rule.bonus)
  spec theirs = meaning.of_pools(opponent.pools, opponent.bonus)
  claim if chances.of_rule(rule).minus(chances.of_rule(opponent)) returns gap {
    gap.above(0) == mine.pairs(theirs, (player, other) => player > other)
      and gap.level(0) == mine.pairs(theirs, (player, other) => player == other)
      and gap.below(0) == mine.pairs(theirs, (player, other) => player < other)
  }

  if chances.of_rule(rule).minus(chances.of_rule(opponent)) returns gap {
    contest.the_gap_compares_the_rolls(gap, mine, theirs)
  }
}
