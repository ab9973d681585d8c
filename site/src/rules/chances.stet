// Works out the chances of a rule, in the order that its dice are rolled.
import big { Nat }
import ../odds/distribution { Distribution }
import ../odds/keeping
import ../odds/rolls { Rolls }
import ../odds/tally { Tally }
import ./meaning
import ./pool { ExtraRolls, Hits, Pool, Sides }
import ./rule { Rule }

part proofs/chances

pub fn of_rule(rule: Rule) -> Distribution {
  claim result.counts(meaning.of_pools(rule.pools, rule.bonus))

  var sum = Distribution.certain(rule.bonus)
  for pool in rule.pools {
    sum = if pool.is_subtracted { sum.minus(of_pool(pool)) } else { sum.plus(of_pool(pool)) }
  }

  sum
}

pub fn of_pool(pool: Pool) -> Distribution {
  claim result.counts(meaning.of_pool(pool))

  die = of_die(pool)
  match pool.keep {
    :all | :highest(_) => keeping.highest(die, pool.count, pool.kept())
    :lowest(kept) => keeping.lowest(die, pool.count, kept)
  }
}

// What one die scores, with its extra rolls.
pub fn of_die(pool: Pool) -> Distribution {
  claim result.counts(meaning.of_die(pool))

  hits = pool.hits else return die_after_extra_rolls(pool)
  hits_of_die(die_after_reroll(pool), pool.sides, hits, pool.extra_rolls)
}

pub fn die_after_reroll(pool: Pool) -> Distribution {
  claim result.counts(meaning.after_reroll(pool)) by {
    if pool.reroll is :once(low) { rerolls_are_counted(pool.sides, low, result) }
  }

  claim result.lowest + result.ways.size - 1 == pool.sides

  low_faces = pool.reroll.highest_face()
  standing = Distribution.fair_die(pool.sides - low_faces).shifted(low_faces)
  if pool.reroll is not :once(_) { return standing }

  // For the outcomes to be equally likely, each has a second roll, even where that's ignored.
  second = Distribution.fair_die(pool.sides)
  var ways = Tally()
  tally.add_into(edit ways, second.ways, 0, Nat.from_u64(low_faces))
  tally.add_into(edit ways, standing.ways, low_faces, second.outcomes)
  prove tally.total(second.ways) == pool.sides
    and tally.total(standing.ways) == pool.sides - low_faces
  prove tally.total(ways) == pool.sides * pool.sides
  Distribution(1, ways, second.outcomes.mul(second.outcomes))
}

// An extra roll can earn another, up to the limit, but is never rerolled for being low.
fn die_after_extra_rolls(pool: Pool) -> Distribution {
  claim result.counts(
    meaning.with_extra_rolls(meaning.after_reroll(pool), pool.sides, pool.extra_rolls)
  )

  if pool.extra_rolls == 0 { return die_after_reroll(pool) }

  plain = Distribution.fair_die(pool.sides)
  var extra = plain
  for made in 1..pool.extra_rolls {
    invariant extra.counts(
      meaning.with_extra_rolls(rolls.faces(1, pool.sides), pool.sides, made - 1)
    )

    extra = adding_on_top_face(plain, extra)
  }

  adding_on_top_face(die_after_reroll(pool), extra)
}

fn adding_on_top_face(die: Distribution, extra: Distribution) -> Distribution {
  proved require extra.lowest > 0
  claim result.lowest == die.lowest or die.ways.size == 1
  spec top_face = die.lowest + die.ways.size - 1
  claim every first: Rolls {
    every more: Rolls {
      if die.counts(first) and extra.counts(more) {
        result.counts(meaning.adding_on(first, top_face, more))
      }
    }
  } by {
    if die.ways.size > 1 { extras_are_counted(die, extra, first, more, result) }
  }

  top = die.ways.size - 1
  if top == 0 { return die.plus(extra) }  // Every other face was rerolled away.

  var ways = Tally()
  tally.add_into(edit ways, die.ways[..top], 0, extra.outcomes)
  tally.add_into(edit ways, extra.ways, top + extra.lowest, die.ways[top])
  Distribution(die.lowest, ways, die.outcomes.mul(extra.outcomes))
}

// What one counted die scores, if its first face is from `die` and it has `left` extra rolls to
// earn.
fn hits_of_die(
  die: Distribution,
  sides: Sides,
  hits: Hits,
  left: ExtraRolls,
  is_extra: Bool = false,
) -> Distribution {
  require hits.least <= sides
  claim every first: Rolls {
    if die.counts(first) {
      result.counts(meaning.judged(first, sides, hits, is_extra, left))
    }
  }

  extra = if left == 0 {
    Distribution.certain(0)
  } else {
    hits_of_die(Distribution.fair_die(sides), sides, hits, left - 1, is_extra: true)
  }

  scoring_each_face(die, sides, hits, is_extra, extra)
}

// Several faces can score what the top face does, so the extra rolls are added while it's still
// known which face that is.
fn scoring_each_face(
  die: Distribution,
  sides: Sides,
  hits: Hits,
  is_extra: Bool,
  extra: Distribution,
) -> Distribution {
  require hits.least <= sides
  claim every first: Rolls {
    every more: Rolls {
      if die.counts(first) and extra.counts(more) {
        result.counts(meaning.scoring(first, sides, hits, is_extra, more))
      }
    }
  } by {
    hits_are_counted(die, sides, hits, is_extra, extra, first, more, result)
  }

  ignored: Tally = [extra.outcomes]
  var ways = Tally()  // This starts at −1, which is the least that a die can score.
  for at, face_ways in die.ways {
    invariant tally.total(ways) == tally.total(die.ways[..at]) * extra.outcomes.value()
    invariant every score: Int {
      tally.ways_at(ways, score + 1) == ways_to_score(die, at, sides, hits, is_extra, extra, score)
    }

    face = die.lowest + at
    place = hits.score(face, sides, is_extra) + 1
    if face == sides {
      tally.add_into(edit ways, extra.ways, place + extra.lowest, face_ways)
    } else {
      tally.add_into(edit ways, ignored, place, face_ways)
    }
  }

  Distribution.trimmed(-1, ways, die.outcomes.mul(extra.outcomes))
}
