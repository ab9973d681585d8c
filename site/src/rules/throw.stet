// Rolls a rule's dice once, as a player would. None of the page's chances come from this.
import random { Rng }
import ./pool { Hits, Pool, Sides }
import ./rule { Rule }

// `faces` has the face that stood, and then any extra rolls. `rerolled` is the face that came up
// first, if that was thrown away.
pub data Die {
  sides: Sides,
  rerolled: Int?,
  faces: List<Int>,
  hits: Hits?,
  is_subtracted: Bool,
  is_kept: Bool = true,
}

// What each of the die's faces is worth, if the die is kept.
pub fn Die.scores(self) -> List<Int> {
  hits = @hits else return @faces
  List.filled_by(@faces.size, at => hits.score(@faces[at], @sides, is_extra: at > 0))
}

fn Die.score(self) -> Int { @scores().sum() }

pub fn dice(rule: Rule, seed: u64) -> List<Die> {
  var generator = random.new(seed), thrown = List<Die>()
  for pool in rule.pools { thrown.append(roll_pool(pool, edit generator)) }
  thrown
}

pub fn total(rule: Rule, thrown: [Die]) -> Int {
  kept = thrown.filter(die => die.is_kept)
  rule.bonus + kept.sum(die => if die.is_subtracted { -die.score() } else { die.score() })
}

fn roll_pool(pool: Pool, edit generator: Rng) -> List<Die> {
  var thrown = List<Die>()
  for _ in 0..pool.count { thrown.push(roll_die(pool, edit generator)) }
  thrown.sort_by(die => if pool.keep is :lowest(_) { die.score() } else { -die.score() })
  for at in Int(pool.kept())..thrown.size { thrown[at].is_kept = false }
  thrown
}

fn roll_die(pool: Pool, edit generator: Rng) -> Die {
  sides = Int(pool.sides)
  var face = generator.below(sides) + 1
  rerolled: Int? = if face <= pool.reroll.highest_face() { face } else { none }
  while face <= pool.reroll.highest_face() {
    face = generator.below(sides) + 1
    if pool.reroll is :once(_) { break }
  }

  var faces: List<Int> = [face]
  while faces.last() == sides and faces.size <= pool.extra_rolls {
    faces.push(generator.below(sides) + 1)
  }

  Die { sides: pool.sides, rerolled, faces, hits: pool.hits, is_subtracted: pool.is_subtracted }
}
