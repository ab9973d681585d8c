import ../odds/chance { Chance }
import ../odds/helpers { listed }
import ./notation
import ./pool { Keep, Reroll }

expect listed(of_pool(Pool { count: 1, sides: 4, reroll: :once(2) }))
  == "1: 1/8, 2: 1/8, 3: 3/8, 4: 3/8"

expect listed(of_pool(Pool { count: 1, sides: 4, reroll: :repeatedly(2) })) == "3: 1/2, 4: 1/2"

test "a die can't stop on its top face while it has an extra roll left" {
  expect listed(of_pool(Pool { count: 1, sides: 2, extra_rolls: 2 }))
    == "1: 1/2, 2: 0, 3: 1/4, 4: 0, 5: 1/8, 6: 1/8"
}

test "twenty dice that all run out of extra rolls keep their exact chance" {
  odds = of_pool(Pool { count: 20, sides: 6, extra_rolls: 4 })
  expect odds.highest() == 600
  expect odds.exactly(600).fraction() == "1/{Nat.from_u64(6).pow(100)}"
}

test "a rule adds its pools and its bonus, and takes away a pool that's subtracted" {
  penalty = Pool { count: 2, sides: 2, keep: :highest(1), is_subtracted: true }
  rule = Rule([Pool { count: 1, sides: 2 }, penalty], 10)
  expect listed(of_rule(rule)) == "9: 3/8, 10: 1/2, 11: 1/8"
}

test "a counted die's extra rolls can hit and count double, but never cancel" {
  d6 = Distribution.fair_die(6)
  expect listed(hits_of_die(d6, 6, Hits { least: 5, cancels_up_to: 1 }, 2))
    == "-1: 1/6, 0: 1/2, 1: 5/18, 2: 5/108, 3: 1/108"
  expect listed(hits_of_die(d6, 6, Hits { least: 5, is_top_doubled: true }, 1))
    == "0: 2/3, 1: 1/6, 2: 1/9, 3: 1/36, 4: 1/36"
}

test "a counted die's scores run from the least that can happen to the most" {
  high_faces = Distribution.fair_die(2).shifted(4)
  expect listed(hits_of_die(high_faces, 6, Hits { least: 5, cancels_up_to: 1 }, 0)) == "1: 1"
  expect listed(hits_of_die(Distribution.fair_die(2), 2, Hits { least: 2, cancels_up_to: 1 }, 0))
    == "-1: 1/2, 0: 0, 1: 1/2"
}

test "hits are counted after rerolls, are kept by score, and add up like any other result" {
  (text, expected) = each(
    ("2d10>=6f1", "-2: 1/100, -1: 2/25, 0: 13/50, 1: 2/5, 2: 1/4"),
    ("2d10ro1>=6f1", "-2: 1/10000, -1: 11/1250, 0: 1023/5000, 1: 121/250, 2: 121/400"),
    ("3d6kh2>=5f1", "-2: 1/216, -1: 1/24, 0: 5/18, 1: 5/12, 2: 7/27"),
    ("2d6>=5 - 1d6>=5 + 1", "0: 4/27, 1: 4/9, 2: 1/3, 3: 2/27"),
    ("1d2 - 1d4>=4f1", "0: 1/8, 1: 3/8, 2: 3/8, 3: 1/8"),
  )
  expect listed(of_rule(notation.read(text))) == expected
}

test "twenty counted dice keep the exact chances of no hits and of every extra roll" {
  odds = of_rule(notation.read("20d10!5>=8"))
  expect odds.lowest == 0 and odds.exactly(0).percent() == "0.08%"
  expect odds.highest() == 120 and odds.exactly(120).percent() == "<0.01%"
}

// The slow model lists every way that the dice could be rolled at the table, one roll at a time.
// Each of these stories has a chance of one in `one_in`.
data Story { dice: List<Int>, one_in: Int }

fn faces(from: Int, to: Int) -> List<Int> { List.filled_by(to - from + 1, at => from + at) }

// Returns each face that a die can settle on, with the "one in" of getting there.
fn settled(pool: Pool) -> List<(Int, Int)> {
  sides = Int(pool.sides)
  match pool.reroll {
    :no => faces(1, sides).map(face => (face, sides))
    :repeatedly(low) => faces(low + 1, sides).map(face => (face, sides - low))
    :once(low) => faces(1, sides).flat_map(face => {
      if face > low { [(face, sides)] } else { faces(1, sides).map(next => (next, sides * sides)) }
    })
  }
}

fn with_extras(face: Int, one_in: Int, sides: Int, left: Int) -> List<(List<Int>, Int)> {
  if face < sides or left == 0 { return [([face], one_in)] }
  later = faces(1, sides).flat_map(next => with_extras(next, one_in * sides, sides, left - 1))
  later.map(((extras, rarity)) => ([face] + extras, rarity))
}

// `shown` has the face that stood, and then the die's extra rolls.
fn die_score(shown: [Int], pool: Pool) -> Int {
  hits = pool.hits else return shown.sum()
  doubles = if hits.is_top_doubled { shown.count(face => face == pool.sides) } else { 0 }
  cancels = if shown[0] <= hits.cancels_up_to { 1 } else { 0 }
  shown.count(face => face >= hits.least) + doubles - cancels
}

fn stories(pool: Pool) -> List<Story> {
  die = settled(pool)
    .flat_map(((face, one_in)) => with_extras(face, one_in, pool.sides, pool.extra_rolls))
    .map(((shown, one_in)) => (die_score(shown, pool), one_in))
  var told: List<Story> = [Story { dice: [], one_in: 1 }]
  for _ in 0..pool.count {
    told = told.flat_map(story => die.map(((sum, one_in)) => Story {
      dice: story.dice + [sum],
      one_in: story.one_in * one_in,
    }))
  }

  told
}

fn score(story: Story, keep: Keep) -> Int {
  match keep {
    :all => story.dice.sum()
    :highest(kept) => story.dice.sorted().reversed()[..kept].sum()
    :lowest(kept) => story.dice.sorted()[..kept].sum()
  }
}

test "every small pool matches a list of all the ways to roll it" {
  (count, sides) = each((u8(1), u8(6)), (u8(2), u8(5)), (u8(3), u8(3)))
  kept = u8(each(1..=count))
  pool = Pool {
    count,
    sides,
    reroll: each(
      Reroll.no,
      Reroll.once(1),
      Reroll.once(2),
      Reroll.repeatedly(1),
      Reroll.repeatedly(2),
    ),
    extra_rolls: u8(each(0..=2)),
    keep: each(Keep.all, Keep.highest(kept), Keep.lowest(kept)),
  }

  expect_the_listed_chances(pool)
}

test "every small pool that counts hits matches a list of all the ways to roll it" {
  set_time_limit(120s)
  (count, sides) = each((u8(1), u8(6)), (u8(2), u8(4)), (u8(3), u8(3)))
  least = u8(each(2..=sides))
  expect_the_listed_chances(Pool {
    count,
    sides,
    reroll: each(Reroll.no, Reroll.once(2), Reroll.repeatedly(1), Reroll.repeatedly(sides - 1)),
    extra_rolls: u8(each(0..=2)),
    keep: each(Keep.all, Keep.highest(max(count - 1, 1)), Keep.lowest(max(count - 1, 1))),
    hits: Hits { least, cancels_up_to: u8(each(0..least)), is_top_doubled: each(false, true) },
  })
}

fn expect_the_listed_chances(pool: Pool) {
  (count, sides) = (pool.count, pool.sides)
  whole = Int(sides).pow(4 * count) * (sides - pool.reroll.highest_face()).pow(count)
  var expected = Map<Int, Int>()
  for story in stories(pool) {
    expected.get_or_insert(score(story, pool.keep), 0) += whole / story.one_in
  }

  odds = of_pool(pool)
  expect odds.lowest == expected.keys().min() and odds.highest() == expected.keys().max()
  for total in odds.lowest..=odds.highest() {
    expect odds.exactly(total).fraction()
      == Chance.ratio(u32(expected.get(total) else 0), u32(whole)).fraction()
  }
}

test "asking for a higher face never makes any number of hits likelier" {
  options = each("5d6", "4d6ro<=3!2kh2", "4d6rr<=2!1kl3")
  (cancels, lowest_hit) = each(("", 2), ("dbl", 2), ("f<=2dbl", 3))
  least = each(lowest_hit..6)
  easier = of_rule(notation.read("{options}>={least}{cancels}"))
  harder = of_rule(notation.read("{options}>={least + 1}{cancels}"))
  expect harder.outcomes == easier.outcomes
  for hits in -6..=13 {
    expect harder.at_least(hits).ways.compare(easier.at_least(hits).ways) <= 0
  }
}
