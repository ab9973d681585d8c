fn refusal(text: Str) -> Text {
  _ = read(text) catch refused { return refused.reason }
  "accepted"
}

test "each option means what the guide says" {
  first = Pool { count: 4, sides: 6, reroll: :once(2), extra_rolls: 1, keep: :highest(3) }
  second = Pool {
    count: 2,
    sides: 4,
    reroll: :repeatedly(1),
    keep: :lowest(1),
    is_subtracted: true,
  }

  rule = Rule([first, second], -5)
  expect read("4d6ro<=2!1kh3 - 2d4rr1kl1 - 5") == rule
  expect write(rule) == "4d6ro<=2!1kh3 - 2d4rr1kl1 - 5"
}

expect write(read(" D20+5 ")) == "1d20 + 5"
expect write(read("3 + d% − 1")) == "1d100 + 2"
expect write(read("4d6 k3 !2 ro≤2")) == "4d6ro<=2!2kh3"
expect write(read("2d20kh")) == "2d20kh1"
expect write(read("-d4+d20")) == "-1d4 + 1d20"

expect refusal(each("", "7")) == "A rule needs some dice, such as 2d6."
expect refusal(each("2d", "2d6 +", "2d6ro<=")) == "That needs a number at the end."

expect refusal(each("0d6", "21d6", "99999999999999999999d6"))
  == "A group can have from 1 to 20 dice."

expect refusal(each("d1", "d101")) == "A die can have from 2 to 100 sides."

expect refusal(each("d6+100", "d6-60-60", "d6+1+99999999999999999999"))
  == "The bonus can be from −99 to 99."

expect refusal(each("d6!", "d6!0", "d6!6")) == "Extra rolls need a limit, from !1 to !5."
expect refusal(each("d6ro", "d6ro2", "d6rr<3")) == "Say which faces to reroll, as in ro1 or ro<=2."

expect refusal(each("d6rr<=6", "d6ro<=0"))
  == "Rerolls start at 1, and have to leave the top face alone."

expect refusal(each("2d6kh3", "2d6kl0"))
  == "Keep at least one die, and no more than the 2 you roll."

expect refusal("d4+d6+d8+d10") == "A rule can have up to 3 groups of dice."
expect refusal("6d100") == "accepted"
expect refusal("3d100!1+d2") == "Together those dice could show 602, and this page stops at 600."
expect refusal("2d6 3") == "“3” isn't dice notation. Try something like 4d6kh3 + 2."
expect refusal("4d6kh3kl1") == "“kl1” isn't dice notation. Try something like 4d6kh3 + 2."

test "the options for hits come in any order, and are written back in one" {
  options: List<Text> = ["ro1", "!2", "kh5", ">=7", "f1", "dbl"]
  var order = each(0..720), left = options, text = "8d10"
  while not left.is_empty() {
    (at, rest) = (order % left.size, order / left.size)
    text += left.remove(at)
    order = rest
  }

  hits = Hits { least: 7, cancels_up_to: 1, is_top_doubled: true }
  pool = Pool { count: 8, sides: 10, reroll: :once(1), extra_rolls: 2, keep: :highest(5), hits }
  expect read(text) == Rule([pool], 0) and write(read(text)) == "8d10ro1!2kh5>=7f1dbl"
}

expect write(read("3d6 >=5 f1 kh2")) == "3d6kh2>=5f1"
expect write(read("8D10 ≥ 7 F≤2 DBL")) == "8d10>=7f<=2dbl"
expect write(read("d10>=10f<=1 - d6>=2 + d4 + 1")) == "1d10>=10f1 - 1d6>=2 + 1d4 + 1"

expect refusal("8d10>7") == "Other tools read > in two ways. Use >= and the least face that hits."

expect refusal(each("8d10>=1", "8d10>=11", "8d10>=", "8d10>=99999999999999999999"))
  == "After >=, give the least face that hits, from 2 to 10."

expect refusal(each("8d10>=7f2", "8d10>=7f", "8d10>=7f<3"))
  == "Say which faces cancel a hit, as in f1 or f<=2."

expect refusal(each("8d10>=7f<=7", "8d10f<=7>=7", "8d10>=7f<=0", "8d10>=7f<=257"))
  == "Faces that cancel start at 1, and have to stay below 7, the least hit."

expect refusal(each("8d10f1", "8d10dbl", "8d10>=7 + 2d10dbl"))
  == "To use f or dbl, add >= and the least face that hits to that group."

expect refusal("8d10>=7>=8") == "A group can have >= only once, so take one out."
expect refusal("8d10f1>=7f1") == "A group can have f only once, so take one out."
expect refusal("8d10>=7dbldbl") == "A group can have dbl only once, so take one out."
expect refusal("8d10 + 2 >= 7") == "Put >= after the dice that it counts, as in 8d10>=7 + 2."
expect refusal("2d6 fire") == "“fire” isn't dice notation. Try something like 4d6kh3 + 2."

test "toward the limit, counted dice count the most hits that they could score, kept or not" {
  expect refusal("20d10!5>=8") == "accepted"
  expect refusal("20d10!5") == "Together those dice could show 1200, and this page stops at 600."
  expect refusal("20d10!5>=8dbl + 20d10!5>=8dbl - 20d10!5>=8f1") == "accepted"
  expect refusal("20d10!5>=8dbl + 20d10!5>=8dbl + 20d10!5>=8dbl")
    == "Together those dice could score 720, and this page stops at 600. Use fewer dice or extra rolls."
  expect refusal("5d100 + 20d10!4kh1>=8") == "accepted"
  expect refusal("5d100 + 20d10!4kh1>=8 - d6>=2").contains("could score 601")
}

test "a rule reads back as it was written" (first: Pool, second: Pool?, bonus: i8) {
  pools: List<Pool> = if second is some(other) { [first, other] } else { [first] }
  rule = Rule(pools, bonus) catch _ { return }
  expect read(write(rule)) == rule
}

const pieces: List<Text> = [
  "d", "1", "2", "6", "0", "+", "-", " ", "kh", "kl", "ro", "rr", "<=", "!", "é",
]

test "a jumble of notation is either refused or read as a rule" (picks: List<u8>) {
  rule = read(picks.map(pick => pieces[pick % pieces.size]).join("")) catch _ { return }
  expect read(write(rule)) == rule
}

const hit_pieces: List<Text> = [
  ">=", ">=7", ">", "f", "f1", "dbl", "<=", "2", "kh", "-d6", " ", "é",
]

test "a jumble of options for hits is either refused or read as a rule" (picks: List<u8>) {
  options = picks.map(pick => hit_pieces[pick % hit_pieces.size]).join("")
  rule = read("8d10{options}") catch _ { return }
  expect read(write(rule)) == rule
}
