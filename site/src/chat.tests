import ./rules/chances
import ./setup { Target }

fn lines_for(
  old_rule: Str,
  house_rule: Str,
  target: Target,
  ties: TargetTies = :win,
) -> List<Text> {
  (was, now) = (notation.read(old_rule), notation.read(house_rule))
  setup = Setup { old_rule: was, house_rule: now, target, target_ties: ties }
  text = write(setup, chances.of_rule(was), chances.of_rule(now), "the link")
  text.split('\n').list().map(line => Text(line))
}

test "the text has the rules, the rule for a tie, five targets and the link" {
  expect lines_for("d20+5", "2d20kh1+5", 16, ties: :lose) == [
    "Old rule: 1d20 + 5",
    "House rule: 2d20kh1 + 5",
    "A tie with the target fails.",
    "Target 14: old 55%, house 80%",
    "Target 15: old 50%, house 75%",
    "Target 16: old 45%, house 70%",
    "Target 17: old 40%, house 64%",
    "Target 18: old 35%, house 58%",
    "the link",
  ]
}

test "a half rounds up" {
  expect lines_for("1d8", "2d4", 6)[3..8] == [
    "Target 4: old 63%, house 81%",
    "Target 5: old 50%, house 63%",
    "Target 6: old 38%, house 38%",
    "Target 7: old 25%, house 19%",
    "Target 8: old 13%, house 6%",
  ]
}

test "the form is the same for hits" {
  expect lines_for("6d10>=7", "6d10>=7dbl", 3)[..8] == [
    "Old rule: 6d10>=7",
    "House rule: 6d10>=7dbl",
    "A tie with the target succeeds.",
    "Target 1: old 95%, house 95%",
    "Target 2: old 77%, house 81%",
    "Target 3: old 46%, house 59%",
    "Target 4: old 18%, house 36%",
    "Target 5: old 4%, house 18%",
  ]
}

test "the targets go past what can be rolled, and a negative one has the page's minus sign" {
  expect lines_for("2d10>=6", "2d10>=6f1", 1)[3..8] == [
    "Target −1: old 100%, house 99%",
    "Target 0: old 100%, house 91%",
    "Target 1: old 75%, house 65%",
    "Target 2: old 25%, house 25%",
    "Target 3: old 0%, house 0%",
  ]
}

test "the targets go past the target's limit" {
  expect lines_for("1d6", "1d8", 999)[3..8]
    == [997, 998, 999, 1000, 1001].map(target => "Target {target}: old 0%, house 0%")
  expect lines_for("1d6", "1d8", -999)[3..8]
    == [1001, 1000, 999, 998, 997].map(target => "Target −{target}: old 100%, house 100%")
}

// Three d6s show 3 once in 216 rolls, and 18 as rarely.
test "a rare success or a rare miss is told apart from one that can't happen" {
  expect lines_for("3d6", "3d6 - 1", 18)[4..7] == [
    "Target 17: old 2%, house <1%",
    "Target 18: old <1%, house 0%",
    "Target 19: old 0%, house 0%",
  ]
  expect lines_for("3d6", "3d6 + 1", 3, ties: :lose)[4..7] == [
    "Target 2: old 100%, house 100%",
    "Target 3: old >99%, house 100%",
    "Target 4: old 98%, house >99%",
  ]
}
