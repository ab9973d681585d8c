import test_tabs { css, open_tab }
import ../helpers { address }

with test_tabs

// Each house rule's highest result is `top`, which it rolls with a chance of `top_chance`.
test "wherever a target is suggested, one that can't be made says so, and shows the hardest that can" {
  (house_rule, top, top_chance) = each(("1d6", 6, "16.67%"), ("2d10-3", 17, "1.00%"))
  (ties, hardest) = each(("win", top), ("lose", top - 1))
  (target, wanted) = each((3, "100"), (11, "50"), (15, "9"), (16, "5"), (18, "0.4"), (19, "0"))
  tab = open_tab(
    address(old_rule: "3d6", house_rule: house_rule, target: target, tie: ties, wanted: wanted)
  )
  (question, answer, figure) = each(
    ("Against a target", ".same-difficulty", "b"),
    ("Find a target", ".answer.house_rule", "strong"),
  )
  tab.click(question)
  label = tab.texts(css("{answer} {figure}"))[0]
  suggested = label.cut_last(' ').1?.replace("−", "-").to_int() else panic("it ends in a number")
  expect tab.has_text(css(answer), "no roll can make it") == (suggested > hardest)
  if suggested > hardest {
    expect tab.texts(css(answer))[0].replace(" gives", "").contains(" {hardest} {top_chance}")
  }
}

test "a flat bonus is given everywhere, unless one rule counts hits and the other has none" {
  rules: List<(Text, Text)> = [
    ("d6+d4", "summed"), ("d6>=5-d4>=2", "counted"), ("d6>=5+d4", "mixed"),
  ]
  (old_rule, old_kind) = rules[each(0..3)]
  (house_rule, house_kind) = rules[each(0..3)]
  opponent = each("d6", "d6>=5")
  tab = open_tab(
    address(
      old_rule: old_rule,
      house_rule: "{house_rule}+1",
      target: 2,
      foe: opponent,
      foe_tie: "coin",
    )
  )
  kinds = [old_kind, house_kind].sorted()
  is_unlike = kinds == ["counted", "summed"]
  expect tab.count(css(".worth")) == if is_unlike { 0 } else { 1 }
  expect tab.has_text(css(".verdict"), "hit") == (is_unlike or kinds == ["counted", "counted"])
  for question in Question.all {
    tab.click(question.label)
    if is_unlike { expect not tab.screen().contains("nearest to") }
    if question is :target | :opposed {
      expect tab.has_text(css(".equivalent"), "is nearest to a flat") == not is_unlike
      expect tab.has_text(css(".equivalent"), "so no flat bonus compares them") == is_unlike
    }
  }
}
