import test_tabs { BrowserTab, css, open_tab }
import ../helpers { address }

with test_tabs

fn advantage_against(target: Str) -> BrowserTab {
  tab = open_tab("/")
  tab.type("Old rule notation", "1d20")
  tab.type("House rule notation", "2d20kh1")
  tab.type("Target", target)
  tab.press("enter")
  tab
}

test "advantage turns an even chance into three in four" {
  tab = advantage_against("11")
  expect tab.texts(css(".answer strong")) == ["50.00%", "75.00%"]
  expect tab.texts(css(".answer b")) == ["1/2", "3/4"]
  expect tab.texts(css(".finding")) == [
    "Here the house rule is nearest to a flat +5, which would give the old rule 75.00%.",
    "To stay closest to the old difficulty, give the house rule a target of 15, for 51.00%.",
  ]
  expect tab.count(css(".succeeds")) == 10
  expect (tab.attribute(css(".house_rule .win"), "style") else "").contains("750")
}

test "every figure follows the rule for ties" {
  tab = advantage_against("11")
  tab.type("A tie with the target", "fails")
  expect tab.texts(css(".answer b")) == ["9/20", "279/400"]
  expect tab.texts(css(".finding")) == [
    "Here the house rule is nearest to a flat +5, which would give the old rule 70.00%.",
    "To stay closest to the old difficulty, give the house rule a target of 15, for 43.75%.",
  ]
  expect tab.count(css(".succeeds")) == 9
}

test "a long shot is told apart from a target that's out of reach" {
  tab = advantage_against("120")
  tab.type("House rule notation", "1d20!5")
  expect tab.texts(css(".answer strong")) == ["0%", "<0.01%"]
  expect tab.texts(css(".answer b")) == ["0", "1/64000000"]
  expect tab.count(css(".old_rule .win")) == 0 and tab.count(css(".house_rule .win")) == 1
}

test "a long shot's part of the meter can be seen on a phone" {
  tab = advantage_against("120")
  tab.type("House rule notation", "1d20!5")
  tab.resize(320, 568)
  part = tab.bounding_box(css(".house_rule .win"))
  expect part.width >= 3.0 and part.height >= 3.0
}

test "a click on the chart sets the target" {
  tab = open_tab("/")
  tab.click(css("[data-total='15']"))
  expect tab.value("Target") == "15" and tab.count(css("[data-total='15'] .flag")) == 1
  expect tab.texts(css(".answer b")) == ["5/54", "1715/5184"]
}

test "the arrow keys move the target along the chart, and stop at its end" {
  tab = open_tab("/")
  for _ in 0..6 { tab.press_in(css(".plot"), "right") }
  expect tab.value("Target") == "18"
  tab.press("left")
  expect tab.texts(css(".readout span")) == ["Exactly 17", "Old rule 1.39%", "House rule 6.25%"]
}

test "either arrow key brings a target that's off the chart to the nearer end" {
  (target, end, chances): (Int, Text, List<Text>) =
    each((40, "18", ["0.46%", "2.51%"]), (-5, "3", ["100%", "100%"]))
  tab = open_tab("/")
  tab.type("Target", "{target}")
  tab.press("enter")
  tab.press_in(css(".plot"), each("left", "right"))
  expect tab.value("Target") == end and tab.texts(css(".answer strong")) == chances
}

test "a typed target stops at its limit" {
  tab = open_tab("/")
  tab.type("Target", "5000")
  tab.press("enter")
  expect tab.value("Target") == "999" and tab.is_disabled("Target: one more")
  expect tab.texts(css(".answer strong")) == ["0%", "0%"]
}

test "a target that would keep the old difficulty says so if no roll can make it" {
  tab = open_tab("/")
  tab.click(css("[data-total='18']"))
  expect tab.texts(css(".same-difficulty")) == [
    "To stay closest to the old difficulty, give the house rule a target of 19, for 0%. But no roll can make it, and 18 gives 2.51%.",
  ]
}

test "hits beside a total get no flat bonus, but do get the target that keeps the old difficulty" {
  tab = open_tab(address(old_rule: "1d20", house_rule: "6d6>=5", target: 15))
  expect tab.texts(css(".answer strong")) == ["30.00%", "0%"]
  expect tab.texts(css(".finding")) == [
    "One rule counts hits and the other adds up its dice, so no flat bonus compares them.",
    "To stay closest to the old difficulty, give the house rule a target of 3, for 31.96%.",
  ]
}
