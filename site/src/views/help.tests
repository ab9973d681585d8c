import test_tabs { css, open_tab, role, wait }
import ../helpers { address }
import ../rules/notation

with test_tabs

test "an example replaces both rules and the target, and Undo brings back the host's own" {
  tab = open_tab("/")
  tab.type("House rule notation", "5d4")
  tab.click("Examples")
  tab.click("Flanking gives advantage")
  expect tab.value("House rule notation") == "2d20kh1 + 5"
  expect tab.texts(css(".answer b")) == ["1/2", "3/4"]
  tab.click("Undo")
  expect tab.value("House rule notation") == "5d4" and tab.value(role(:field, "Target")) == "14"
}

test "an example keeps the host's rules for ties, and the chance that she wants" {
  tab = open_tab(address(tie: "lose", wanted: "20", foe_tie: "coin"))
  tab.click("Examples")
  tab.click("A bell curve for the d20")
  expect tab.address() == address(
    old_rule: "1d20",
    house_rule: "3d6",
    target: 15,
    tie: "lose",
    wanted: "20.00",
    foe: "1d20",
    foe_tie: "coin",
  )
}

test "once Undo has gone, Back still returns from an example to the host's own rule" {
  tab = open_tab("/")
  tab.type("House rule notation", "5d4")
  tab.click("Examples")
  tab.click("Sixes explode")
  wait(1m)
  expect not tab.is_visible("Undo")
  tab.back()
  expect tab.value("House rule notation") == "5d4"
}

test "an example clears notation that was left half typed" {
  tab = open_tab("/")
  tab.type("Old rule notation", "2d6 +")
  tab.click("Examples")
  tab.click("Sixes explode")
  expect tab.value("Old rule notation") == "2d6" and tab.count(css(".problem")) == 0
}

test "all the notation in the guide can be read" {
  tab = open_tab("/")
  tab.click("Notation")
  expect tab.texts(css("dt")).map(text => notation.read(text)).size == 11
}

test "counting tens double is worth a hit on average, but no bonus at a target of 3" {
  tab = open_tab("/")
  tab.click("Examples")
  tab.click("Tens count double")
  expect tab.value("Old rule notation") == "6d10>=7"
    and tab.value("House rule notation") == "6d10>=7dbl"
  expect tab.value(role(:field, "Target")) == "3"
  expect tab.texts(css(".verdict p"))
    == ["+1", "It raises the average by 0.60, from 2.40 to 3.00 hits."]
  expect tab.texts(css(".answer b")) == ["1424/3125", "7397/12500"]
  expect tab.texts(css(".answer strong")) == ["45.57%", "59.18%"]
  expect tab.texts(css(".finding")) == [
    "Here the house rule is nearest to a flat +0, which would give the old rule 45.57%.",
    "To stay closest to the old difficulty, give the house rule a target of 4, for 35.85%.",
  ]

  tab.click("Find a target")
  expect tab.texts(css(".answer strong")) == ["Target 2", "Target 3"]
  tab.click("Every result")
  expect tab.texts(css("tbody td")).chunks(5).last()?.join(" | ")
    == "12 | impossible | <0.01% 1/1000000 | impossible | <0.01% 1/1000000"
}

test "Undo and Back both return from an example to a rule that counts hits" {
  tab = open_tab("/")
  tab.type("House rule notation", "8d10ro1!2kh5>=7f<=2dbl")
  tab.click("Examples")
  tab.click("Tens count double")
  if each(true, false) { tab.click("Undo") } else { tab.back() }
  expect tab.value("House rule notation") == "8d10ro1!2kh5>=7f<=2dbl"
  expect tab.value("Old rule notation") == "3d6" and tab.count(css(".worth")) == 0
}
