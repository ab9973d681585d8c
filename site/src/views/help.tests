import test_tabs { css, open_tab, role, wait }
import ../rules/notation

with test_tabs

test "an example replaces both rules and the target, and Undo brings back the host's own" {
  tab = open_tab("/")
  tab.type("House rule notation", "5d4")
  tab.click("Examples")
  tab.click("Flanking gives advantage")
  expect tab.value("House rule notation") == "2d20kh1 + 5"
  expect tab.texts(css(".answer b")) == ["1/2", "3/4"]
  tab.click("Undo")
  expect tab.value("House rule notation") == "5d4" and tab.value(role(:field, "Target")) == "14"
}

test "an example keeps the host's rules for ties, and the chance that she wants" {
  tab = open_tab("/?old=1d4&house=1d6&target=3&tie=lose&wanted=20&foe=1d8&foe_tie=coin")
  tab.click("Examples")
  tab.click("A bell curve for the d20")
  expect tab.address()
    == "/?old=1d20&house=3d6&target=15&tie=lose&wanted=20.00&foe=1d20&foe_tie=coin"
}

test "once Undo has gone, Back still returns from an example to the host's own rule" {
  tab = open_tab("/")
  tab.type("House rule notation", "5d4")
  tab.click("Examples")
  tab.click("Sixes explode")
  wait(1m)
  expect not tab.is_visible("Undo")
  tab.back()
  expect tab.value("House rule notation") == "5d4"
}

test "an example clears notation that was left half typed" {
  tab = open_tab("/")
  tab.type("Old rule notation", "2d6 +")
  tab.click("Examples")
  tab.click("Sixes explode")
  expect tab.value("Old rule notation") == "2d6" and tab.count(css(".problem")) == 0
}

test "all the notation in the guide can be read" {
  tab = open_tab("/")
  tab.click("Notation")
  expect tab.texts(css("dt")).map(text => notation.read(text)).size == 7
}
