// A card's controls. Typing is in typing.tests, and its notice in notices.tests.
import test_tabs { css, open_tab }
import ../helpers { open_copied_link }

with test_tabs

test "each control changes its own rule's notation" {
  tab = open_tab("/")
  tab.type("Old rule dice", "5")
  tab.type("Old rule sides", "d8")
  tab.type("Old rule rerolls", "1s")
  tab.type("Old rule rerolls how often", "every time")
  tab.type("Old rule rerolls", "1s and 2s")
  tab.type("Old rule top face", "earns up to 2 extra rolls")
  tab.type("Old rule keeps", "the lowest 4")
  tab.click("Old rule bonus: one less")
  expect tab.value("Old rule notation") == "5d8rr<=2!2kl4 - 1"
  expect tab.value("House rule notation") == "4d6ro1kh3"
}

test "a control that would make the rule too large is put back" {
  tab = open_tab("/")
  tab.type("Old rule dice", "7")
  tab.type("Old rule sides", "d100")
  expect tab.value("Old rule sides") == "d6"
  expect tab.has_text(css(".problem"), "could show 700, and this page stops at 600")
}

test "groups of dice can be added up to the limit, subtracted and removed" {
  tab = open_tab("/")
  tab.click("More dice for Old rule")
  tab.click("More dice for Old rule")
  expect tab.is_disabled("More dice for Old rule")
  tab.type("Old rule group 3 sign", "−")
  tab.click("Remove Old rule group 2")
  expect tab.value("Old rule notation") == "3d6 - 1d4"
}

test "a lone group's sign and an unusual die are offered only while the rule has them" {
  tab = open_tab("/")
  dice = css("[aria-label='House rule sides'] option")
  tab.type("House rule notation", "1d20-2d7")
  tab.press("tab")
  tab.click("Remove House rule group 1")
  expect tab.value("House rule notation") == "-2d7" and tab.value("House rule sign") == "−"
  expect tab.texts(dice)[3..6] == ["d6", "d7", "d8"]

  tab.type("House rule sign", "+")
  tab.type("House rule sides", "d8")
  expect tab.value("House rule notation") == "2d8" and not tab.is_visible("House rule sign")
  expect tab.texts(css(".answer.house_rule strong")) == ["9.38%"]
  expect tab.texts(dice)[3..6] == ["d6", "d8", "d10"]
}

test "a typed bonus stops at its limit, and a blank one changes nothing" {
  tab = open_tab("/")
  tab.type("Old rule bonus", "-500")
  tab.press("enter")
  expect tab.value("Old rule bonus") == "-99" and tab.is_disabled("Old rule bonus: one less")
  tab.type("Old rule bonus", "")
  tab.press("tab")
  expect tab.value("Old rule bonus") == "-99" and tab.value("Old rule notation") == "3d6 - 99"
}

test "the controls make a group count hits, and add it up again" {
  tab = open_tab("/")
  tab.click("Against a roll")
  name = each("Old rule", "Opponent")
  expect not tab.is_visible("{name} cancels") and not tab.is_visible("{name} doubles")
  tab.type("{name} counts", "hits on 5 or more")
  tab.type("{name} cancels", "a hit on 1s and 2s")
  tab.type("{name} doubles", "the hit on 6s")
  expect tab.value("{name} notation") == "3d6>=5f<=2dbl"
  tab.type("{name} counts", "hits on 2 or more")
  expect tab.value("{name} notation") == "3d6>=2f1dbl"
  tab.type("{name} counts", "the sum of the faces")
  expect tab.value("{name} notation") == "3d6"
}

test "a smaller die brings down the least hit and the faces that cancel, in the link too" {
  tab = open_tab("/")
  tab.type("House rule notation", "8d10>=8f<=6")
  tab.type("House rule sides", "d6")
  expect tab.value("House rule notation") == "8d6>=6f<=5"
  tab.click("Copy link")
  friend = open_copied_link(tab)
  expect friend.value("House rule notation") == "8d6>=6f<=5"
  expect friend.value("House rule counts") == "hits on 6"
  expect friend.value("House rule cancels") == "a hit on 1s to 5s"
}

test "a group that would be too large if it were added up goes on counting hits" {
  tab = open_tab("/")
  tab.type("Old rule notation", "20d10!5>=8")
  tab.type("Old rule counts", "the sum of the faces")
  expect tab.value("Old rule counts") == "hits on 8 or more"
  expect tab.has_text(css(".problem"), "could show 1200, and this page stops at 600")
}
