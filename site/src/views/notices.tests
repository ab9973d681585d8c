// The notice that a card shows for a refusal, and closing it.
import test_tabs { BoundingBox, BrowserTab, css, open_tab, wait }
import ../helpers { Field, address_of }

with test_tabs

test "a click closes a notice, and brings back the title and the button that it hid" {
  tab = open_tab("/")
  tab.type("House rule notation", "7d6")
  tab.type("House rule sides", "d100")
  expect not tab.is_visible("Copy the old rule")
  tab.click(css(".problem"))
  expect tab.count(css(".problem")) == 0 and tab.value("House rule notation") == "7d6"
  expect tab.texts(css(".answer.house_rule strong")) == ["99.39%"]
  expect tab.texts(css(".card.house_rule h2")) == ["House rule"]
  tab.click("Copy the old rule")
  expect tab.value("House rule notation") == "3d6"
}

test "each card has its own notice, and closing one leaves the other" {
  tab = open_tab("/")
  (old_notice, house_notice) = (css(".old_rule .problem"), css(".house_rule .problem"))
  tab.type("Old rule notation", "2d6+")
  tab.type("House rule notation", "7d100")
  tab.press("tab")
  expect tab.texts(old_notice)[0].ends_with("The odds are still for 3d6.")
  expect tab.texts(house_notice)[0].ends_with("The odds are still for 4d6ro1kh3.")
  expect tab.texts(css(".answer strong")) == ["16.20%", "48.60%"]

  tab.click("Close the notice for Old rule")
  expect tab.count(old_notice) == 0 and tab.value("Old rule notation") == "3d6"
  expect tab.texts(house_notice)[0].ends_with("The odds are still for 4d6ro1kh3.")
  expect tab.value("House rule notation") == "7d100"
}

test "a problem moves no control, so a click that follows it can't miss" {
  tab = open_tab("/")
  before = tab.bounding_box("More dice for House rule")
  tab.type("Old rule notation", "9000000000000000")
  expect tab.is_visible(css(".problem")) and tab.bounding_box("More dice for House rule") == before
}

type Cause = still_typing | typed_and_left | control

fn bring_notice(tab: BrowserTab, field: Field, cause: Cause) {
  match cause {
    :still_typing | :typed_and_left => tab.type(field.label, "7d6+1x")
    :control => tab.type(field.label.replace("notation", "sides"), "d100")
  }

  if cause is :typed_and_left { tab.press("tab") }
}

fn places(tab: BrowserTab, field: Field) -> List<BoundingBox> {
  tab.bounding_boxes(css(".card.{field.name} :is(input, select, .fields button)"))
}

test "a click or a tap on any card's notice does what Escape does, and moves no control" {
  set_time_limit(120s)
  (field, cause) = (Field.all[each(0..3)], Cause.all[each(0..3)])
  notice = css(".{field.name} .problem")
  link = address_of(["7d6", "7d6", "7d6"])
  tab = open_tab(link)
  tab.resize(1280, 1400)
  var outcomes = List<List<Text>>()
  for way in ["escape", "click", "tap"] {
    tab.click("Against a roll")
    before = places(tab, field)
    bring_notice(tab, field, cause)
    expect tab.count(notice) == 1 and places(tab, field) == before
    match way {
      "escape" => tab.press_in(field.label, "escape")
      "click" => tab.click(notice)
      else => tab.tap(notice)
    }

    wait(1s)
    expect tab.count(notice) == 0 and places(tab, field) == before
    outcomes.push([tab.address(), tab.value(field.label)] + tab.texts(css(".card header, .answer")))
  }

  expect outcomes[0][..2] == [link, "7d6"] and outcomes.all(outcome => outcome == outcomes[0])
}
