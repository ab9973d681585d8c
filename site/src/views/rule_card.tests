import test_tabs { BoundingBox, BrowserTab, css, open_tab, wait }
import ../helpers { address, open_copied_link }

with test_tabs

test "each control changes its own rule's notation" {
  tab = open_tab("/")
  tab.type("Old rule dice", "5")
  tab.type("Old rule sides", "d8")
  tab.type("Old rule rerolls", "1s")
  tab.type("Old rule rerolls how often", "every time")
  tab.type("Old rule rerolls", "1s and 2s")
  tab.type("Old rule top face", "earns up to 2 extra rolls")
  tab.type("Old rule keeps", "the lowest 4")
  tab.click("Old rule bonus: one less")
  expect tab.value("Old rule notation") == "5d8rr<=2!2kl4 - 1"
  expect tab.value("House rule notation") == "4d6ro1kh3"
}

test "typed notation sets the controls, and is tidied when the person leaves it" {
  tab = open_tab("/")
  tab.type("House rule notation", "2D7KH+4")
  expect tab.value("House rule notation") == "2D7KH+4"
  expect tab.value("House rule sides") == "d7" and tab.value("House rule keeps") == "the highest 1"
  expect tab.value("House rule bonus") == "4"
  tab.press("tab")
  expect tab.value("House rule notation") == "2d7kh1 + 4"
}

test "half-typed notation stays, and the card says which rule is still in use" {
  tab = open_tab("/")
  tab.type("House rule notation", "2d10 +")
  tab.press("tab")
  expect tab.value("House rule notation") == "2d10 +"
  expect tab.texts(css(".problem"))
    == ["That needs a number at the end. The odds are still for 4d6ro1kh3."]

  if each(true, false) {
    tab.press_in("House rule notation", "escape")
    expect tab.value("House rule notation") == "4d6ro1kh3"
  } else {
    tab.click("House rule bonus: one more")
    expect tab.value("House rule notation") == "4d6ro1kh3 + 1"
  }

  expect tab.count(css(".problem")) == 0
}

test "refused notation leaves the rule that she had, in the odds, the chat's text and its link" {
  tab = open_tab("/")
  tab.type("House rule notation", "7d100")
  tab.press("tab")
  expect tab.value("House rule notation") == "7d100"
  expect tab.texts(css(".problem"))[0].ends_with("The odds are still for 4d6ro1kh3.")
  expect tab.texts(css(".answer.house_rule strong")) == ["48.60%"]

  tab.click("Copy for chat")
  expect (tab.copied() else "").lines()[1] == "House rule: 4d6ro1kh3"
  expect open_copied_link(tab).value("House rule notation") == "4d6ro1kh3"
}

test "Escape and Enter take a refused rule back to the one that she entered with, or last confirmed" {
  tab = open_tab("/")
  chance = css(".answer.house_rule strong")
  tab.type("House rule notation", "4d6")
  expect tab.texts(chance) == ["55.63%"]
  for key in ["d", "l", "1"] { tab.press(key) }
  expect tab.value("House rule notation") == "4d6dl1" and tab.texts(chance) == ["55.63%"]
  tab.press("escape")
  expect tab.value("House rule notation") == "4d6ro1kh3" and tab.count(css(".problem")) == 0
  expect tab.texts(chance) == ["48.60%"]

  for text in ["2d8", "8d10>7"] {
    tab.type("House rule notation", text)
    tab.press("enter")
  }

  expect tab.texts(css(".problem"))[0].ends_with("The odds are still for 2d8.")
  expect tab.value("House rule notation") == "8d10>7" and tab.texts(chance) == ["9.38%"]
}

test "an opponent that's refused is the earlier one again after a change of tabs" {
  tab = open_tab("/")
  tab.click("Against a roll")
  tab.type("Opponent notation", "7d100")
  tab.click("Against a target")
  tab.click("Against a roll")
  expect tab.value("Opponent notation") == "3d6" and tab.count(css(".problem")) == 0
  expect tab.texts(css(".answer strong")) == ["45.36%", "72.16%"]
}

// The card is a group of dice shorter once its rule has gone back.
test "a click or a tap that leaves refused notation does its job, on the rule that she had" {
  tab = open_tab("/")
  tab.resize(375, 800)
  is_tap = each(false, true)
  for button in ["House rule bonus: one more", "Copy for chat"] {
    tab.type("House rule notation", "1d6+7d100")
    if is_tap { tab.tap(button) } else { tab.click(button) }
  }

  expect (tab.copied() else "").lines().get(1) == "House rule: 4d6ro1kh3 + 1"
}

test "Tab goes from refused notation to the first control of the rule that comes back" {
  tab = open_tab("/")
  tab.type("House rule notation", "1d6+7d100")
  tab.press("tab")
  expect tab.is_focused("House rule dice")
}

test "a control that would make the rule too large is put back" {
  tab = open_tab("/")
  tab.type("Old rule dice", "7")
  tab.type("Old rule sides", "d100")
  expect tab.value("Old rule sides") == "d6"
  expect tab.has_text(css(".problem"), "could show 700, and this page stops at 600")
}

test "a click closes a notice, and brings back the title and the button that it hid" {
  tab = open_tab("/")
  tab.type("House rule notation", "7d6")
  tab.type("House rule sides", "d100")
  expect not tab.is_visible("Copy the old rule")
  tab.click(css(".problem"))
  expect tab.count(css(".problem")) == 0 and tab.value("House rule notation") == "7d6"
  expect tab.texts(css(".answer.house_rule strong")) == ["99.39%"]
  expect tab.texts(css(".card.house_rule h2")) == ["House rule"]
  tab.click("Copy the old rule")
  expect tab.value("House rule notation") == "3d6"
}

test "groups of dice can be added up to the limit, subtracted and removed" {
  tab = open_tab("/")
  tab.click("More dice for Old rule")
  tab.click("More dice for Old rule")
  expect tab.is_disabled("More dice for Old rule")
  tab.type("Old rule group 3 sign", "−")
  tab.click("Remove Old rule group 2")
  expect tab.value("Old rule notation") == "3d6 - 1d4"
}

test "a typed bonus stops at its limit, and a blank one changes nothing" {
  tab = open_tab("/")
  tab.type("Old rule bonus", "-500")
  tab.press("enter")
  expect tab.value("Old rule bonus") == "-99" and tab.is_disabled("Old rule bonus: one less")
  tab.type("Old rule bonus", "")
  tab.press("tab")
  expect tab.value("Old rule bonus") == "-99" and tab.value("Old rule notation") == "3d6 - 99"
}

test "a problem moves no control, so a click that follows it can't miss" {
  tab = open_tab("/")
  before = tab.bounding_box("More dice for House rule")
  tab.type("Old rule notation", "9000000000000000")
  expect tab.is_visible(css(".problem")) and tab.bounding_box("More dice for House rule") == before
}

test "the controls make a group count hits, and add it up again" {
  tab = open_tab("/")
  tab.click("Against a roll")
  name = each("Old rule", "Opponent")
  expect not tab.is_visible("{name} cancels") and not tab.is_visible("{name} doubles")
  tab.type("{name} counts", "hits on 5 or more")
  tab.type("{name} cancels", "a hit on 1s and 2s")
  tab.type("{name} doubles", "the hit on 6s")
  expect tab.value("{name} notation") == "3d6>=5f<=2dbl"
  tab.type("{name} counts", "hits on 2 or more")
  expect tab.value("{name} notation") == "3d6>=2f1dbl"
  tab.type("{name} counts", "the sum of the faces")
  expect tab.value("{name} notation") == "3d6"
}

test "a smaller die brings down the least hit and the faces that cancel, in the link too" {
  tab = open_tab("/")
  tab.type("House rule notation", "8d10>=8f<=6")
  tab.type("House rule sides", "d6")
  expect tab.value("House rule notation") == "8d6>=6f<=5"
  tab.click("Copy link")
  friend = open_copied_link(tab)
  expect friend.value("House rule notation") == "8d6>=6f<=5"
  expect friend.value("House rule counts") == "hits on 6"
  expect friend.value("House rule cancels") == "a hit on 1s to 5s"
}

test "a group that would be too large if it were added up goes on counting hits" {
  tab = open_tab("/")
  tab.type("Old rule notation", "20d10!5>=8")
  tab.type("Old rule counts", "the sum of the faces")
  expect tab.value("Old rule counts") == "hits on 8 or more"
  expect tab.has_text(css(".problem"), "could show 1200, and this page stops at 600")
}

table Field  | label: Str {
  old_rule   | "Old rule notation"
  house_rule | "House rule notation"
  opponent   | "Opponent notation"
}

// Each refused text passes through the notation of another rule on its way.
table Typed | text: Str  | is_refused: Bool {
  plain     | "2d8"      | false
  kept      | "3d4kh2"   | false
  counted   | "5d6>=4"   | false
  too_large | "7d100"    | true
  unknown   | "4d6dl1"   | true
  half_done | "1d6+1d4+" | true
}

type Stroke = write(Typed) | enter | escape
type Strokes = List<Stroke> where it.size <= 4

// With `other_question_unfocused`, the browser leaves the focus in the field as a tab is pressed.
type Exit = tab_key | other_field | other_question | other_question_unfocused | reload | back

data Visit { field: Field, strokes: Strokes, exit: Exit }
type Visits = List<Visit> where 1 <= it.size <= 2

fn address_of(rules: [Text]) -> Text {
  address(old_rule: rules[0], house_rule: rules[1], foe: rules[2]).replace(">=", "%3E%3D")
}

fn leave(tab: BrowserTab, exit: Exit) {
  match exit {
    :tab_key => tab.press("tab")
    :other_field => tab.focus("Old rule bonus")
    :other_question => tab.press_in("Every result", "enter")
    :other_question_unfocused => tab.fire_event("Every result", "click")
    :reload => tab.reload()
    :back => {
      tab.back()
      tab.forward()
    }
  }
}

fn figures(tab: BrowserTab) -> List<Text> {
  tab.press_in("Against a roll", "enter")
  tab.texts(css(".verdict, .answer"))
}

test "however she leaves a field, refused notation changes no rule, odds or link" (visits: Visits) {
  set_time_limit(120s)
  var rules: List<Text> = ["3d6", "3d6", "3d6"]

  // This gives Back somewhere to go.
  tab = open_tab("/")
  tab.press_in("Copy the old rule", "enter")
  for visit in visits {
    (label, at) = (visit.field.label, Int(visit.field))
    tab.press_in("Against a roll", "enter")
    tab.press_in(label, "escape")
    var accepted: Text? = none
    for stroke in visit.strokes {
      match stroke {
        :write(typed) => {
          tab.type(label, typed.text)
          accepted = if typed.is_refused { none } else { Text(typed.text) }
        }
        :enter => {
          tab.press("enter")
          if accepted is some(text) { rules[at] = text }
        }
        :escape => tab.press("escape")
      }
    }

    if accepted is some(text) { rules[at] = text }
    wait(1s)
    leave(tab, visit.exit)
    wait(1s)
    expect tab.address() == address_of(rules)
    expect figures(tab) == figures(open_tab(address_of(rules), browser: "friend"))
    for notice in tab.texts(css(".{visit.field.name} .problem")) {
      expect notice.ends_with("The odds are still for {rules[at]}.")
    }
  }
}

type Cause = still_typing | typed_and_left | control

fn bring_notice(tab: BrowserTab, field: Field, cause: Cause) {
  match cause {
    :still_typing | :typed_and_left => tab.type(field.label, "7d6+1x")
    :control => tab.type(field.label.replace("notation", "sides"), "d100")
  }

  if cause is :typed_and_left { tab.press("tab") }
}

fn places(tab: BrowserTab, field: Field) -> List<BoundingBox> {
  tab.bounding_boxes(css(".card.{field.name} :is(input, select, .fields button)"))
}

test "a click or a tap on any card's notice does what Escape does, and moves no control" {
  set_time_limit(120s)
  (field, cause) = (Field.all[each(0..3)], Cause.all[each(0..3)])
  notice = css(".{field.name} .problem")
  link = address_of(["7d6", "7d6", "7d6"])
  tab = open_tab(link)
  tab.resize(1280, 1400)
  var outcomes = List<List<Text>>()
  for way in ["escape", "click", "tap"] {
    tab.click("Against a roll")
    before = places(tab, field)
    bring_notice(tab, field, cause)
    expect tab.count(notice) == 1 and places(tab, field) == before
    match way {
      "escape" => tab.press_in(field.label, "escape")
      "click" => tab.click(notice)
      else => tab.tap(notice)
    }

    wait(1s)
    expect tab.count(notice) == 0 and places(tab, field) == before
    outcomes.push([tab.address(), tab.value(field.label)] + tab.texts(css(".card header, .answer")))
  }

  expect outcomes[0][..2] == [link, "7d6"] and outcomes.all(outcome => outcome == outcomes[0])
}
