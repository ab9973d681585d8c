// Typing a rule's notation, and what becomes of the rule when the text is refused.
import test_tabs { BrowserTab, css, open_tab, wait }
import ./helpers { Field, address, address_of, open_copied_link }

with test_tabs

test "typed notation sets the controls, and is tidied when the person leaves it" {
  tab = open_tab("/")
  tab.type("House rule notation", "2D7KH+4")
  expect tab.value("House rule notation") == "2D7KH+4"
  expect tab.value("House rule sides") == "d7" and tab.value("House rule keeps") == "the highest 1"
  expect tab.value("House rule bonus") == "4"
  tab.press("tab")
  expect tab.value("House rule notation") == "2d7kh1 + 4"
}

test "half-typed notation stays, and the card says which rule is still in use" {
  tab = open_tab("/")
  tab.type("House rule notation", "2d10 +")
  tab.press("tab")
  expect tab.value("House rule notation") == "2d10 +"
  expect tab.texts(css(".problem"))
    == ["That needs a number at the end. The odds are still for 4d6ro1kh3."]

  if each(true, false) {
    tab.press_in("House rule notation", "escape")
    expect tab.value("House rule notation") == "4d6ro1kh3"
  } else {
    tab.click("House rule bonus: one more")
    expect tab.value("House rule notation") == "4d6ro1kh3 + 1"
  }

  expect tab.count(css(".problem")) == 0
}

test "refused notation leaves the rule that she had, in the odds, the chat's text and its link" {
  tab = open_tab("/")
  tab.type("House rule notation", "7d100")
  tab.press("tab")
  expect tab.value("House rule notation") == "7d100"
  expect tab.texts(css(".problem"))[0].ends_with("The odds are still for 4d6ro1kh3.")
  expect tab.texts(css(".answer.house_rule strong")) == ["48.60%"]

  tab.click("Copy for chat")
  expect (tab.copied() else "").lines()[1] == "House rule: 4d6ro1kh3"
  expect open_copied_link(tab).value("House rule notation") == "4d6ro1kh3"
}

test "Escape and Enter take a refused rule back to the one that she entered with, or last confirmed" {
  tab = open_tab("/")
  chance = css(".answer.house_rule strong")
  tab.type("House rule notation", "4d6")
  expect tab.texts(chance) == ["55.63%"]
  for key in ["d", "l", "1"] { tab.press(key) }
  expect tab.value("House rule notation") == "4d6dl1" and tab.texts(chance) == ["55.63%"]
  tab.press("escape")
  expect tab.value("House rule notation") == "4d6ro1kh3" and tab.count(css(".problem")) == 0
  expect tab.texts(chance) == ["48.60%"]

  for text in ["2d8", "8d10>7"] {
    tab.type("House rule notation", text)
    tab.press("enter")
  }

  expect tab.texts(css(".problem"))[0].ends_with("The odds are still for 2d8.")
  expect tab.value("House rule notation") == "8d10>7" and tab.texts(chance) == ["9.38%"]
}

test "the odds follow refused text as it's mended and spoiled again, but the address doesn't" {
  tab = open_tab("/")
  (notice, chance) = (css(".problem"), css(".answer.house_rule strong"))
  tab.type("House rule notation", "7d100")
  tab.press("enter")
  tab.press("backspace")
  expect tab.count(notice) == 0 and tab.texts(chance) == ["99.98%"]

  tab.press("0")
  wait(1s)
  expect tab.texts(notice)[0].ends_with("The odds are still for 7d10.")
  expect tab.address() == address(house_rule: "4d6ro1kh3")

  tab.press("tab")
  expect tab.texts(notice)[0].ends_with("The odds are still for 4d6ro1kh3.")
  expect tab.texts(chance) == ["48.60%"]
}

test "an opponent that's refused is the earlier one again after a change of tabs" {
  tab = open_tab("/")
  tab.click("Against a roll")
  tab.type("Opponent notation", "7d100")
  tab.click("Against a target")
  tab.click("Against a roll")
  expect tab.value("Opponent notation") == "3d6" and tab.count(css(".problem")) == 0
  expect tab.texts(css(".answer strong")) == ["45.36%", "72.16%"]
}

// The card is a group of dice shorter once its rule has gone back.
test "a click or a tap that leaves refused notation does its job, on the rule that she had" {
  tab = open_tab("/")
  tab.resize(375, 800)
  is_tap = each(false, true)
  for button in ["House rule bonus: one more", "Copy for chat"] {
    tab.type("House rule notation", "1d6+7d100")
    if is_tap { tab.tap(button) } else { tab.click(button) }
  }

  expect (tab.copied() else "").lines().get(1) == "House rule: 4d6ro1kh3 + 1"
}

// A script's click leaves the focus in the field, so it finds the preview's controls still there.
test "removing a group that only the preview has changes no rule, by the pointer or by a script" {
  tab = open_tab("/")
  tab.type("House rule notation", "1d6+7d100")
  button = "Remove House rule group 2"
  if each(true, false) { tab.click(button) } else { tab.fire_event(button, "click") }
  expect tab.value("House rule notation") == "1d6+7d100" and not tab.is_visible(button)
  expect tab.texts(css(".problem"))[0].ends_with("The odds are still for 4d6ro1kh3.")
}

test "Tab goes from refused notation to the first control of the rule that comes back" {
  tab = open_tab("/")
  tab.type("House rule notation", "1d6+7d100")
  tab.press("tab")
  expect tab.is_focused("House rule dice")
}

// Each refused text passes through the notation of another rule on its way.
table Typed | text: Str  | is_refused: Bool {
  plain     | "2d8"      | false
  kept      | "3d4kh2"   | false
  counted   | "5d6>=4"   | false
  too_large | "7d100"    | true
  unknown   | "4d6dl1"   | true
  half_done | "1d6+1d4+" | true
}

type Stroke = write(Typed) | enter | escape
type Strokes = List<Stroke> where it.size <= 4

// With `other_question_unfocused`, the browser leaves the focus in the field as a tab is pressed.
type Exit = tab_key | other_field | other_question | other_question_unfocused | reload | back

data Visit { field: Field, strokes: Strokes, exit: Exit }
type Visits = List<Visit> where 1 <= it.size <= 2

fn leave(tab: BrowserTab, exit: Exit) {
  match exit {
    :tab_key => tab.press("tab")
    :other_field => tab.focus("Old rule bonus")
    :other_question => tab.press_in("Every result", "enter")
    :other_question_unfocused => tab.fire_event("Every result", "click")
    :reload => tab.reload()
    :back => {
      tab.back()
      tab.forward()
    }
  }
}

fn figures(tab: BrowserTab) -> List<Text> {
  tab.press_in("Against a roll", "enter")
  tab.texts(css(".verdict, .answer"))
}

test "however she leaves a field, refused notation changes no rule, odds or link" (visits: Visits) {
  set_time_limit(120s)
  var rules: List<Text> = ["3d6", "3d6", "3d6"]

  // This gives Back somewhere to go.
  tab = open_tab("/")
  tab.press_in("Copy the old rule", "enter")
  for visit in visits {
    (label, at) = (visit.field.label, Int(visit.field))
    tab.press_in("Against a roll", "enter")
    tab.press_in(label, "escape")
    var accepted: Text? = none
    for stroke in visit.strokes {
      match stroke {
        :write(typed) => {
          tab.type(label, typed.text)
          accepted = if typed.is_refused { none } else { Text(typed.text) }
        }
        :enter => {
          tab.press("enter")
          if accepted is some(text) { rules[at] = text }
        }
        :escape => tab.press("escape")
      }
    }

    if accepted is some(text) { rules[at] = text }
    wait(1s)
    leave(tab, visit.exit)
    wait(1s)
    expect tab.address() == address_of(rules)
    expect figures(tab) == figures(open_tab(address_of(rules), browser: "friend"))
    for notice in tab.texts(css(".{visit.field.name} .problem")) {
      expect notice.ends_with("The odds are still for {rules[at]}.")
    }
  }
}
