import test_tabs { BrowserTab, css, open_tab }

with test_tabs

fn wanting(percent: Str) -> BrowserTab {
  tab = open_tab("/")
  tab.click("Find a target")
  tab.type("Wanted chance", percent)
  tab.press("tab")
  tab
}

test "each rule gets its closest target, shown between its neighbors" {
  tab = wanting("30")
  expect tab.texts(css(".answer strong")) == ["Target 13", "Target 15"]
  expect tab.texts(css(".answer.old_rule li")) == ["12 37.50%", "13 25.93%", "14 16.20%"]
  expect tab.texts(css(".answer.house_rule li")) == ["14 48.60%", "15 33.08%", "16 19.26%"]
  expect tab.texts(css(".answer p b")) == ["7/27", "1715/5184"]
  tab.type("A tie with the target", "fails")
  expect tab.texts(css(".answer strong")) == ["Target 12", "Target 14"]
}

test "halfway between 62.5% and 50%, a hundredth of a percent decides" {
  (percent, target) = each(("56.25", "Target 10"), ("56.24", "Target 11"))
  expect wanting(percent).texts(css(".old_rule strong")) == [target]
}

test "the named difficulties and the slider both set the wanted chance" {
  tab = wanting("30")
  tab.click("Heroic")
  expect tab.texts(css(".answer strong")) == ["Target 16", "Target 18"]
  tab.type("Wanted chance, in whole percents", "90")
  expect tab.value("Wanted chance") == "90.00"
  expect tab.texts(css(".answer strong")) == ["Target 7", "Target 10"]
}

test "a target that can't be made, or can't be missed, says so" {
  tab = wanting("1")
  expect tab.texts(css(".answer strong")) == ["Target 18", "Target 19"]
  expect tab.texts(css(".answer.house_rule p")) == ["That's the closest, but no roll can make it."]
  tab.type("Wanted chance, in whole percents", "100")
  expect tab.texts(css(".answer.house_rule p")) == ["That's the closest, and no roll can miss it."]
}

test "a suggested target, or its neighbor, can be zero or below" {
  tab = open_tab("/")
  tab.type("Old rule notation", "1d4 - 10")
  tab.type("House rule notation", "1d6>=5f1")
  tab.click("Find a target")
  tab.click("Even")
  expect tab.texts(css(".answer strong")) == ["Target −7", "Target 1"]
  expect tab.texts(css(".answer.old_rule li")) == ["−8 75.00%", "−7 50.00%", "−6 25.00%"]
  expect tab.texts(css(".answer.house_rule li")) == ["0 83.33%", "1 33.33%", "2 0%"]
  expect tab.texts(css(".answer p b")) == ["1/2", "1/3"]
  tab.type("A tie with the target", "fails")
  expect tab.texts(css(".answer strong")) == ["Target −8", "Target 0"]
  expect tab.texts(css(".answer p b")) == ["1/2", "1/3"]
}

fn suggestions(tab: BrowserTab) -> List<Text> { tab.texts(css(".answer li[aria-current=true]")) }

fn refusal(percent: Str) -> Text {
  "A chance is from 0 to 100, with at most two decimals. The targets are still for {percent}%."
}

test "a wanted chance can have a percent sign, and a comma for its point" {
  (typed, old_rule, house_rule) = each(
    ("30%", "13 25.93%", "15 33.08%"),
    ("30 %", "13 25.93%", "15 33.08%"),
    ("33,3", "12 37.50%", "15 33.08%"),
    ("12,5%", "15 9.26%", "17 8.76%"),
  )
  expect suggestions(wanting(typed)) == [old_rule, house_rule]
}

test "a refused chance says why, and which chance the targets are for, until another is picked" {
  typed = each("33.333", "150", "101", "-1", "30%%", "often", "")
  tab = wanting(typed)
  expect tab.texts(css(".wanted .refusal")) == [refusal("65")]
  expect tab.value("Wanted chance") == typed and not tab.screen().contains("isn't valid")
  expect tab.texts(css(".answer strong")) == ["Target 10", "Target 13"]
  tab.click("Fair")
  expect not tab.screen().contains("still for") and tab.value("Wanted chance") == "65.00"
}

test "a refused chance is forgotten after a visit to another question" {
  tab = wanting("150")
  expect tab.texts(css(".refusal")) == [refusal("65")]
  tab.click("Every result")
  tab.click("Find a target")
  expect tab.value("Wanted chance") == "65.00" and not tab.screen().contains("still for")
  expect tab.texts(css(".answer strong")) == ["Target 10", "Target 13"]
}

test "the refusal moves no button, so the click that brings it can't miss" {
  tab = wanting("33.33")
  tab.resize(each(320, 375, 768, 1366), 2000)
  before = tab.bounding_box("Hard")
  tab.type("Wanted chance", "150")
  tab.press("enter")
  expect tab.texts(css(".refusal")) == [refusal("33.33")] and tab.bounding_box("Hard") == before
}

test "Back replaces a chance that was typed" {
  tab = wanting("30%")
  tab.click("Copy the old rule")
  tab.type("Wanted chance", "40%")
  tab.press("enter")
  expect tab.value("Wanted chance") == "40%"
  tab.back()
  expect tab.value("Wanted chance") == "30.00"
}

type Flaw = third_decimal | over_100 | negative | two_signs | two_points | words | blank

type Pick = field | slider | button

data Entry { chance: Percent, has_comma: Bool, is_short: Bool, sign: u8 }

fn shortest(chance: Percent) -> Text {
  (whole, part) = (chance.units / 100, chance.units % 100)
  if part == 0 { return "{whole}" }
  if part % 10 == 0 { "{whole}.{part / 10}" } else { "{chance}" }
}

fn Entry.text(self, flaw: Flaw?) -> Text {
  number = match flaw {
    none => if @is_short { shortest(@chance) } else { "{@chance}" }
    some(:third_decimal) => "{@chance}{@sign % 10}"
    some(:over_100) => "{@chance + 100.01}"
    some(:negative) => "-{@chance + 0.01}"
    some(:two_signs) => "{@chance}%%"
    some(:two_points) => "{@chance}.0"
    some(:words) => "{@chance} or so"
    some(:blank) => " "
  }

  signs: List<Text> = ["", "%", " %"]
  number.replace(".", if @has_comma { "," } else { "." }) + signs[@sign % 3]
}

fn is_wanted(tab: BrowserTab, chance: Percent) -> Bool {
  tab.press_in("Copy link", "enter")
  (tab.copied() else "").contains("&wanted={chance}&")
}

test "a chance is taken in any fair spelling, and all else is explained until one is" (
  first: Entry,
  second: Entry,
  flaw: Flaw?,
  pick: Pick,
) {
  set_time_limit(120s)
  tab = wanting(first.text(none))
  expect is_wanted(tab, first.chance)

  tab.type("Wanted chance", second.text(flaw))
  tab.press("enter")
  is_fair = flaw is none
  expect is_wanted(tab, if is_fair { second.chance } else { first.chance })
  expect tab.screen().contains(refusal(shortest(first.chance))) == not is_fair

  // The slider says nothing unless it moves.
  percent = if tab.value("Wanted chance, in whole percents") == "25" { 50 } else { 25 }
  match pick {
    :field => tab.type("Wanted chance", "{percent}")
    :slider => tab.type("Wanted chance, in whole percents", "{percent}")
    :button => tab.press_in(if percent == 50 { "Even" } else { "Hard" }, "enter")
  }

  tab.press("tab")
  expect not tab.screen().contains("still for") and is_wanted(tab, Percent.units(percent * 100))
  expect tab.value("Wanted chance").to_float() == F64(percent)
}

test "a chance can have a sign, an exponent, spaces round it, or another script's digits" {
  (typed, chance): (Text, Percent) = each(
    ("+.5", 0.5),
    ("5.", 5),
    ("030", 30),
    ("−0", 0),
    ("1.5e1", 15),
    ("3333E-2", 33.33),
    ("\u{a0}30\u{3000}", 30),
    ("\u{200e}30\u{200f}", 30),
    ("３０．５", 30.5),
    ("٣٣٫٣", 33.3),
    ("३०", 30),
  )
  expect is_wanted(wanting(typed), chance)
}
