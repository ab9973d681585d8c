import test_tabs { BrowserTab, css, open_tab }

with test_tabs

fn wanting(percent: Str) -> BrowserTab {
  tab = open_tab("/")
  tab.click("Find a target")
  tab.type("Wanted chance", percent)
  tab.press("tab")
  tab
}

test "each rule gets its closest target, shown between its neighbors" {
  tab = wanting("30")
  expect tab.texts(css(".answer strong")) == ["Target 13", "Target 15"]
  expect tab.texts(css(".answer.old_rule li")) == ["12 37.50%", "13 25.93%", "14 16.20%"]
  expect tab.texts(css(".answer.house_rule li")) == ["14 48.60%", "15 33.08%", "16 19.26%"]
  expect tab.texts(css(".answer p b")) == ["7/27", "1715/5184"]
  tab.type("A tie with the target", "fails")
  expect tab.texts(css(".answer strong")) == ["Target 12", "Target 14"]
}

test "halfway between 62.5% and 50%, a hundredth of a percent decides" {
  (percent, target) = each(("56.25", "Target 10"), ("56.24", "Target 11"))
  expect wanting(percent).texts(css(".old_rule strong")) == [target]
}

test "the named difficulties and the slider both set the wanted chance" {
  tab = wanting("30")
  tab.click("Heroic")
  expect tab.texts(css(".answer strong")) == ["Target 16", "Target 18"]
  tab.type("Wanted chance, in whole percents", "90")
  expect tab.value("Wanted chance") == "90.00"
  expect tab.texts(css(".answer strong")) == ["Target 7", "Target 10"]
}

test "a target that can't be made, or can't be missed, says so" {
  tab = wanting("1")
  expect tab.texts(css(".answer strong")) == ["Target 18", "Target 19"]
  expect tab.texts(css(".answer.house_rule p")) == ["That's the closest, but no roll can make it."]
  tab.type("Wanted chance, in whole percents", "100")
  expect tab.texts(css(".answer.house_rule p")) == ["That's the closest, and no roll can miss it."]
}

test "what isn't a chance is turned down" {
  tab = wanting(each("101", "-1", "often", ""))
  expect tab.value("Wanted chance") == "65.00"
  expect tab.texts(css(".answer strong")) == ["Target 10", "Target 13"]
}

fn suggestions(tab: BrowserTab) -> List<Text> { tab.texts(css(".answer li[aria-current=true]")) }

fn refusal(percent: Str) -> Text {
  "A chance is from 0 to 100, with at most two decimals. The targets are still for {percent}%."
}

test "a wanted chance can have a percent sign, and a comma for its point" {
  (typed, old_rule, house_rule) = each(
    ("30%", "13 25.93%", "15 33.08%"),
    ("30 %", "13 25.93%", "15 33.08%"),
    ("33,3", "12 37.50%", "15 33.08%"),
    ("12,5%", "15 9.26%", "17 8.76%"),
  )
  expect suggestions(wanting(typed)) == [old_rule, house_rule]
}

test "a refused chance says why, and which chance the targets are for, until another is picked" {
  typed = each("33.333", "150", "30%%", "")
  tab = wanting(typed)
  expect tab.texts(css(".wanted .refusal")) == [refusal("65")]
  expect tab.value("Wanted chance") == typed and not tab.screen().contains("isn't valid")
  expect tab.texts(css(".answer strong")) == ["Target 10", "Target 13"]
  tab.click("Fair")
  expect not tab.screen().contains("still for") and tab.value("Wanted chance") == "65.00"
}
