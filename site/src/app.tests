import test_tabs { css, open_tab }
import ./helpers { address, most_hits }

with test_tabs

test "the page opens on a worked example" {
  tab = open_tab("/")
  expect tab.texts(css(".worth")) == ["+3"]
  expect tab.is_visible("On average, the house rule is nearest to a flat +3")
  expect tab.is_visible("It raises the average by 2.77, from 10.50 to 13.27.")
}

test "the example in README.md gives the figures that it says" {
  tab = open_tab("/")
  tab.type("Old rule notation", "1d20 + 5")
  tab.type("House rule notation", "2d20kh1 + 5")
  tab.type("Target", "16")
  tab.press("enter")
  expect tab.is_visible("On average, the house rule is nearest to a flat +3")
  expect tab.is_visible("It raises the average by 3.33, from 15.50 to 18.83.")
  expect tab.texts(css(".answer strong")) == ["50.00%", "75.00%"]
  expect tab.texts(css(".answer b")) == ["1/2", "3/4"]
  expect tab.texts(css(".finding")) == [
    "Here the house rule is nearest to a flat +5, which would give the old rule 75.00%.",
    "To stay closest to the old difficulty, give the house rule a target of 20, for 51.00%.",
  ]
}

test "the house rule can start again from the old one" {
  tab = open_tab("/")
  tab.click("Copy the old rule")
  expect tab.value("House rule notation") == "3d6" and tab.is_disabled("Copy the old rule")
  expect tab.is_visible("On average, the house rule is nearest to no bonus at all")
  tab.click("Undo")
  expect tab.value("House rule notation") == "4d6ro1kh3"
}

test "undoing the copy leaves the old rule as it's been changed since" {
  tab = open_tab("/")
  tab.click("Copy the old rule")
  tab.type("Old rule notation", "5d8")
  tab.click("Undo")
  expect tab.value("House rule notation") == "4d6ro1kh3" and tab.value("Old rule notation") == "5d8"
}

const tab_labels: List<Text> = [
  "Against a roll", "Find a target", "How it's built", "Every result", "Against a target",
]

test "the largest rules fit a phone, under every question" {
  set_time_limit(120s)
  tab = open_tab(
    address(
      old_rule: "-6d100-99",
      house_rule: "20d6ro1!4kh19+99",
      target: 669,
      wanted: "50",
      foe: "12d50",
      foe_tie: "reroll",
    )
  )
  tab.resize(360, 800)
  for question in tab_labels {
    tab.click(question)
    expect not tab.overflows_horizontally(css("html"))
  }

  expect tab.texts(css(".answer strong")) == ["0%", "<0.01%"]
}

test "the most hits that a rule can score fit a phone, under every question" {
  set_time_limit(120s)
  tab = open_tab(
    address(
      old_rule: "-20d100ro1!5>=2f1",
      house_rule: most_hits,
      target: 699,
      wanted: "50",
      foe: "8d10>=7",
      foe_tie: "reroll",
    )
  )
  tab.resize(360, 800)
  for question in tab_labels {
    tab.click(question)
    expect not tab.overflows_horizontally(css("html"))
  }

  expect tab.texts(css(".answer strong")) == ["0%", "<0.01%"]
}

test "random clicking and typing breaks nothing" {
  set_time_limit(5m)
  tab = open_tab("/")
  tab.click(tab_labels[each(0..5)])
  tab.run_random_steps(40)
}
