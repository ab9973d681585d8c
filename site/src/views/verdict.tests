import test_tabs { css, open_tab }

with test_tabs

test "the verdict says which way the average moves, however slightly" {
  (house_rule, worth, detail) = each(
    ("2d20kl1", "−3", "It lowers the average by 3.33, from 10.50 to 7.18."),
    ("3d6", "+0", "Both rules average 10.50."),
    ("20d2kl1 + 1d20 - 1", "+0", "It raises the average by less than 0.01, from 10.50 to 10.50."),
  )
  tab = open_tab("/")
  tab.type("Old rule notation", "1d20")
  tab.type("House rule notation", house_rule)
  expect tab.texts(css(".verdict p")) == [worth, detail]
}

test "when both rules count hits, the verdict says that its numbers are hits" {
  (house_rule, worth, nearest, detail) = each(
    ("6d10>=7dbl", "+1", "a flat +1 hit", "It raises the average by 0.60, from 2.40 to 3.00 hits."),
    (
      "6d10>=7 - 4d2>=2",
      "−2",
      "a flat −2 hits",
      "It lowers the average by 2.00, from 2.40 to 0.40 hits.",
    ),
    ("3d10>=3", "+0", "no bonus hits at all", "Both rules average 2.40 hits."),
  )
  tab = open_tab("/")
  tab.type("Old rule notation", "6d10>=7")
  tab.type("House rule notation", house_rule)
  expect tab.texts(css(".verdict p")) == [worth, detail]
  expect tab.texts(css(".verdict h2")) == ["On average, the house rule is nearest to {nearest}"]
}

test "hits beside a total get both averages, and the reason that there's no flat bonus" {
  (old_rule, house_rule, detail) = each(
    ("1d20", "6d6>=5", "The old rule averages a total of 10.50, and the house rule 2.00 hits."),
    ("6d6>=5 + 1", "1d20", "The old rule averages 3.00 hits, and the house rule a total of 10.50."),
  )
  tab = open_tab("/")
  tab.type("Old rule notation", old_rule)
  tab.type("House rule notation", house_rule)
  expect tab.texts(css(".verdict p")) == [detail]
  expect tab.texts(css(".verdict h2"))
    == ["Only one rule counts hits, so a flat bonus means nothing"]
}
