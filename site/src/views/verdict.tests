import test_tabs { css, open_tab }

with test_tabs

test "the verdict says which way the average moves, however slightly" {
  (house_rule, worth, detail) = each(
    ("2d20kl1", "−3", "It lowers the average by 3.33, from 10.50 to 7.18."),
    ("3d6", "+0", "Both rules average 10.50."),
    ("20d2kl1 + 1d20 - 1", "+0", "It raises the average by less than 0.01, from 10.50 to 10.50."),
  )
  tab = open_tab("/")
  tab.type("Old rule notation", "1d20")
  tab.type("House rule notation", house_rule)
  expect tab.texts(css(".verdict p")) == [worth, detail]
}
