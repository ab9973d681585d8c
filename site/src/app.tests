import test_tabs { css, open_tab }

with test_tabs

test "the page opens on a worked example" {
  tab = open_tab("/")
  expect tab.texts(css(".worth")) == ["+3"]
  expect tab.is_visible("On average, the house rule is nearest to a flat +3")
  expect tab.is_visible("It raises the average by 2.77, from 10.50 to 13.27.")
}
