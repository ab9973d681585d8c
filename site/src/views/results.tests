import test_tabs { css, open_tab }

with test_tabs

test "every result is listed with its exact chances" {
  tab = open_tab("/")
  tab.type("Old rule notation", "1d3")
  tab.type("House rule notation", "1d2!1")
  tab.click("Every result")
  expect tab.texts(css("tbody td")).chunks(5).map(row => row.join(" | ")) == [
    "1 | 33.33% 1/3 | 50.00% 1/2 | certain | certain",
    "2 | 33.33% 1/3 | impossible | 66.67% 2/3 | 50.00% 1/2",
    "3 | 33.33% 1/3 | 25.00% 1/4 | 33.33% 1/3 | 50.00% 1/2",
    "4 | impossible | 25.00% 1/4 | impossible | 25.00% 1/4",
  ]
}

test "the table leaves a page that a smaller rule no longer has" {
  tab = open_tab("/")
  tab.type("House rule sides", "d100")
  tab.click("Every result")
  tab.click("Next page")
  expect tab.texts(css("tbody b")).first() == "28"
  tab.type("House rule sides", "d4")
  expect tab.count(css("tbody b")) == 16
}
