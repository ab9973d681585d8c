import test_tabs { css, open_tab }

with test_tabs

test "the page opens on a worked example" {
  tab = open_tab("/")
  expect tab.texts(css(".worth")) == ["+3"]
  expect tab.is_visible("On average, the house rule is nearest to a flat +3")
  expect tab.is_visible("It raises the average by 2.77, from 10.50 to 13.27.")
}

test "the house rule can start again from the old one" {
  tab = open_tab("/")
  tab.click("Copy the old rule")
  expect tab.value("House rule notation") == "3d6" and tab.is_disabled("Copy the old rule")
  expect tab.is_visible("On average, the house rule is nearest to no bonus at all")
  tab.click("Undo")
  expect tab.value("House rule notation") == "4d6ro1kh3"
}
