import test_tabs { css, open_tab }

with test_tabs

test "pointing at a result reads out its chance under each rule" {
  tab = open_tab("/")
  tab.hover(css("[data-total='3']"))
  expect tab.texts(css(".readout span")) == ["Exactly 3", "Old rule 0.46%", "House rule <0.01%"]
  tab.click("At least")
  tab.hover(css("[data-total='4']"))
  expect tab.texts(css(".readout span")) == ["At least 4", "Old rule 99.54%", "House rule >99.99%"]
}
