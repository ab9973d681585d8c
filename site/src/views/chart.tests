import test_tabs { BrowserTab, css, open_tab }

with test_tabs

test "pointing at a result reads out its chance under each rule" {
  tab = open_tab("/")
  tab.hover(css("[data-total='3']"))
  expect tab.texts(css(".readout span")) == ["Exactly 3", "Old rule 0.46%", "House rule <0.01%"]
  tab.click("At least")
  tab.hover(css("[data-total='4']"))
  expect tab.texts(css(".readout span")) == ["At least 4", "Old rule 99.54%", "House rule >99.99%"]
}

test "the bars are drawn to scale, with none for a result that can't happen" {
  tab = open_tab("/")
  tab.type("Old rule notation", "1d4 + 1")
  tab.type("House rule notation", "1d2!1")
  expect tab.texts(css(".grid span")) == ["50%", "40%", "30%", "20%", "10%"]
  expect tab.texts(css(".tick")) == ["1", "2", "3", "4", "5"]
  expect heights(tab, "old_rule") == ["0%", "50%", "50%", "50%", "50%"]
  expect heights(tab, "house_rule") == ["100%", "0%", "50%", "50%", "0%"]
  tab.click("At least")
  expect heights(tab, "old_rule") == ["100%", "100%", "75%", "50%", "25%"]
  expect heights(tab, "house_rule") == ["100%", "50%", "50%", "25%", "0%"]
}

test "a one-in-a-million result still has a bar that can be seen" {
  tab = open_tab("/")
  bar = tab.bounding_box(css("[data-total='3'] .house_rule"))
  expect bar.height >= 1.5 and bar.width >= 1.0
}

fn heights(tab: BrowserTab, side: Str) -> List<Text> {
  [1, 2, 3, 4, 5].map(total => {
    style = tab.attribute(css("[data-total='{total}'] .{side}"), "style") else ""
    style.replace("height:", "").replace(";", "").replace(" ", "")
  })
}

test "zooming in leaves off the far tails, and says that they're still possible" {
  tab = open_tab("/")
  expect not tab.is_visible("Zoom in")
  tab.type("Old rule notation", "5d6")
  tab.type("House rule notation", "1d6!5 + 9")
  expect tab.count(css(".column")) == 41
  tab.click("Zoom in")

  // A 5 comes up once in 7,776 rolls. A 37 or more comes up 3 times, and a 36 or more 4 times.
  expect tab.count(css(".column")) == 31
  expect tab.count(css("[data-total='6'], [data-total='36']")) == 2
  expect tab.is_visible("Rarer results are still possible, from 5 to 45.")
}
