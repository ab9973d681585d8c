import test_tabs { css, open_tab }

with test_tabs

test "each step is explained, with the range and the average that it leads to" {
  tab = open_tab("/")
  tab.type("House rule notation", "2d4ro1!1kh1 - d4rr<=2 + 3")
  tab.click("How it's built")
  expect tab.texts(css(".house_rule h4")) == [
    "Roll one d4", "Reroll 1s once", "Add an extra roll on 4s", "Keep the highest 1 of 2 such dice",
    "Roll one d4", "Reroll 1s and 2s every time", "Take that from the total", "Add 3",
  ]
  expect tab.texts(css(".house_rule figcaption")) == [
    "1 average 2.50 4", "1 average 2.88 4", "1 average 3.66 8", "1 average 4.76 8",
    "1 average 2.50 4", "3 average 3.50 4", "−3 average 1.26 5", "0 average 4.26 8",
  ]
  expect tab.is_visible(
    "The second roll stands, so a low face still has a chance of 1/16. Any other has 5/16."
  )
  expect tab.is_visible(
    "The chance of earning one is 5/16. It isn't rerolled, and can't earn another."
  )
  expect tab.is_visible("A low face never stands, so each face that's left has a chance of 1/2.")
  expect tab.texts(css(".old_rule h4")) == ["Roll one d6", "Add up 3 such dice"]
  expect tab.texts(css(".outcomes b")) == ["216", "8,192"]
}

test "a penalty moves the results down, and each step's picture has its own chances" {
  tab = open_tab("/")
  tab.type("House rule notation", "d4ro1 - 2")
  tab.click("How it's built")
  expect tab.texts(css(".house_rule h4")).last() == "Subtract 2"
  expect tab.is_visible("Every result moves down by 2 and keeps its chance.")
  bars = tab.bounding_boxes(css(".house_rule .bars i"))
  shapes =
    bars.chunks(4).map(step => step.map(bar => (bar.height / step[0].height).to_fixed(0)).join(" "))
  expect shapes == ["1 1 1 1", "1 5 5 5", "1 5 5 5"]
}
