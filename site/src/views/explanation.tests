import test_tabs { css, open_tab }

with test_tabs

test "each step is explained, with the range and the average that it leads to" {
  tab = open_tab("/")
  tab.type("House rule notation", "2d4ro1!1kh1 - d4rr<=2 + 3")
  tab.click("How it's built")
  expect tab.texts(css(".house_rule h4")) == [
    "Roll one d4", "Reroll 1s once", "Add an extra roll on 4s", "Keep the highest 1 of 2 such dice",
    "Roll one d4", "Reroll 1s and 2s every time", "Take that from the total", "Add 3",
  ]
  expect tab.texts(css(".house_rule figcaption")) == [
    "1 average 2.50 4", "1 average 2.88 4", "1 average 3.66 8", "1 average 4.76 8",
    "1 average 2.50 4", "3 average 3.50 4", "−3 average 1.26 5", "0 average 4.26 8",
  ]
  expect tab.is_visible(
    "The second roll stands, so a low face still has a chance of 1/16. Any other has 5/16."
  )
  expect tab.is_visible(
    "The chance of earning one is 5/16. It isn't rerolled, and can't earn another."
  )
  expect tab.is_visible("A low face never stands, so each face that's left has a chance of 1/2.")
  expect tab.texts(css(".old_rule h4")) == ["Roll one d6", "Add up 3 such dice"]
  expect tab.texts(css(".outcomes b")) == ["216", "8,192"]
}

test "a penalty moves the results down, and each step's picture has its own chances" {
  tab = open_tab("/")
  tab.type("House rule notation", "d4ro1 - 2")
  tab.click("How it's built")
  expect tab.texts(css(".house_rule h4")).last() == "Subtract 2"
  expect tab.is_visible("Every result moves down by 2 and keeps its chance.")
  bars = tab.bounding_boxes(css(".house_rule .bars i"))
  shapes =
    bars.chunks(4).map(step => step.map(bar => (bar.height / step[0].height).to_fixed(0)).join(" "))
  expect shapes == ["1 1 1 1", "1 5 5 5", "1 5 5 5"]
}

test "a counted group shows what one die scores, and each step from there" {
  tab = open_tab("/")
  tab.type("Old rule notation", "3d6ro1kh2>=6f<=5dbl")
  tab.type("House rule notation", "2d6!2>=5f1 + 1")
  tab.click("How it's built")
  expect tab.texts(css(".house_rule h4")) == [
    "Roll one d6", "Count one die's hits", "Add the hits of an extra roll on 6s",
    "Add up the hits of 2 such dice", "Add 1",
  ]
  expect tab.texts(css(".house_rule figcaption")) == [
    "1 average 3.50 6", "−1 average 0.17 1", "−1 average 0.23 3", "−2 average 0.46 6",
    "−1 average 1.46 7",
  ]
  expect tab.texts(css("article.house_rule li p"))[1..3] == [
    "Each 5 or more is a hit. 1s cancel a hit. So its face scores −1 hit (1/6) or 0 hits (1/2) or 1 hit (1/3).",
    "The chance of earning one is 1/6. It isn't rerolled, and can earn another, up to 2 in all. It's judged by itself, and never cancels.",
  ]
  expect tab.texts(css(".old_rule h4")) == [
    "Roll one d6",
    "Reroll 1s once",
    "Count one die's hits",
    "Keep the highest 2 of 3 such dice, by their hits",
  ]
  expect tab.is_visible(
    "Each 6 is a hit. Each 6 counts double. 1s to 5s cancel a hit. So its face scores −1 hit (29/36) or 2 hits (7/36)."
  )
  expect tab.texts(css(".outcomes b")) == ["46,656", "46,656"]
}
