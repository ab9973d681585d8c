import test_tabs { BrowserTab, css, open_tab }
import ../helpers { address }

with test_tabs

test "pointing at a result reads out its chance under each rule" {
  tab = open_tab("/")
  tab.hover(css("[data-total='3']"))
  expect tab.texts(css(".readout span")) == ["Exactly 3", "Old rule 0.46%", "House rule <0.01%"]
  tab.click("At least")
  tab.hover(css("[data-total='4']"))
  expect tab.texts(css(".readout span")) == ["At least 4", "Old rule 99.54%", "House rule >99.99%"]
}

test "the bars are drawn to scale, with none for a result that can't happen" {
  tab = open_tab("/")
  tab.type("Old rule notation", "1d4 + 1")
  tab.type("House rule notation", "1d2!1")
  expect tab.texts(css(".grid span")) == ["50%", "40%", "30%", "20%", "10%"]
  expect tab.texts(css(".tick")) == ["1", "2", "3", "4", "5"]
  expect heights(tab, "old_rule") == ["0%", "50%", "50%", "50%", "50%"]
  expect heights(tab, "house_rule") == ["100%", "0%", "50%", "50%", "0%"]
  tab.click("At least")
  expect heights(tab, "old_rule") == ["100%", "100%", "75%", "50%", "25%"]
  expect heights(tab, "house_rule") == ["100%", "50%", "50%", "25%", "0%"]
}

test "a one-in-a-million result still has a bar that can be seen" {
  tab = open_tab("/")
  bar = tab.bounding_box(css("[data-total='3'] .house_rule"))
  expect bar.height >= 1.5 and bar.width >= 1.0
}

// The first chart has 60 results, the most that get pairs of bars. The next has 61, and the last is
// as wide as any can be. Each rule can roll every result from its lowest to its highest.
test "every possible result's bar is large enough to see and is inside the chart, on any screen" {
  set_time_limit(120s)
  (old_rule, old_results, house_rule, house_results, is_dense) = each(
    ("20d3", 41, "20d2kh1+3d20-3", 59, false),
    ("20d4", 61, "20d3", 41, true),
    ("-6d100-99", 595, "6d100+99", 595, true),
  )
  tab = open_tab(address(old_rule: old_rule, house_rule: house_rule, target: 40))
  tab.set_reduced_motion(true)
  expect tab.count(css(".plot.dense")) == if is_dense { 1 } else { 0 }
  for (width, height) in [(1280, 800), (320, 568)] {
    tab.resize(width, height)
    chart = tab.bounding_box(css(".plot"))
    expect chart.x >= 0.0 and chart.x + chart.width <= F64(width)
    for (side, results) in [("old_rule", old_results), ("house_rule", house_results)] {
      bars = tab.bounding_boxes(css(".bar.{side}")).filter(bar => bar.height > 0.0)
      expect bars.size == results
      expect bars.all(bar => bar.height >= 1.5 and bar.width >= 1.0)
      expect bars.all(bar => bar.x >= chart.x and bar.x + bar.width <= chart.x + chart.width + 1.0)
      expect bars.all(bar => bar.y >= chart.y and bar.y + bar.height <= chart.y + chart.height)
    }
  }
}

test "on a crowded chart, each rule's stripe marks just what it can roll, under either reading" {
  tab = open_tab(address(old_rule: "1d40!1", house_rule: "20d3", target: 40))
  tab.click(each("Exactly", "At least"))
  expect tab.has_text(css(".hint"), "The two stripes mark all that each rule can roll.")
  for total in 1..=80 {
    // A 40 always earns an extra roll, so it's never the result.
    expect (tab.count(css("[data-total='{total}'] .stripe.old_rule")) == 1) == (total != 40)
    expect (tab.count(css("[data-total='{total}'] .stripe.house_rule")) == 1) == (20 <= total <= 60)
  }
}

fn heights(tab: BrowserTab, side: Str) -> List<Text> {
  [1, 2, 3, 4, 5].map(total => {
    style = tab.attribute(css("[data-total='{total}'] .{side}"), "style") else ""
    style.replace("height:", "").replace(";", "").replace(" ", "")
  })
}

test "zooming in leaves off the far tails, and says that they're still possible" {
  tab = open_tab("/")
  expect not tab.is_visible("Zoom in")
  tab.type("Old rule notation", "5d6")
  tab.type("House rule notation", "1d6!5 + 9")
  expect tab.count(css(".column")) == 41
  tab.click("Zoom in")

  // A 5 comes up once in 7,776 rolls. A 37 or more comes up 3 times, and a 36 or more 4 times.
  expect tab.count(css(".column")) == 31
  expect tab.count(css("[data-total='6'], [data-total='36']")) == 2
  expect tab.is_visible("Rarer results are still possible, from 5 to 45.")
}

test "zooming in keeps the figures for a target that it leaves off, and zooming out brings it back" {
  tab = open_tab(address(old_rule: "5d6", house_rule: "1d6!5+9", target: 45))
  tab.click("Zoom in")
  expect tab.count(css("[data-total='45']")) == 0
  expect tab.texts(css(".readout span")) == ["Exactly 45", "Old rule 0%", "House rule <0.01%"]
  tab.click("Zoom in")
  expect tab.count(css(".column")) == 41 and tab.count(css("[data-total='45'] .flag")) == 1
  expect not tab.is_visible("Rarer results are still possible, from 5 to 45.")
}

test "the chart says that its numbers are hits only when both rules count them" {
  tab = open_tab(address(old_rule: "2d10>=6f1", house_rule: "20d10!5>=8", target: 1))
  expect tab.name_of(css(".plot")) == "The target, on a chart of the chance of each number of hits"
  expect tab.texts(css(".unit")) == ["Hits"] and tab.count(css(".column")) == 123
  expect tab.texts(css(".readout span"))[..2] == ["Exactly 1 hit", "Old rule 40.00%"]
  tab.hover(css("[data-total='120']"))
  expect tab.texts(css(".readout span")) == ["Exactly 120 hits", "Old rule 0%", "House rule <0.01%"]
  tab.hover(css("[data-total='-2']"))
  expect tab.texts(css(".readout span")) == ["Exactly −2 hits", "Old rule 1.00%", "House rule 0%"]
  tab.click("Zoom in")
  expect tab.is_visible("Rarer results are still possible, from −2 to 120 hits.")

  tab.type("Old rule notation", each("2d10", "2d10>=6f1 + d4"))
  expect tab.count(css(".unit")) == 0 and not tab.has_text(css(".overview figure"), "hit")
  expect tab.name_of(css(".plot")) == "The target, on a chart of each result's chance"
}
