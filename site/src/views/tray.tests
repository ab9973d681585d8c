import test_tabs { css, open_tab }

with test_tabs

test "each throw's total is its kept dice plus the bonus, and the lowest die is the one dropped" {
  tab = open_tab("/")
  tab.type("House rule notation", "4d6!1kh3 - d4 + 2")
  var totals = Set<Int>()
  for _ in 0..10 {
    dice = tab.texts(css(".throw.house_rule b")).filter_map(text => text.replace("−", "-").to_int())
    pool = dice[..4].sorted()
    total = pool[1..].sum() + dice[4] + 2
    expect dice.size == 5 and dice[4] < 0
    expect tab.texts(css(".dropped b")) == ["{pool[0]}"]
    expect tab.texts(css(".throw.house_rule output")) == ["{total}"]
    totals.add(total)
    tab.click("Throw again")
  }

  expect totals.size > 1
}
