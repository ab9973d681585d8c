import test_tabs { css, open_tab }

with test_tabs

test "each throw's total is its kept dice plus the bonus, and the lowest die is the one dropped" {
  tab = open_tab("/")
  tab.type("House rule notation", "4d6!1kh3 - d4 + 2")
  var totals = Set<Int>()
  for _ in 0..10 {
    dice = tab.texts(css(".throw.house_rule b")).filter_map(text => text.replace("−", "-").to_int())
    pool = dice[..4].sorted()
    total = pool[1..].sum() + dice[4] + 2
    expect dice.size == 5 and dice[4] < 0
    expect tab.texts(css(".dropped b")) == ["{pool[0]}"]
    expect tab.texts(css(".throw.house_rule output")) == ["{total}"]
    totals.add(total)
    tab.click("Throw again")
  }

  expect totals.size > 1
}

test "each face of a counted die says what it counts for, and the dice are kept by their scores" {
  tab = open_tab("/")
  tab.type("House rule notation", "20d4!2kh19>=3f1dbl + 2")
  var seen = Set<Text>()
  for _ in 0..20 {
    var scores = List<Int>()
    for place in 1..=20 {
      die = ".throw.house_rule li:nth-child({place})"
      faces = tab.texts(css("{die} b")).filter_map(text => text.to_int())
      expect faces[..faces.size - 1].all(face => face == 4)
        and (faces.size == 3 or faces.last() != 4)
      marks = faces.map(face => match face {
        1 if faces.size == 1 => ("cancels", -1)
        1 | 2 => ("miss", 0)
        3 => ("hit", 1)
        else => ("2 hits", 2)
      })

      labels = tab.texts(css("{die} small"))
      expect labels == if place == 20 { ["not kept"] } else { marks.map(mark => Text(mark.0)) }
      for label in labels { seen.add(label) }
      scores.push(marks.sum(mark => mark.1))
    }

    expect scores.min() == scores[19]
    expect tab.texts(css(".throw.house_rule output")) == ["{scores[..19].sum() + 2}"]
    tab.click("Throw again")
  }

  expect seen.size == 5
}

test "a counted die that's subtracted says so, beside a summed die that shows its number" {
  tab = open_tab("/")
  tab.type("House rule notation", "d8rr<=7 - d6rr<=5>=5dbl")
  expect tab.texts(css(".throw.house_rule b")) == ["8", "6"]
  expect tab.texts(css(".counted small"))[..2] == ["2 hits", "subtracted"]
  expect tab.texts(css(".throw.house_rule output")) == ["6"]
}
