import test_tabs { BrowserTab, css, open_tab }

with test_tabs

fn duel(old_rule: Str, house_rule: Str, opponent: Str, ties: Str) -> BrowserTab {
  tab = open_tab("/")
  tab.click("Against a roll")
  tab.type("Old rule notation", old_rule)
  tab.type("House rule notation", house_rule)
  tab.type("Opponent notation", opponent)
  tab.type("A tie", ties)
  tab
}

// Against a d4, a d6 wins 14 times in 24, ties 4 and loses 6. A d8 wins 22 in 32, ties 4 and
// loses 6.
test "each rule for ties gives its own chances" {
  (ties, fractions) = each(
    ("stands as a draw", "7/12 1/6 1/4 11/16 1/8 3/16"),
    ("goes to the player", "3/4 1/4 13/16 3/16"),
    ("goes to the opponent", "7/12 5/12 11/16 5/16"),
    ("is settled by a coin", "2/3 1/3 3/4 1/4"),
    ("is rolled again", "7/10 3/10 11/14 3/14"),
  )
  expect duel("d6", "d8", "d4", ties).texts(css(".answer b")).join(" ") == fractions
}

test "the flat bonus is the one that comes closest to the house rule's chance of winning" {
  tab = duel("d6", "d8", "d4", "stands as a draw")
  expect tab.texts(css(".answer strong")) == ["58.33%", "68.75%"]
  expect tab.texts(css(".answer.old_rule p"))
    == ["Wins 58.33%, exactly 7/12", "Draws 16.67%, exactly 1/6", "Loses 25.00%, exactly 1/4"]
  expect tab.texts(css(".finding"))
    == ["Here the house rule is nearest to a flat +1, which would give the old rule 75.00%."]
}

test "rolls that always tie aren't rolled again forever" {
  tab = duel("d2rr1", "d4", "d2rr1", "is rolled again")
  expect tab.texts(css(".answer b")) == ["0", "1", "0", "2/3", "1/3"]
  expect tab.is_visible("These rolls always tie, however often they're rolled.")
}

test "the flat bonus follows the rule for ties, and of two that are as close it's the smaller" {
  // When ties go to the player, the d8's 81.25% is halfway between the d6's 75% and, with +1,
  // 87.5%.
  (ties, bonus, chance) =
    each(("goes to the player", "+0", "75.00%"), ("is rolled again", "+1", "85.71%"))
  expect duel("d6", "d8", "d4", ties).texts(css(".finding"))
    == ["Here the house rule is nearest to a flat {bonus}, which would give the old rule {chance}."]
}

test "the meter is divided as the wins, draws and losses are" {
  parts = duel("d6", "d8", "d4", "stands as a draw").bounding_boxes(css(".old_rule .meter i"))
  expect parts.map(part => (4.0 * part.width / parts[1].width).round()) == [14.0, 4.0, 6.0]
}

// The opponent's 1 to 4 come up 1, 3, 5 and 7 times in 16, so a gap that was mirrored or off by one
// would show. Of 64 pairs a d4 wins 14 and ties 16, and of 32 a d2 + 2 wins 13 and ties 12.
test "an opponent whose roll is lopsided is compared the right way round" {
  tab = duel("d4", "d2 + 2", "2d4kh1", "stands as a draw")
  expect tab.texts(css(".answer b")) == ["7/32", "1/4", "17/32", "13/32", "3/8", "7/32"]
}

test "hits are compared with an opponent's hits" {
  tab = duel("d6>=5", "4d6>=5", "3d6>=5", "stands as a draw")
  expect tab.texts(css(".answer.house_rule b")) == ["971/2187", "664/2187", "184/729"]
  tab.type("A tie", "is rolled again")
  expect tab.texts(css(".answer.house_rule p")).first() == "Wins 63.76%, exactly 971/1523"
}
