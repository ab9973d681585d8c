import ./helpers { die }

fn chances(odds: Distribution, mark: Int, ties: Ties) -> Text {
  found = outcome(odds, mark, ties)
  "{found.win.fraction()} {found.draw.fraction()} {found.loss.fraction()}"
}

test "of the 24 ways that a d6 meets a d4, it wins 14, ties 4 and loses 6" {
  margin = die(6).minus(die(4))
  expect chances(margin, 0, :draw) == "7/12 1/6 1/4"
  expect chances(margin, 0, :win) == "3/4 0 1/4"
  expect chances(margin, 0, :lose) == "7/12 0 5/12"
  expect chances(margin, 0, :coin) == "2/3 0 1/3"
  expect chances(margin, 0, :reroll) == "7/10 0 3/10"
}

test "a tie that no reroll could break is a draw" {
  expect chances(Distribution.certain(0), 0, :reroll) == "0 1 0"
}

expect chances(die(20), 20, :win) == "1/20 0 19/20"
expect chances(die(20), 20, :lose) == "0 0 1"
expect chances(die(20), 1, :win) == "1 0 0"
expect chances(die(20), -500, :lose) == "1 0 0"
expect chances(die(20), 500, :win) == "0 0 1"
