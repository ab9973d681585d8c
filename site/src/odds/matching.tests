import ./helpers { die }
import ./keeping

fn percent(number: u32) -> Chance { Chance.ratio(number, 100) }

expect target(die(20), :win, percent(65)) == 8
expect target(die(20), :lose, percent(65)) == 7

test "the closest target can be on either side of the wanted chance" {
  // On 2d6, a 7 or more comes up 58.3% of the time, and an 8 or more 41.7%.
  two_dice = die(6).plus(die(6))
  expect target(two_dice, :win, percent(51)) == 7
  expect target(two_dice, :win, percent(49)) == 8
  expect target(two_dice, :win, percent(50)) == 7
}

test "at the extremes, the closest target is one that can't be missed or can't be made" {
  expect target(die(6), :win, percent(100)) == 1 and target(die(6), :lose, percent(100)) == 0
  expect target(die(6), :win, percent(8)) == 7 and target(die(6), :lose, percent(0)) == 6
  expect target(die(6), :win, percent(9)) == 6
}

test "advantage is worth 5 in the middle, 1 at the ends and nothing beyond them" {
  advantage = keeping.highest(die(20), 2, 1)
  worth =
    [-40, 1, 2, 11, 20, 21, 60].map(mark => bonus(die(20), mark, :win, advantage.at_least(mark)))
  expect worth == [0, 0, 1, 5, 1, 0, 0]
}

test "a flat bonus is worth itself, whatever happens on a tie" {
  (ties, flat) = (Ties.all[each(0..5)], each(-3, 0, 2))
  margin = die(8).minus(die(6))
  expect bonus(margin, 0, ties, outcome(margin.shifted(flat), 0, ties).win) == flat
}
