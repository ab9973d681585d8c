import ./helpers { die }
import ./keeping

expect Average(die(6)).to_two_places() == "3.50"
expect Average(die(6).shifted(-4)).to_two_places() == "−0.50"
expect Average(keeping.highest(die(6), 4, 3)).to_two_places() == "12.24"

test "advantage adds 3.325 on average, which is nearest to 3" {
  (plain, advantage) = (Average(die(20)), Average(keeping.highest(die(20), 2, 1)))
  expect advantage.minus(plain).to_two_places() == "3.33"
  expect advantage.minus(plain).nearest_whole() == 3
  expect plain.minus(advantage).nearest_whole() == -3
}

test "a half goes toward zero" {
  expect Average(die(4)).nearest_whole() == 2
  expect Average(die(4).negated()).nearest_whole() == -2
}

test "the gain is the house rule's average less the old rule's, though their outcomes differ" {
  expect gain(die(6), keeping.highest(die(4), 2, 1)).to_two_places() == "−0.38"
  expect gain(die(6), die(7)).nearest_whole() == 0 and gain(die(6), die(9)).nearest_whole() == 1
  expect gain(die(9), die(6)).nearest_whole() == -1
}
