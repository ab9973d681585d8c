import ./rules/notation

test "the last step arrives at the chances that the page shows" {
  rule = notation.read(
    each(
      "d6",
      "-d6",
      "d6ro1",
      "d8rr<=2!2",
      "4d6kl3 - 2",
      "d20 - 2d4kh1 + d6!1 + 5",
      "d6>=5f1",
      "d6ro1>=5dbl",
      "-d6!2>=6f1",
      "3d6kh2>=5f1 + d4 - 1",
    )
  )
  expect of_rule(rule).last()?.odds == chances.of_rule(rule)
}
