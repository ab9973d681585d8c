import ./rules/chances

test "each example has a target that either rule could make or miss" {
  for example in Example.all {
    setup = example.to_setup()
    for rule in [setup.old_rule, setup.house_rule] {
      chance = chances.of_rule(rule).at_least(setup.target)
      expect not chance.is_impossible() and not chance.is_certain()
    }
  }
}
