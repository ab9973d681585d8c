// Everything that the host can choose. All else on the page is worked out from this.
import ./rules/pool { Pool }
import ./rules/rule { Rule }

pub table Side | title: Str {
  old_rule     | "Old rule"
  house_rule   | "House rule"
}

pub data Setup {
  old_rule: Rule = Rule { pools: [Pool { count: 3, sides: 6 }] },
  house_rule: Rule = Rule {
    pools: [Pool { count: 4, sides: 6, reroll: :once(1), keep: :highest(3) }],
  },
}
