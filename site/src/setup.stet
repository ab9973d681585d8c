// Everything that the host can choose. All else on the page is worked out from this.
import ./odds/chance { Chance }
import ./odds/contest { Ties }
import ./rules/pool { Pool }
import ./rules/rule { Rule }
import ./success { TargetTies }

// This is beyond what any rule can roll.
pub const max_target = 999

pub type Target = Int where -max_target <= it <= max_target
pub type Hundredths = Decimal(2)
pub type Percent = Hundredths where 0 <= it <= 100

pub table Side | title: Str {
  old_rule     | "Old rule"
  house_rule   | "House rule"
}

// Whose rule a card edits.
pub type Roller = player(Side) | opponent

pub data Setup {
  old_rule: Rule = Rule { pools: [Pool { count: 3, sides: 6 }] },
  house_rule: Rule = Rule {
    pools: [Pool { count: 4, sides: 6, reroll: :once(1), keep: :highest(3) }],
  },
  target: Target = 14,
  target_ties: TargetTies = :win,
  wanted: Percent = 65,
  opponent: Rule = Rule { pools: [Pool { count: 3, sides: 6 }] },
  opposed_ties: Ties = :draw,
}

pub fn Setup.rule(self, roller: Roller) -> Rule {
  match roller {
    :player(:old_rule) => @old_rule
    :player(:house_rule) => @house_rule
    :opponent => @opponent
  }
}

pub fn Setup.with_rule(self, roller: Roller, rule: Rule) -> Setup {
  match roller {
    :player(:old_rule) => Setup { ..self, old_rule: rule }
    :player(:house_rule) => Setup { ..self, house_rule: rule }
    :opponent => Setup { ..self, opponent: rule }
  }
}

// What one button replaces. The host's rules for ties, and the chance that she wants, always stay.
pub type Parts = house_rule | rolls_and_target

pub fn Setup.replacing(self, parts: Parts, source: Setup) -> Setup {
  match parts {
    :house_rule => Setup { ..self, house_rule: source.house_rule }
    :rolls_and_target => Setup {
      ..self,
      old_rule: source.old_rule,
      house_rule: source.house_rule,
      opponent: source.opponent,
      target: source.target,
    }
  }
}

pub fn Setup.wanted_chance(self) -> Chance {
  claim result.ways.value() == @wanted.units and result.out_of.value() == 100 * 100

  Chance.ratio(u32(@wanted.units), 10_000)
}
