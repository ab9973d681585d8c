// House rules that groups really do argue about.
import ./rules/notation
import ./rules/rule { Rule }
import ./setup { Setup, Target }

pub table Example | title: Str                 | old_rule: Str | house_rule: Str  | target: Target {
  heroes          | "Kinder ability scores"    | "3d6"         | "4d6ro1kh3"      | 14
  flanking        | "Flanking gives advantage" | "1d20 + 5"    | "2d20kh1 + 5"    | 16
  exhaustion      | "Tired means disadvantage" | "1d20 + 3"    | "2d20kl1 + 3"    | 12
  bell_curve      | "A bell curve for the d20" | "1d20"        | "3d6"            | 15
  blessing        | "A blessing adds a d4"     | "1d20 + 5"    | "1d20 + 1d4 + 5" | 16
  greatsword      | "Reroll weak damage"       | "2d6 + 3"     | "2d6ro<=2 + 3"   | 11
  exploding       | "Sixes explode"            | "2d6"         | "2d6!2"          | 10
  extra_die       | "One more die in the pool" | "5d10!1kh3"   | "6d10!1kh3"      | 25
  double_tens     | "Tens count double"        | "6d10>=7"     | "6d10>=7dbl"     | 3
}

pub fn Example.to_setup(self) -> Setup {
  old_rule = rule_for(@old_rule)
  Setup { old_rule, house_rule: rule_for(@house_rule), target: @target, opponent: old_rule }
}

fn rule_for(text: Str) -> Rule {
  notation.read(text) catch _ { panic("an example is miswritten") }
}
