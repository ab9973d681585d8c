// Whether two rules' results are totals or hits, and the words that go with each.
import ./rules/rule { Rule }
import ./words

// Rules are `unlike` if one's results are hits and the other's have none in them, and then no flat
// bonus could turn one into the other. A rule that mixes the two is alike with any, as totals.
pub type Scale = alike(Unit) | unlike(old_unit: Unit, house_unit: Unit)

pub fn Scale.between(old_rule: Rule, house_rule: Rule) -> Scale {
  if old_rule.counts_hits() and house_rule.counts_hits() { return :alike(:hits) }
  if old_rule.counts_hits() and house_rule.is_all_summed() { return :unlike(:hits, :totals) }
  if old_rule.is_all_summed() and house_rule.counts_hits() { return :unlike(:totals, :hits) }
  :alike(:totals)
}

// The unit for a number that could be either rule's, as on the chart.
pub fn Scale.shared_unit(self) -> Unit {
  if self is :alike(unit) { unit } else { :totals }
}

pub table Unit | axis_label: Str? | chart_subject: Str                  | no_bonus: Str {
  totals       | none             | "each result's chance"              | "no bonus at all"
  hits         | "Hits"           | "the chance of each number of hits" | "no bonus hits at all"
}

pub fn Unit.result(self, total: Int) -> Text { words.number(total) + @noun_after(total) }

pub fn Unit.bonus(self, bonus: Int) -> Text {
  if bonus == 0 { @no_bonus } else { "a flat {words.signed(bonus)}{@noun_after(bonus)}" }
}

pub fn Unit.average(self, figure: Str) -> Text {
  if self is :hits { "{figure} hits" } else { figure }
}

// Beside hits, a total has to say what it is too.
pub fn Unit.named_average(self, figure: Str) -> Text {
  if self is :totals { "a total of {figure}" } else { @average(figure) }
}

fn Unit.noun_after(self, count: Int) -> Text {
  if self is :hits { " {words.hit_or_hits(count)}" } else { "" }
}
