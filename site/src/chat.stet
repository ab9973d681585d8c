// Writes the odds around the target as plain text, for the group's chat.
import ./odds/distribution { Distribution }
import ./rules/notation
import ./setup { Setup }
import ./success { TargetTies }
import ./words

// The odds are those of the setup's two rules, which can be slow to work out again.
pub fn write(setup: Setup, old_odds: Distribution, house_odds: Distribution, link: Str) -> Text {
  ties = setup.target_ties
  var lines: List<Text> = [
    "Old rule: {notation.write(setup.old_rule)}",
    "House rule: {notation.write(setup.house_rule)}",
    "A tie with the target {ties.verb}.",
  ]

  for target in setup.target - 2..=setup.target + 2 {
    (was, now) = (figure(old_odds, target, ties), figure(house_odds, target, ties))
    lines.push("Target {words.number(target)}: old {was}, house {now}")
  }

  lines.push(link)
  lines.join("\n")
}

pub fn figure(odds: Distribution, target: Int, ties: TargetTies) -> Text {
  ties.outcome(odds, target).win.whole_percent()
}
