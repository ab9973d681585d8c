// Keeps a whole setup in the page's address, so that it can be bookmarked or sent to the group.
import ./odds/contest { Ties }
import ./rules/notation
import ./rules/rule { Rule }
import ./setup { Hundredths, Percent, Setup, Target }
import ./success { TargetTies }

pub fn write(setup: Setup) -> Href {
  (was, now, foe) = (compact(setup.old_rule), compact(setup.house_rule), compact(setup.opponent))
  (target, tie, wanted) = (setup.target, setup.target_ties.name, "{setup.wanted}")
  foe_tie = setup.opposed_ties.name
  "?old={was}&house={now}&target={target}&tie={tie}&wanted={wanted}&foe={foe}&foe_tie={foe_tie}"
}

// Returns none if any part is missing or wrong, since odds for half of a link would mislead.
pub fn read(query: fn(Str) -> Text?) -> Setup? {
  Setup {
    old_rule: try read_rule(try query("old")),
    house_rule: try read_rule(try query("house")),
    target: try Target.of(try query("target")?.to_int()),
    target_ties: try TargetTies.from_name(try query("tie")),
    wanted: try Percent.of(try Hundredths.read(try query("wanted"))),
    opponent: try read_rule(try query("foe")),
    opposed_ties: try Ties.from_name(try query("foe_tie")),
  }
}

const part_names: List<Text> = ["old", "house", "target", "tie", "wanted", "foe", "foe_tie"]

// An address that has none of a link's parts is a plain visit.
pub fn is_damaged(query: fn(Str) -> Text?) -> Bool {
  read(query) is none and part_names.any(name => query(name) is not none)
}

fn compact(rule: Rule) -> Text { notation.write(rule).replace(" ", "") }

fn read_rule(text: Str) -> Rule? {
  notation.read(text) catch _ { return none }
}
