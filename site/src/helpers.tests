import test_tabs { BrowserTab, open_tab }

// No rule can score more hits than this one's 699.
pub const most_hits = "20d10!5>=8f1dbl+20d10!5>=8dbl+20d10!5>=8f1+99"

// The address of a first visit's setup, with just the given parts changed. It's spelled out here,
// and not by link.stet, so that the tests notice if links that were already sent stop working.
pub fn address(
  old_rule: Str = "3d6",
  house_rule: Str = "4d6ro1kh3",
  target: Int = 14,
  tie: Str = "win",
  wanted: Str = "65.00",
  foe: Str = "3d6",
  foe_tie: Str = "draw",
) -> Text {
  rules = "old={old_rule}&house={house_rule}"
  rest = "target={target}&tie={tie}&wanted={wanted}&foe={foe}&foe_tie={foe_tie}"
  "/?{rules}&{rest}".replace("+", "%2B")
}

pub table Field | label: Str {
  old_rule      | "Old rule notation"
  house_rule    | "House rule notation"
  opponent      | "Opponent notation"
}

// The address that the page writes for a rule in each Field, in their order.
pub fn address_of(rules: [Text]) -> Text {
  address(old_rule: rules[0], house_rule: rules[1], foe: rules[2]).replace(">=", "%3E%3D")
}

// Opens, in a friend's browser, the link at the end of what was last copied.
pub fn open_copied_link(tab: BrowserTab) -> BrowserTab {
  query = tab.copied()?.cut('?').1 else panic("no link was copied")
  open_tab("/?{query}", browser: "friend")
}
