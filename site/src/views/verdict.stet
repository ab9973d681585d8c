import ../odds/average { Average }
import ../session
import ../setup { Side }
import ../words

// The one thing that the group wants to know: how much better or worse the house rule is.
pub view Verdict() {
  <header class="verdict">
    if session.scale is not :unlike {
      <p class="worth">{words.signed(session.average_gain.nearest_whole())}</p>
    }
    <hgroup aria-live="polite">
      <h2>{headline(session.average_gain)}</h2>
      <p>{detail()}</p>
    </hgroup>
  </header>
}

fn headline(gain: Average) -> Text {
  if session.scale is :unlike {
    return "Only one rule counts hits, so a flat bonus means nothing"
  }

  bonus = gain.nearest_whole()
  nearest = match session.scale {
    :hits if bonus == 0 => "no bonus hits at all"
    :hits => "a flat {words.signed(bonus)} {words.hit_or_hits(bonus)}"
    _ if bonus == 0 => "no bonus at all"
    else => "a flat {words.signed(bonus)}"
  }

  "On average, the house rule is nearest to {nearest}"
}

fn detail() -> Text {
  before = Average(session.old_odds).to_two_places()
  after = Average(session.house_odds).to_two_places()
  if session.scale is :unlike {
    return "The old rule averages {in_units(:old_rule, before)}, and the house rule {in_units(:house_rule, after)}."
  }

  unit = if session.scale is :hits { " hits" } else { "" }
  change = session.average_gain.abs().to_two_places()
  amount = if change == "0.00" { "less than 0.01" } else { change }
  match session.average_gain.sign() {
    0 => "Both rules average {before}{unit}."
    1 => "It raises the average by {amount}, from {before} to {after}{unit}."
    else => "It lowers the average by {amount}, from {before} to {after}{unit}."
  }
}

fn in_units(side: Side, average: Str) -> Text {
  if session.shown_rule(side).counts_hits() { "{average} hits" } else { "a total of {average}" }
}
