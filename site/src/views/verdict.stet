import ../odds/average { Average }
import ../session
import ../words

// The one thing that the group wants to know: how much better or worse the house rule is.
pub view Verdict() {
  <header class="verdict">
    <p class="worth">{words.signed(session.average_gain.nearest_whole())}</p>
    <hgroup aria-live="polite">
      <h2>{headline(session.average_gain)}</h2>
      <p>{detail()}</p>
    </hgroup>
  </header>
}

fn headline(gain: Average) -> Text {
  bonus = gain.nearest_whole()
  if bonus == 0 {
    return "On average, the house rule is nearest to no bonus at all"
  }

  "On average, the house rule is nearest to a flat {words.signed(bonus)}"
}

fn detail() -> Text {
  before = Average(session.old_odds).to_two_places()
  after = Average(session.house_odds).to_two_places()
  change = session.average_gain.abs().to_two_places()
  amount = if change == "0.00" { "less than 0.01" } else { change }
  match session.average_gain.sign() {
    0 => "Both rules average {before}."
    1 => "It raises the average by {amount}, from {before} to {after}."
    else => "It lowers the average by {amount}, from {before} to {after}."
  }
}
