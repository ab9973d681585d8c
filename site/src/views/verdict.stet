import ../odds/average { Average }
import ../scale { Unit }
import ../session
import ../setup { Side }
import ../words

type Wording { worth: Text?, headline: Text, detail: Text }

// The one thing that the group wants to know: how much better or worse the house rule is.
pub view Verdict() {
  live wording = match session.scale {
    :alike(unit) => compared(unit)
    :unlike(old_unit, house_unit) => side_by_side(old_unit, house_unit)
  }

  <header class="verdict">
    if @wording.worth is some(worth) { <p class="worth">{worth}</p> }
    <hgroup aria-live="polite">
      <h2>{@wording.headline}</h2>
      <p>{@wording.detail}</p>
    </hgroup>
  </header>
}

fn compared(unit: Unit) -> Wording {
  gain = session.average_gain
  bonus = gain.nearest_whole()
  (before, after) = (average_of(:old_rule), average_of(:house_rule))
  change = gain.abs().to_two_places()
  amount = if change == "0.00" { "less than 0.01" } else { change }
  Wording {
    worth: words.signed(bonus),
    headline: "On average, the house rule is nearest to {unit.bonus(bonus)}",
    detail: match gain.sign() {
      0 => "Both rules average {unit.average(before)}."
      1 => "It raises the average by {amount}, from {before} to {unit.average(after)}."
      else => "It lowers the average by {amount}, from {before} to {unit.average(after)}."
    },
  }
}

fn side_by_side(old_unit: Unit, house_unit: Unit) -> Wording {
  before = old_unit.named_average(average_of(:old_rule))
  after = house_unit.named_average(average_of(:house_rule))
  Wording {
    worth: none,
    headline: "Only one rule counts hits, so a flat bonus means nothing",
    detail: "The old rule averages {before}, and the house rule {after}.",
  }
}

fn average_of(side: Side) -> Text { Average(session.odds(side)).to_two_places() }
