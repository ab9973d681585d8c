// The page's state, and the chances that follow from it.
import router
import widgets/toasts
import ./link
import ./odds/average
import ./odds/contest { Ties }
import ./odds/distribution { Distribution }
import ./rules/chances
import ./rules/rule { Rule }
import ./scale { Scale }
import ./setup { Parts, Percent, Roller, Setup, Side, Target }
import ./success { TargetTies }
import ./typing { Event, Typing }

pub const damaged_link = "That link is damaged, so this is the usual example."

// This is what the address holds, and so what a link, a reload, Back and Undo work from.
pub var saved = setup_in_address()
pub var typing = Typing()

// This differs only while refused notation has a preview. All the odds here are for its rules.
pub live shown = @typing.shown(@saved)

// The rules' cards are keyed by this, so that a new setup clears a bonus that's half typed in
// them.
pub var loads = 0

// Each rule has a live value of its own, so that its chances are worked out only when it changes.
live old_rule = @shown.old_rule
live house_rule = @shown.house_rule
live opponent = @shown.opponent

pub live old_odds = chances.of_rule(@old_rule)
pub live house_odds = chances.of_rule(@house_rule)
pub live opponent_odds = chances.of_rule(@opponent)
pub live average_gain = average.gain(@old_odds, @house_odds)
pub live scale = Scale.between(@old_rule, @house_rule)
pub live unit = @scale.shared_unit()

task report_damaged_link {
  if link.is_damaged(router.query) { toasts.show(damaged_link, kind: :warning, duration: 0s) }
}

task follow_back_and_forward {
  restart on router.url

  if router.arrival is :back_forward { show(setup_in_address()) }
}

task follow_in_address {
  restart on @saved

  if @saved != setup_in_address() { update_address() }
}

fn setup_in_address() -> Setup { link.read(router.query) else Setup {} }

pub fn update_address() { router.replace(link.write(@saved)) }

pub fn shown_rule(side: Side) -> Rule {
  match side {
    :old_rule => @old_rule
    :house_rule => @house_rule
  }
}

pub fn odds(side: Side) -> Distribution {
  match side {
    :old_rule => @old_odds
    :house_rule => @house_odds
  }
}

pub fn tell_card(roller: Roller, event: Event) {
  chosen = @typing.hear(roller, event, @saved)
  if chosen != @saved.rule(roller) { @saved = @saved.with_rule(roller, chosen) }
}

pub fn end_preview() { @typing.end_preview() }

pub fn set_target(target: Target) { @saved.target = target }
pub fn set_target_ties(ties: TargetTies) { @saved.target_ties = ties }
pub fn set_wanted(wanted: Percent) { @saved.wanted = wanted }
pub fn set_opposed_ties(ties: Ties) { @saved.opposed_ties = ties }

pub fn copy_old_rule() {
  load(
    :house_rule,
    Setup { house_rule: @saved.old_rule },
    "The house rule is now the same as the old one.",
  )
}

// Takes some parts from another setup, and offers to put those back.
pub action load(parts: Parts, source: Setup, notice: Text) {
  overlap if running

  before = @saved
  step_to(@saved.replacing(parts, source))
  if await toasts.show_with_button(notice, "Undo") { step_to(@saved.replacing(parts, before)) }
}

// The address is the only copy of the host's work, so it's left in the history for Back to find.
fn step_to(chosen: Setup) {
  if chosen != @saved {
    update_address()
    router.step(link.write(chosen))
  }

  show(chosen)
}

fn show(chosen: Setup) {
  @saved = chosen
  @typing = Typing()
  @loads += 1
}
