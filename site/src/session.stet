// The page's state, and the chances that follow from it.
import router
import widgets/toasts
import ./link
import ./odds/average
import ./odds/contest { Ties }
import ./odds/distribution { Distribution }
import ./rules/chances
import ./rules/rule { Rule, Scale }
import ./setup { Parts, Percent, Roller, Setup, Side, Target }

pub const damaged_link = "That link is damaged, so this is the usual example."

pub var setup = setup_in_address()

// While refused notation is being typed, the page goes on showing the last rule that it passed
// through. That one is kept out of `setup`, so that no link, reload or Undo can bring it back.
var preview: (Roller, Rule)? = none

pub live shown_setup = if @preview is some((roller, passed)) {
  @setup.with_rule(roller, passed)
} else {
  @setup
}

// The rules' cards are keyed by this, so that a new setup clears anything that's half typed in
// them.
pub var loads = 0

// Each rule has a live value of its own, so that its chances are worked out only when it changes.
live old_rule = @shown_setup.old_rule
live house_rule = @shown_setup.house_rule
live opponent = @shown_setup.opponent

pub live old_odds = chances.of_rule(@old_rule)
pub live house_odds = chances.of_rule(@house_rule)
pub live opponent_odds = chances.of_rule(@opponent)
pub live average_gain = average.gain(@old_odds, @house_odds)
pub live scale = Scale.between(@old_rule, @house_rule)

task report_damaged_link {
  if link.is_damaged(router.query) { toasts.show(damaged_link, kind: :warning, duration: 0s) }
}

task follow_back_and_forward {
  restart on router.url

  if router.arrival is :back_forward { show(setup_in_address()) }
}

task follow_in_address {
  restart on @setup

  if @setup != setup_in_address() { update_address() }
}

fn setup_in_address() -> Setup { link.read(router.query) else Setup {} }

pub fn update_address() { router.replace(link.write(@setup)) }

pub fn rule(side: Side) -> Rule {
  match side {
    :old_rule => @old_rule
    :house_rule => @house_rule
  }
}

pub fn odds(side: Side) -> Distribution {
  match side {
    :old_rule => @old_odds
    :house_rule => @house_odds
  }
}

pub fn set_rule(roller: Roller, chosen: Rule) {
  @setup = @setup.with_rule(roller, chosen)
  end_preview()
}

// Puts back an earlier rule, though the page shows the present one until the preview ends.
pub fn take_back(roller: Roller, earlier: Rule) {
  @preview = (roller, @shown_setup.rule(roller))
  @setup = @setup.with_rule(roller, earlier)
}

pub fn end_preview() { @preview = none }

pub fn set_target(target: Target) { @setup.target = target }
pub fn set_target_ties(ties: Ties) { @setup.target_ties = ties }
pub fn set_wanted(wanted: Percent) { @setup.wanted = wanted }
pub fn set_opposed_ties(ties: Ties) { @setup.opposed_ties = ties }

pub fn copy_old_rule() {
  load(
    :house_rule,
    Setup { house_rule: @setup.old_rule },
    "The house rule is now the same as the old one.",
  )
}

// Takes some parts from another setup, and offers to put those back.
pub action load(parts: Parts, source: Setup, notice: Text) {
  overlap if running

  before = @setup
  step_to(@setup.replacing(parts, source))
  if await toasts.show_with_button(notice, "Undo") { step_to(@setup.replacing(parts, before)) }
}

// The address is the only copy of the host's work, so it's left in the history for Back to find.
fn step_to(chosen: Setup) {
  if chosen != @setup {
    update_address()
    router.step(link.write(chosen))
  }

  show(chosen)
}

fn show(chosen: Setup) {
  @setup = chosen
  end_preview()
  @loads += 1
}
