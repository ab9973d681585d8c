// Typing a rule: every state that a rule's card can be in, and every event that moves it on.
//
// The page follows each notation that's accepted as it's typed, so on its way to the refused
// "7d100" it passes through 7d10, which the host never meant. That's why there are three rules:
//
// - The saved rule is the one that a link, a reload, Back and Undo would find.
// - The fallback is the rule from before the typing. Refused text makes it the saved rule at once.
// - The preview is the last rule that refused text passed through. It's shown in place of the saved
//   one, so that the odds don't jump back and forth in mid-word, but only until the next event.
//
// Two things come from outside the cards. A new setup, as from an example, Undo or Back, starts all
// of this afresh, and "Copy for chat" ends the preview.
import ./rules/editing { Change }
import ./rules/notation
import ./rules/rule { Rule }
import ./setup { Roller, Setup }

// What a card has in its notation field and its notice.
pub type Entry =
  | tidy  // The field has the rule's own notation, and there's no notice.
  | accepted(text: Text)  // The text is left as it was typed until the host has finished.
  | refused(text: Text, reason: Text)  // The text stays for her to correct.
  | refused_control(reason: Text)  // The field is tidy, and the notice is about a control.

// What the host, or the page, does to a card.
pub type Event =
  | write(text: Text)
  | enter
  // Tab is heard before the field is left, or it might pick a control that only the preview has.
  | tab
  | leave
  // The preview outlasts a press that leaves the field. Another rule can move the controls, and one
  // that moved before the release would miss its click.
  | leave_by_press
  | release
  // This is Escape, or a press on the notice.
  | dismiss
  | use_control(change: Change)
  | remove_card

// The fallback is set by the first key since she entered the field, or last pressed Enter there.
type Card { entry: Entry = :tidy, fallback: Rule? = none }

// Several cards can have refused text at once, but only the one that she's typing in has a preview.
pub type Typing { cards: Map<Roller, Card>, preview: (Roller, Rule)? }

pub fn Typing.new() -> Typing { Typing { cards: Map(), preview: none } }

// Moves a card on by one event, and returns the rule that's now to be saved for it.
pub fn Typing.hear(edit self, roller: Roller, event: Event, saved: Setup) -> Rule {
  (saved_rule, shown_rule) = (saved.rule(roller), @shown(saved).rule(roller))
  if event is not :leave_by_press { @end_preview() }

  edit card = @cards.get_or_insert(roller, Card {})
  match event {
    :write(text) => {
      fallback = card.fallback else shown_rule
      card.fallback = fallback
      card.entry = :accepted(text)
      return notation.read(text) catch refusal {
        card.entry = :refused(text, refusal.reason)
        @preview = (roller, shown_rule)
        fallback
      }
    }
    // A control acts on the saved rule, even if it was drawn for the preview. So it changes the
    // group that's in the same place there, and does nothing if there isn't one.
    :use_control(change) => if change.fits(saved_rule) {
      card.entry = :tidy
      return editing.changed(saved_rule, change) catch refusal {
        card.entry = :refused_control(refusal.reason)
        saved_rule
      }
    }
    :enter => card.fallback = none
    :leave | :leave_by_press => {
      card.fallback = none
      if card.entry is :accepted(_) { card.entry = :tidy }
    }
    :dismiss => card.entry = :tidy
    :remove_card => card = Card {}
    :tab | :release => {}
  }

  saved_rule
}

pub fn Typing.end_preview(edit self) { @preview = none }

pub fn Typing.shown(self, saved: Setup) -> Setup {
  if @preview is some((roller, passed)) { saved.with_rule(roller, passed) } else { saved }
}

pub fn Typing.entry(self, roller: Roller) -> Entry { @cards.get(roller)?.entry else :tidy }

pub fn Entry.typed_text(self) -> Text? {
  if self is :accepted(text) | :refused(text, _) { text } else { none }
}

pub fn Entry.problem(self) -> Text? {
  if self is :refused(_, reason) | :refused_control(reason) { reason } else { none }
}
