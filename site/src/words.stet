// Puts numbers and rules into plain words.

pub fn number(value: Int) -> Text {
  if value < 0 { "−{-value}" } else { "{value}" }
}

pub fn signed(value: Int) -> Text {
  if value < 0 { number(value) } else { "+{value}" }
}
