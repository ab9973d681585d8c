// Puts numbers and rules into plain words.

pub fn number(value: Int) -> Text {
  if value < 0 { "−{-value}" } else { "{value}" }
}

pub fn signed(value: Int) -> Text {
  if value < 0 { number(value) } else { "+{value}" }
}

pub fn faces_up_to(face: Int) -> Text {
  match face {
    1 => "1s"
    2 => "1s and 2s"
    else => "1s to {face}s"
  }
}
