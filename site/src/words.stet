// Writes numbers as the page shows them.
import big { Nat }

pub fn number(value: Int) -> Text {
  claim result == (if value < 0 { "−" } else { "" }).bytes + decimal(value.abs())

  if value < 0 { "−{-value}" } else { "{value}" }
}

pub fn signed(value: Int) -> Text {
  claim result == (if value < 0 { "−" } else { "+" }).bytes + decimal(value.abs())

  if value < 0 { number(value) } else { "+{value}" }
}

pub fn hits(count: Int) -> Text { "{number(count)} {hit_or_hits(count)}" }

pub fn hit_or_hits(count: Int) -> Str {
  if count is 1 | -1 { "hit" } else { "hits" }
}

pub fn face_or_more(face: Int, sides: Int) -> Text {
  if face == sides { "{face}" } else { "{face} or more" }
}

pub fn faces_up_to(face: Int) -> Text {
  match face {
    1 => "1s"
    2 => "1s and 2s"
    else => "1s to {face}s"
  }
}

pub fn with_commas(count: Nat) -> Text {
  digits = count.decimal()
  var text = ""
  for at, digit in digits.bytes {
    if at > 0 and (digits.size - at) % 3 == 0 { text.push(',') }
    text.push_char(Char(digit))
  }

  text
}
