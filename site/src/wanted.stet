// Reads and writes the chance that the host wants, as she would type it.
import unicode
import ./setup { Hundredths, Percent }

pub fn read(text: Str) -> Percent? {
  plain = respelled(text)
  signed = unicode.trim(plain)
  number = unicode.trim(signed.strip_suffix("%") else signed)

  // Even zeros count as decimals, since "1,000" may mean a thousand.
  decimals = number.cut('.').1 else ""
  if decimals.size > 2 and decimals.bytes[..3].all(byte => byte.is_digit()) { return none }
  Percent.of(try Hundredths.read(number))
}

// Gives any script's digits and marks in ASCII, without the hidden ones that set a direction.
fn respelled(text: Str) -> Text {
  var plain = ""
  for char in text.chars {
    match char {
      ',' | '٫' | '．' => plain.push('.')
      '−' | '－' => plain.push('-')
      '\u{61c}' | '\u{200e}' | '\u{200f}' | '\u{feff}' => continue
      else => if unicode.digit_value(char) is some(digit) {
        plain.add("{digit}")
      } else {
        plain.push_char(char)
      }
    }
  }

  plain
}

// Leaves off the zeros at the end, as in "65%" and "12.5%".
pub fn write(chance: Percent) -> Text {
  digits = "{chance}"
  "{digits.strip_suffix(".00") else digits.strip_suffix("0") else digits}%"
}
