// Reads and writes the text of the hexadecimal field and the number fields.
import unicode
import ./channels { Channel }
import ./color { Hsv, Rgb }

pub type Field = hex | number(Channel)

// Text is incomplete if more digits could finish it, and invalid if none could.
pub type TextStatus = valid | incomplete | invalid

// A shorthand, such as "#f80", is a color, but may also be the first half of another.
pub type HexEntry = color(Rgb) | shorthand(Rgb) | incomplete | invalid
pub type NumberEntry = number(Int) | incomplete | invalid

// Writes a color as "#rrggbb".
pub fn hex_text(color: Rgb) -> Text {
  claim spells(hex_digits(result), color)

  "#{Int(color.red).hex(2)}{Int(color.green).hex(2)}{Int(color.blue).hex(2)}"
}

pub fn number_text(number: Size) -> Text {
  claim unicode.trim(result).bytes.parse_digits(10) == number

  "{number}"
}

// What's left of the hexadecimal field's text without the spaces around it and its "#".
pub fn hex_digits(text: Str) -> [u8] { unicode.trim(text).trim_prefix("#").bytes }

pub fn read_hex(digits: [u8]) -> HexEntry {
  claim (result is :color(_)) == (digits.size == 6 and are_hex(digits))
  claim (result is :shorthand(_)) == (digits.size == 3 and are_hex(digits))
  claim if result is :color(color) | :shorthand(color) { spells(digits, color) }

  if digits.size > 6 or digits.any(digit => digit.to_digit(16) is none) { return :invalid }
  match digits {
    [r, g, b] => :shorthand(Rgb { red: byte(r, r), green: byte(g, g), blue: byte(b, b) })
    [r1, r2, g1, g2, b1, b2] =>
      :color(Rgb { red: byte(r1, r2), green: byte(g1, g2), blue: byte(b1, b2) })
    else => :incomplete
  }
}

fn byte(high: u8, low: u8) -> u8 {
  require high.to_digit(16) is not none, low.to_digit(16) is not none

  u8((high.to_digit(16) else never) * 16 + (low.to_digit(16) else never))
}

// A number that's too large is invalid. Clamping it would report a color that nobody typed.
pub fn read_number(text: Str, channel: Channel) -> NumberEntry {
  claim if result is :number(number) { 0 <= number <= channel.maximum }
  claim every number in 0..=channel.maximum {
    (result is :number(read) and read == number)
      == (unicode.trim(text).bytes.parse_digits(10) == number)
  }

  digits = unicode.trim(text).bytes
  if digits.is_empty() { return :incomplete }
  number = digits.parse_digits(10) else return :invalid
  if number <= channel.maximum { :number(number) } else { :invalid }
}

pub fn status(field: Field, text: Str) -> TextStatus {
  claim (result == :valid) == match field {
    :hex => are_hex(hex_digits(text)) and hex_digits(text).size is 3 | 6
    :number(channel) =>
      unicode.trim(text).bytes.parse_digits(10) is some(number) and number <= channel.maximum
  }

  match field {
    :hex => match read_hex(hex_digits(text)) {
      :color(_) | :shorthand(_) => :valid
      :incomplete => :incomplete
      :invalid => :invalid
    }
    :number(channel) => match read_number(text, channel) {
      :number(_) => :valid
      :incomplete => :incomplete
      :invalid => :invalid
    }
  }
}

spec fn are_hex(digits: [u8]) -> Bool {
  every digit in digits { digit_of(digit) < 16 }
}

// Whether these digits stand for this color in CSS.
pub spec fn spells(digits: [u8], color: Rgb) -> Bool {
  are_hex(digits)
    and if digits.size == 3 {
      color.red == 17 * digit_of(digits[0])
        and color.green == 17 * digit_of(digits[1])
        and color.blue == 17 * digit_of(digits[2])
    } else {
      digits.size == 6
        and color.red == 16 * digit_of(digits[0]) + digit_of(digits[1])
        and color.green == 16 * digit_of(digits[2]) + digit_of(digits[3])
        and color.blue == 16 * digit_of(digits[4]) + digit_of(digits[5])
    }
}

// If a field's text stands for a color or a reading at all, it's exactly this color's.
pub spec fn is_shown_by(field: Field, text: Str, color: Hsv) -> Bool {
  match field {
    :hex => every spelled: Rgb {
      if spells(hex_digits(text), spelled) { spelled == color.rgb() }
    }
    :number(channel) => read_number(text, channel) is not :number(number)
      or number == channels.reading(color, channel)
  }
}
