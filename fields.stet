// Reads and writes the text of the hexadecimal field and the number fields.
import unicode
import ./channels { Channel }
import ./color { ColorEntry, Hsva, Rgba }
import ./css

pub type Field = hex | number(Channel)

// Text is incomplete if more digits could finish it, or if it's CSS whose bracket isn't yet closed.
pub type TextStatus = valid | incomplete | invalid

pub type NumberEntry = number(Int) | incomplete | invalid

// Writes a color as "#rrggbb" if it's opaque, and otherwise as "#rrggbbaa".
pub fn hex_text(color: Rgba) -> Text {
  claim spells(hex_digits(result), color)
  claim hex_digits(result).size == if color.alpha == 255 { 6 } else { 8 }

  opaque = "#{Int(color.red).hex(2)}{Int(color.green).hex(2)}{Int(color.blue).hex(2)}"
  text = if color.alpha == 255 { opaque } else { "{opaque}{Int(color.alpha).hex(2)}" }
  prove hex_digits(text) == text.bytes[1..]
  text
}

pub fn number_text(number: Size) -> Text {
  claim unicode.trim(result).bytes.parse_digits(10) == number

  "{number}"
}

// What's left of the hexadecimal field's text without the spaces around it and its "#".
pub fn hex_digits(text: Str) -> [u8] { unicode.trim(text).trim_prefix("#").bytes }

// Reads the hexadecimal field. CSS counts as the six or eight digits that it stands for.
pub fn read_color(text: Str, has_opacity: Bool) -> ColorEntry {
  entry = read_hex(hex_digits(text), has_opacity)
  if entry != :invalid { return entry }

  match css.read(unicode.trim(text).bytes) {
    :color(color) if has_opacity or color.alpha == 255 => :color(color)
    :incomplete => :incomplete
    :color(_) | :invalid => :invalid
  }
}

// Four or eight digits end with an opacity, and aren't a color to a picker that has none.
fn read_hex(digits: [u8], has_opacity: Bool) -> ColorEntry {
  claim (result is :color(_)) == (are_hex(digits) and is_color_size(digits.size, has_opacity))
  claim if result is :color(color) { spells(digits, color) }

  longest = if has_opacity { 8 } else { 6 }
  if digits.size > longest or digits.any(digit => digit.to_digit(16) is none) { return :invalid }
  match digits {
    [r, g, b] => :color(Rgba { red: byte(r, r), green: byte(g, g), blue: byte(b, b), alpha: 255 })
    [r, g, b, a] if has_opacity =>
      :color(Rgba { red: byte(r, r), green: byte(g, g), blue: byte(b, b), alpha: byte(a, a) })
    [r1, r2, g1, g2, b1, b2] =>
      :color(Rgba { red: byte(r1, r2), green: byte(g1, g2), blue: byte(b1, b2), alpha: 255 })
    [r1, r2, g1, g2, b1, b2, a1, a2] => :color(Rgba {
      red: byte(r1, r2),
      green: byte(g1, g2),
      blue: byte(b1, b2),
      alpha: byte(a1, a2),
    })
    else => :incomplete
  }
}

fn byte(high: u8, low: u8) -> u8 {
  require high.to_digit(16) is not none, low.to_digit(16) is not none

  u8((high.to_digit(16) else never) * 16 + (low.to_digit(16) else never))
}

// A number that's too large is invalid. Clamping it would report a color that nobody typed.
pub fn read_number(text: Str, channel: Channel) -> NumberEntry {
  claim if result is :number(number) { 0 <= number <= channel.maximum }
  claim every number in 0..=channel.maximum {
    (result is :number(read) and read == number)
      == (unicode.trim(text).bytes.parse_digits(10) == number)
  }

  digits = unicode.trim(text).bytes
  if digits.is_empty() { return :incomplete }
  number = digits.parse_digits(10) else return :invalid
  if number <= channel.maximum { :number(number) } else { :invalid }
}

pub fn status(field: Field, text: Str, has_opacity: Bool) -> TextStatus {
  claim (result == :valid) == match field {
    :hex => (are_hex(hex_digits(text)) and is_color_size(hex_digits(text).size, has_opacity))
      or (css.read(unicode.trim(text).bytes) is :color(color)
        and (has_opacity or color.alpha == 255))
    :number(channel) =>
      unicode.trim(text).bytes.parse_digits(10) is some(number) and number <= channel.maximum
  }

  match field {
    :hex => match read_color(text, has_opacity) {
      :color(_) => :valid
      :incomplete => :incomplete
      :invalid => :invalid
    }
    :number(channel) => match read_number(text, channel) {
      :number(_) => :valid
      :incomplete => :incomplete
      :invalid => :invalid
    }
  }
}

spec fn are_hex(digits: [u8]) -> Bool {
  every digit in digits { digit_of(digit) < 16 }
}

spec fn is_color_size(size: Int, has_opacity: Bool) -> Bool {
  size is 3 | 6 or (has_opacity and size is 4 | 8)
}

// Whether these digits stand for this color in CSS.
pub spec fn spells(digits: [u8], color: Rgba) -> Bool {
  are_hex(digits)
    and if digits.size is 3 | 4 {
      color.red == 17 * digit_of(digits[0])
        and color.green == 17 * digit_of(digits[1])
        and color.blue == 17 * digit_of(digits[2])
        and color.alpha == if digits.size == 3 { 255 } else { 17 * digit_of(digits[3]) }
    } else {
      digits.size is 6 | 8
        and color.red == 16 * digit_of(digits[0]) + digit_of(digits[1])
        and color.green == 16 * digit_of(digits[2]) + digit_of(digits[3])
        and color.blue == 16 * digit_of(digits[4]) + digit_of(digits[5])
        and color.alpha
          == if digits.size == 6 { 255 } else { 16 * digit_of(digits[6]) + digit_of(digits[7]) }
    }
}

// Whether the hexadecimal field's text stands for this color.
pub spec fn stands_for(text: Str, color: Rgba, has_opacity: Bool) -> Bool {
  (spells(hex_digits(text), color) and is_color_size(hex_digits(text).size, has_opacity))
    or (css.read(unicode.trim(text).bytes) == :color(color) and (has_opacity or color.alpha == 255))
}

// If a field's text stands for a color or a reading at all, it's exactly this color's.
pub spec fn is_shown_by(field: Field, text: Str, color: Hsva, has_opacity: Bool) -> Bool {
  match field {
    :hex => every spelled: Rgba {
      if stands_for(text, spelled, has_opacity) { spelled == color.rgba() }
    }
    :number(channel) => read_number(text, channel) is not :number(number)
      or number == channels.reading(color, channel)
  }
}
