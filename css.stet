// Reads a color that's pasted from CSS, as "rgba(255, 136, 0, 0.3)" or "rgb(255 136 0 / 30%)".
import ./color { Rgba }

pub type CssEntry = color(Rgba) | incomplete | invalid

// What's inside the brackets isn't judged until they're closed.
pub fn read(text: [u8]) -> CssEntry {
  (name, after_name) = text.cut('(')
  if name.is_empty() or not "rgba".bytes.starts_with_no_case_ascii(name) { return :invalid }
  opened = after_name else return :incomplete
  if name.size < "rgb".size { return :invalid }

  (inside, after_brackets) = opened.cut(')')
  rest = after_brackets else return :incomplete
  if rest.is_empty() and read_parts(inside) is some(color) { :color(color) } else { :invalid }
}

// There are commas throughout, or else spaces and a slash. A separator that's out of place stays in
// one of the parts, which then isn't a number.
fn read_parts(inside: [u8]) -> Rgba? {
  (numbers, opacity) = inside.cut('/')
  match inside.split_n(',', 4) {
    [red, green, blue] => read_color(red, green, blue, none)
    [red, green, blue, last] => read_color(red, green, blue, last)
    else => {
      [red, green, blue] = numbers.words_n(3) else return none
      read_color(red, green, blue, opacity)
    }
  }
}

fn read_color(red: [u8], green: [u8], blue: [u8], opacity: [u8]?) -> Rgba? {
  alpha = if opacity is some(text) { try read_opacity(text.trim()) } else { u8(255) }
  Rgba { red: try read_byte(red), green: try read_byte(green), blue: try read_byte(blue), alpha }
}

fn read_byte(text: [u8]) -> u8? { u8.of(try text.trim().parse_digits(10)) }

fn read_opacity(text: [u8]) -> u8? {
  (number, opaque) = if text.strip_suffix("%") is some(percent) {
    (percent, 100)
  } else {
    (text, 1)
  }

  (before_point, after_point) = number.cut('.')
  places = after_point else return nearest_byte(try number.parse_digits(10), "", opaque)
  if places.is_empty() or not places.all(digit => digit.is_digit()) { return none }

  whole = if before_point.is_empty() { 0 } else { try before_point.parse_digits(10) }
  nearest_byte(whole, places, opaque)
}

// Scales a decimal from 0 to `opaque` to a byte, with halves going up, or returns none if it's
// larger. This multiplies by hand, since a float would take 0.29999999999999999 for 0.3.
fn nearest_byte(whole: Int, places: [u8], opaque: Int) -> u8? {
  require whole >= 0, opaque is 1 | 100, places.all(digit => digit.is_digit())

  if whole > opaque or (whole == opaque and places.any(digit => digit != '0')) { return none }

  var carry = 0
  for digit in reverse places { carry = (Int(digit - '0') * 510 + carry) / 10 }
  half_bytes = (whole * 510 + carry) / opaque
  u8((half_bytes + 1) / 2)
}
