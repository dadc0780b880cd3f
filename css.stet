// Reads a color that's pasted from CSS, as "rgba(255, 136, 0, 0.3)" or "rgb(255 136 0 / 30%)".
import ./color { ColorEntry, Rgba }

// What's inside the brackets isn't judged until they're closed.
pub fn read(text: [u8]) -> ColorEntry {
  claim if result is not :invalid { text.size > 0 and text[0] is 'r' | 'R' }

  (name, after_name) = text.cut('(')
  if name.is_empty() or not "rgba".bytes.starts_with_no_case_ascii(name) { return :invalid }
  opened = after_name else return :incomplete
  if name.size < "rgb".size { return :invalid }

  (inside, after_brackets) = opened.cut(')')
  rest = after_brackets else return :incomplete
  if rest.is_empty() and read_parts(inside) is some(color) { :color(color) } else { :invalid }
}

// There are commas throughout, or else spaces and a slash. A separator that's out of place stays in
// one of the parts, which then isn't a number.
fn read_parts(inside: [u8]) -> Rgba? {
  (numbers, opacity) = inside.cut('/')
  match inside.split_n(',', 4) {
    [red, green, blue] => read_channels(red, green, blue, none)
    [red, green, blue, last] => read_channels(red, green, blue, last)
    else => {
      [red, green, blue] = numbers.words_n(3) else return none
      read_channels(red, green, blue, opacity)
    }
  }
}

fn read_channels(red: [u8], green: [u8], blue: [u8], opacity: [u8]?) -> Rgba? {
  alpha = if opacity is some(text) { try read_opacity(text.trim()) } else { u8(255) }
  Rgba { red: try read_byte(red), green: try read_byte(green), blue: try read_byte(blue), alpha }
}

fn read_byte(text: [u8]) -> u8? { u8.of(try text.trim().parse_digits(10)) }

fn read_opacity(text: [u8]) -> u8? {
  (number, opaque) = if text.strip_suffix("%") is some(percent) {
    (percent, 100)
  } else {
    (text, 1)
  }

  (before_point, after_point) = number.cut('.')
  places = after_point else return nearest_byte(try number.parse_digits(10), "", opaque)
  if places.is_empty() or not places.all(digit => digit.is_digit()) { return none }

  whole = if before_point.is_empty() { 0 } else { try before_point.parse_digits(10) }
  nearest_byte(whole, places, opaque)
}

// Scales a decimal from 0 to `opaque` to a byte, with halves going up, or returns none if it's
// larger. This multiplies by hand, since a float would take 0.29999999999999999 for 0.3.
fn nearest_byte(whole: Int, places: [u8], opaque: Int) -> u8? {
  require whole >= 0, opaque is 1 | 100, places.all(digit => digit.is_digit())

  // The decimal is exactly `amount / scale` of opaque.
  spec amount = whole * denominator(places) + numerator(places)
  spec scale = opaque * denominator(places)

  claim (result is not none) == (amount <= scale)
  claim if result is some(alpha) { -scale < 2 * (Int(alpha) * scale - amount * 255) <= scale }

  if whole > opaque or (whole == opaque and places.any(digit => digit != '0')) { return none }

  var carry = 0
  for at, digit in reverse places {
    invariant 0 <= carry < 510
    invariant 0
      <= 510 * numerator(places[at..]) - carry * denominator(places[at..])
      < denominator(places[at..])

    carry = (Int(digit - '0') * 510 + carry) / 10
  }

  half_bytes = (whole * 510 + carry) / opaque
  u8((half_bytes + 1) / 2)
}

// The places after a point as a fraction, so that "125" is 125 over 1000.
spec fn numerator(places: [u8]) -> Int {
  claim if places.all(digit => digit.is_digit()) {
    0 <= result < denominator(places) and (result > 0) == places.any(digit => digit != '0')
  }

  if places.is_empty() {
    0
  } else {
    digit_of(places[0]) * denominator(places[1..]) + numerator(places[1..])
  }
}

spec fn denominator(places: [u8]) -> Int {
  claim result >= 1

  if places.is_empty() { 1 } else { 10 * denominator(places[1..]) }
}
