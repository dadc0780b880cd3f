// Colors as red, green and blue, and as hue, saturation and value, with an opacity.

// A full turn of hue, or all of a saturation, a value or an opacity. It's the least number that
// 360, 100 and 255 all divide, so each whole degree, percent and byte has an exact level.
pub const full = 30_600

// The hue between a primary color and the next secondary one, such as red and yellow.
pub const sixth = full / 6

const levels_per_byte = full / 255

pub type Level = Int where 0 <= it <= full

pub data Rgb { red: u8, green: u8, blue: u8 }

// `alpha` is the opacity as a byte, from 0 for clear to 255 for opaque.
pub data Rgba { red: u8, green: u8, blue: u8, alpha: u8 }

// This says more than an Rgba can, since a gray still has a hue here, and black has a saturation
// too. Hues of 0 and `full` are both red, and are the two ends of a hue slider. The opacity is
// finer than its byte, and has no say in the rest.
pub data Hsva { hue: Level, saturation: Level, value: Level, opacity: Level }

// What's read from a color's text, whether that's hexadecimal or CSS.
pub type ColorEntry = color(Rgba) | incomplete | invalid

pub fn Rgb.with_alpha(self, alpha: u8) -> Rgba {
  Rgba { red: @red, green: @green, blue: @blue, alpha }
}

pub fn Rgba.rgb(self) -> Rgb { Rgb { red: @red, green: @green, blue: @blue } }

internal fn Rgb.is_gray(self) -> Bool { @red == @green and @green == @blue }

internal fn Rgb.is_black(self) -> Bool { @is_gray() and @red == 0 }

internal fn Hsva.rgb(self) -> Rgb {
  Rgb {
    red: dimmed(@value, @saturation, fade(@hue, 0)),
    green: dimmed(@value, @saturation, fade(@hue, 2 * sixth)),
    blue: dimmed(@value, @saturation, fade(@hue, 4 * sixth)),
  }
}

internal fn Hsva.rgba(self) -> Rgba { @rgb().with_alpha(alpha_of(@opacity)) }

pub fn alpha_of(opacity: Level) -> u8 {
  // It's the nearest byte, and a half goes up.
  claim -full < 2 * (Int(result) * full - opacity * 255) <= full

  u8(divide_rounding(opacity, levels_per_byte))
}

// Returns exactly this color, with the hue and saturation of `memory` wherever they still fit it.
// Any hue fits a gray, any saturation fits black, and a dark or pale color has room for several.
internal fn Rgb.remembering(self, memory: Hsva) -> Hsva {
  claim result.rgb() == self and result.opacity == memory.opacity
  claim if memory.rgb() == self { result == memory }
  claim if @is_gray() { result.hue == memory.hue }
  claim if @is_black() { result.saturation == memory.saturation }
  claim keeps_what_fits(memory, result)

  if memory.rgb() == self { return memory }

  fresh = Hsva { ..@hsva(), opacity: memory.opacity }
  guess = Hsva { ..fresh, hue: memory.hue }
  prove if @is_gray() { guess.rgb() == self }
  prove if @is_black() { Hsva { ..memory, value: 0 }.rgb() == self }

  same_saturation = Span { least: memory.saturation, most: memory.saturation }
  @nearest_shade(guess, same_saturation) else @nearest_shade(guess, all_levels) else fresh
}

// The same, but with an opacity, which keeps the fraction of `memory` if that rounds to this byte.
internal fn Rgba.remembering(self, memory: Hsva) -> Hsva {
  claim result.rgba() == self
  claim if memory.rgba().alpha == @alpha {
    result.opacity == memory.opacity
  } else {
    result.opacity * 255 == Int(@alpha) * full
  }

  is_same = alpha_of(memory.opacity) == @alpha
  opacity = if is_same { memory.opacity } else { Int(@alpha) * levels_per_byte }
  Hsva { ..@rgb().remembering(memory), opacity }
}

// The hue has changed only if no shade of it rounds to the new color. While it stays, so does the
// saturation, if any value would do.
pub spec fn keeps_what_fits(before: Hsva, after: Hsva) -> Bool {
  every shade: Hsva {
    if shade.hue == before.hue and shade.rgb() == after.rgb() {
      after.hue == before.hue
        and (shade.saturation != before.saturation or after.saturation == before.saturation)
    }
  }
}

internal fn Rgba.hsva(self) -> Hsva {
  claim result.rgba() == self

  Hsva { ..@rgb().hsva(), opacity: Int(@alpha) * levels_per_byte }
}

// Returns exactly this color, opaque. A gray gets the hue of red.
internal fn Rgb.hsva(self) -> Hsva {
  claim result.rgb() == self and result.opacity == full
  claim if @is_gray() { result.saturation == 0 }
  claim if @is_black() { result.value == 0 }

  high = max(@red, max(@green, @blue))
  low = min(@red, min(@green, @blue))
  value = Int(high) * levels_per_byte
  if high == low { return Hsva { hue: 0, saturation: 0, value, opacity: full } }

  red = fade_between(high, @red, low)
  green = fade_between(high, @green, low)
  blue = fade_between(high, @blue, low)
  Hsva { hue: hue_of(red, green, blue), saturation: saturation_of(high, low), value, opacity: full }
}

// The numbers from `least` to `most`. It's empty if they're the other way around.
data Span { least: Int, most: Int }

const all_levels = Span { least: 0, most: full }
const no_levels = Span { least: full, most: 0 }

spec fn Span.has(self, level: Level) -> Bool { @least <= level <= @most }

fn Span.overlap(self, other: Span) -> Span {
  Span { least: max(@least, other.least), most: min(@most, other.most) }
}

// Whether a shade rounds to this color, and has this hue and one of these saturations.
spec fn Rgb.fits(self, shade: Hsva, hue: Level, saturations: Span) -> Bool {
  shade.rgb() == self and shade.hue == hue and saturations.has(shade.saturation)
}

// Makes the guess fit this color without turning its hue, if that can be done. Its value moves as
// little as it can, and then so does its saturation.
fn Rgb.nearest_shade(self, guess: Hsva, saturations: Span) -> Hsva? {
  require guess.value == Int(max(@red, max(@green, @blue))) * levels_per_byte

  claim if result is some(shade) { @fits(shade, guess.hue, saturations) }
  claim if result is some(shade) { shade.opacity == guess.opacity }
  claim if result is none {
    not any shade: Hsva { @fits(shade, guess.hue, saturations) }
  }

  // The brightest channel is the value rounded, so a value that fits is within half a byte of it.
  for apart in 0..levels_per_byte / 2 + 1 {
    invariant every shade: Hsva {
      if @fits(shade, guess.hue, saturations) { (shade.value - guess.value).abs() >= apart }
    }

    darker = Hsva { ..guess, value: max(guess.value - apart, 0) }
    lighter = Hsva { ..guess, value: min(guess.value + apart, full) }
    found = @nearest_at_value(darker, saturations) else @nearest_at_value(lighter, saturations)
    if found is not none { return found }
  }

  none
}

// The same, but only the saturation may move.
fn Rgb.nearest_at_value(self, guess: Hsva, saturations: Span) -> Hsva? {
  claim if result is some(shade) { @fits(shade, guess.hue, saturations) }
  claim if result is none {
    not any shade: Hsva {
      shade.value == guess.value and @fits(shade, guess.hue, saturations)
    }
  }

  fitting = saturations
    .overlap(all_levels)
    .overlap(saturations_giving(@red, guess.value, fade(guess.hue, 0)))
    .overlap(saturations_giving(@green, guess.value, fade(guess.hue, 2 * sixth)))
    .overlap(saturations_giving(@blue, guess.value, fade(guess.hue, 4 * sixth)))
  if fitting.least > fitting.most { return none }
  Hsva { ..guess, saturation: guess.saturation.clamp(fitting.least, fitting.most) }
}

// How much of a primary color a hue leaves out, from none of it to all of it.
type Fade = Int where 0 <= it <= sixth

// A primary is at full strength within a sixth of a turn of its own hue, and fades out over the
// next sixth.
fn fade(hue: Level, primary: Level) -> Fade {
  apart = (hue - primary).abs()
  (min(apart, full - apart) - sixth).clamp(0, sixth)
}

// Returns the hue that has these fades. Every hue has one primary in full, and none of another.
fn hue_of(red: Fade, green: Fade, blue: Fade) -> Level {
  require min(red, min(green, blue)) == 0, max(red, max(green, blue)) == sixth

  claim fade(result, 0) == red
  claim fade(result, 2 * sixth) == green
  claim fade(result, 4 * sixth) == blue

  if red == 0 { return (blue - green).floor_mod(full) }
  if green == 0 { 2 * sixth + red - blue } else { 4 * sixth + green - red }
}

// Returns one channel of a color, rounded to the nearest byte.
fn dimmed(value: Level, saturation: Level, fade: Fade) -> u8 {
  whole = full * sixth
  u8(divide_rounding(value * (whole - saturation * fade), whole * levels_per_byte))
}

// Solves `dimmed` for the saturation.
fn saturations_giving(channel: u8, value: Level, fade: Fade) -> Span {
  claim every saturation: Level {
    result.has(saturation) == (dimmed(value, saturation, fade) == channel)
  }

  if value == 0 or fade == 0 {
    return if dimmed(value, 0, 0) == channel { all_levels } else { no_levels }
  }

  // The saturation has to take this much off the value, give or take half a byte.
  excess = value - Int(channel) * levels_per_byte
  Span {
    least: ((excess - levels_per_byte / 2) * full * sixth).floor_div(value * fade) + 1,
    most: ((excess + levels_per_byte / 2) * full * sixth).floor_div(value * fade),
  }
}

fn saturation_of(high: u8, low: u8) -> Level {
  require low < high

  divide_rounding(Int(high - low) * full, high)
}

// Returns the fade that gives `channel`, in a color whose channels run from `low` to `high`.
fn fade_between(high: u8, channel: u8, low: u8) -> Fade {
  require low <= channel <= high, low < high

  claim dimmed(Int(high) * levels_per_byte, saturation_of(high, low), result) == channel
  claim if channel == high { result == 0 }
  claim if channel == low { result == sixth }

  divide_rounding(Int(high - channel) * sixth, high - low)
}

// Divides to the nearest whole number, with halves going up.
pub fn divide_rounding(amount: Size, divisor: Size) -> Int {
  require divisor > 0

  (2 * amount + divisor) / (2 * divisor)
}
