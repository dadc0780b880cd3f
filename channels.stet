// The seven numbers that a slider or a field can set, and what setting one does to the rest.
import ./color { Hsva, Level, Rgb, divide_rounding, full, keeps_what_fits }

// A channel's reading is the whole number that its field shows, from 0 to `maximum`.
pub table Channel | maximum: Int | is_rgb: Bool {
  red             | 255          | true
  green           | 255          | true
  blue            | 255          | true
  hue             | 360          | false
  saturation      | 100          | false
  value           | 100          | false
  opacity         | 100          | false
}

pub type SliderKey = increase | decrease | page_up | page_down | home | end

// How many levels make one unit of the channel's reading.
pub fn unit(channel: Channel) -> Int { full / channel.maximum }

// A drag that snaps lands on a multiple of this reading.
pub table snap_step(channel: Channel) -> Int {
  :red or :green or :blue           => 17
  :hue                              => 15
  :saturation or :value or :opacity => 10
}

// How far along its slider the color is.
pub fn level(color: Hsva, channel: Channel) -> Level {
  match channel {
    :red => Int(color.rgb().red) * unit(:red)
    :green => Int(color.rgb().green) * unit(:green)
    :blue => Int(color.rgb().blue) * unit(:blue)
    :hue => color.hue
    :saturation => color.saturation
    :value => color.value
    :opacity => color.opacity
  }
}

pub fn reading(color: Hsva, channel: Channel) -> Int {
  // It's the nearest whole number.
  claim 2 * (result * full - level(color, channel) * channel.maximum).abs() <= full

  nearest_reading(level(color, channel), channel)
}

fn nearest_reading(at: Level, channel: Channel) -> Int { divide_rounding(at, unit(channel)) }

// Returns the color with one channel moved. Red, green and blue go to the nearest byte.
pub fn with_level(color: Hsva, channel: Channel, to: Level) -> Hsva {
  claim reading(result, channel) == nearest_reading(to, channel)
  claim if not channel.is_rgb { level(result, channel) == to }
  claim if to == level(color, channel) { result == color }
  claim only_moves(channel, color, result)
  claim result.rgb() == rgb_at(color, channel, to)

  match channel {
    :red | :green | :blue => rgb_at(color, channel, to).remembering(color)
    :hue => Hsva { ..color, hue: to }
    :saturation => Hsva { ..color, saturation: to }
    :value => Hsva { ..color, value: to }
    :opacity => Hsva { ..color, opacity: to }
  }
}

// What `with_level` would look like. It has no hue to search for, so it's quick enough for pixels.
pub fn rgb_at(color: Hsva, channel: Channel, to: Level) -> Rgb {
  byte = u8(nearest_reading(to, :red))
  match channel {
    :red => Rgb { ..color.rgb(), red: byte }
    :green => Rgb { ..color.rgb(), green: byte }
    :blue => Rgb { ..color.rgb(), blue: byte }
    :hue => Hsva { ..color, hue: to }.rgb()
    :saturation => Hsva { ..color, saturation: to }.rgb()
    :value => Hsva { ..color, value: to }.rgb()
    :opacity => color.rgb()
  }
}

// Returns where a key sends a slider. A step keeps any fraction that a drag left, so that the
// opposite key undoes it.
pub fn after_key(from: Level, channel: Channel, key: SliderKey) -> Level {
  target = match key {
    :increase => from + unit(channel)
    :decrease => from - unit(channel)
    :page_up => from + 10 * unit(channel)
    :page_down => from - 10 * unit(channel)
    :home => 0
    :end => full
  }

  target.clamp(0, full)
}

// What a channel's control has to leave alone: the other channels of its kind, the opacity, and
// whatever the new color has no say in.
pub spec fn only_moves(channel: Channel, before: Hsva, after: Hsva) -> Bool {
  if channel.is_rgb {
    (channel == :red or after.rgb().red == before.rgb().red)
      and (channel == :green or after.rgb().green == before.rgb().green)
      and (channel == :blue or after.rgb().blue == before.rgb().blue)
      and after.opacity == before.opacity
      and remembers(before, after)
  } else {
    (channel == :hue or after.hue == before.hue)
      and (channel == :saturation or after.saturation == before.saturation)
      and (channel == :value or after.value == before.value)
      and (channel == :opacity or after.opacity == before.opacity)
  }
}

// The channel is exactly on a step, with no fraction. This doesn't use `snap_step`, so that a slip
// there can't be in both.
pub spec fn is_on_step(color: Hsva, channel: Channel) -> Bool {
  step = if channel.is_rgb { 17 } else if channel == :hue { 15 } else { 10 }
  shown = reading(color, channel)
  shown % step == 0 and level(color, channel) * channel.maximum == shown * full
}

// A gray has kept the hue, black has kept the saturation too, and the same color has kept it all.
// Any other color has kept whatever still fits it. The opacity doesn't come into this.
pub spec fn remembers(before: Hsva, after: Hsva) -> Bool {
  now = after.rgb()
  is_gray = now.red == now.green and now.green == now.blue
  (not is_gray or after.hue == before.hue)
    and (now != Rgb { red: 0, green: 0, blue: 0 } or after.saturation == before.saturation)
    and (now != before.rgb() or after == Hsva { ..before, opacity: after.opacity })
    and keeps_what_fits(before, after)
}

// The opacity hasn't moved at all, unless its byte has.
pub spec fn remembers_opacity(before: Hsva, after: Hsva) -> Bool {
  after.rgba().alpha != before.rgba().alpha or after.opacity == before.opacity
}

// Wherever a color has the bytes of `given`, it's exactly `given`. The opacity counts separately.
pub spec fn brings_back(given: Hsva, color: Hsva) -> Bool {
  (color.rgb() != given.rgb() or color == Hsva { ..given, opacity: color.opacity })
    and remembers_opacity(given, color)
}
