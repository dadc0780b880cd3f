// The colors that the controls are painted with.
import ./channels { Channel }
import ./color { Hsva, Level, Rgb, Rgba, alpha_of, full, sixth }
import ./controls { Control, fraction }
import ./geometry { Point }

// `offset` runs from 0 to 1. Between two stops, blend red, green and blue evenly, as CSS does.
pub data Stop { offset: F64, color: Rgb }
pub data RgbaStop { offset: F64, color: Rgba }

pub fn pure_hue(color: Hsva) -> Rgb { Hsva { ..color, saturation: full, value: full }.rgb() }

pub fn gradient(color: Hsva, channel: Channel) -> List<Stop> {
  stops(channel, at => Stop { offset: fraction(at), color: track_color(color, channel, at) })
}

pub fn gradient_rgba(color: Hsva, channel: Channel) -> List<RgbaStop> {
  stops(channel, at => RgbaStop { offset: fraction(at), color: track_rgba(color, channel, at) })
}

pub fn color_at(control: Control, color: Hsva, point: Point) -> Rgb? {
  if not controls.covers(control, color, point) { return none }

  match control {
    :slider(slider) => track_color(color, slider.channel, controls.level_at(slider, point))
    :ring(_) => pure_hue(controls.pick(control, color, point))
    :square(_) | :triangle(_) => controls.pick(control, color, point).rgb()
  }
}

pub fn rgba_at(control: Control, color: Hsva, point: Point) -> Rgba? {
  :slider(slider) = control else return color_at(control, color, point)?.with_alpha(255)
  if not controls.covers(control, color, point) { return none }
  track_rgba(color, slider.channel, controls.level_at(slider, point))
}

// The hue's track turns at each primary and secondary color, and the others blend from end to end.
fn stops<T>(channel: Channel, stop_at: fn(Level) -> T) -> List<T> {
  if channel == :hue { return List.filled_by(7, i => stop_at(i * sixth)) }
  [stop_at(0), stop_at(full)]
}

// A track shows the color that it would pick, except that a hue track is always vivid. It would
// otherwise be blank for a gray, just when its marker is the only sign of the hue.
fn track_color(color: Hsva, channel: Channel, level: Level) -> Rgb {
  if channel == :hue { return pure_hue(Hsva { ..color, hue: level }) }
  channels.rgb_at(color, channel, level)
}

// Only the opacity's track is see-through. It runs from clear to opaque.
fn track_rgba(color: Hsva, channel: Channel, level: Level) -> Rgba {
  alpha = if channel == :opacity { alpha_of(level) } else { 255 }
  track_color(color, channel, level).with_alpha(alpha)
}
