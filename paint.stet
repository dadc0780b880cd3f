// The colors that the controls are painted with.
import ./channels { Channel }
import ./color { Hsva, Level, Rgb, Rgba, alpha_of, full, sixth }
import ./controls { Control, fraction }
import ./geometry { Point }

// `offset` runs from 0 to 1. Between two stops, blend red, green and blue evenly, as CSS does.
pub data Stop { offset: F64, color: Rgb }
pub data RgbaStop { offset: F64, color: Rgba }

pub fn pure_hue(color: Hsva) -> Rgb { Hsva { ..color, saturation: full, value: full }.rgb() }

pub fn gradient(color: Hsva, channel: Channel) -> List<Stop> {
  if channel == :hue { return List.filled_by(7, i => stop(color, :hue, i * sixth)) }
  [stop(color, channel, 0), stop(color, channel, full)]
}

pub fn color_at(control: Control, color: Hsva, point: Point) -> Rgb? {
  if not controls.covers(control, color, point) { return none }

  match control {
    :slider(slider) => track_color(color, slider.channel, controls.level_at(slider, point))
    :ring(_) => pure_hue(controls.pick(control, color, point))
    :square(_) | :triangle(_) => controls.pick(control, color, point).rgb()
  }
}

// Only the opacity's track is see-through. It runs from clear to opaque.
pub fn gradient_rgba(color: Hsva, channel: Channel) -> List<RgbaStop> {
  gradient(color, channel).map(end => {
    is_clear = channel == :opacity and end.offset == 0.0
    RgbaStop { offset: end.offset, color: end.color.with_alpha(if is_clear { 0 } else { 255 }) }
  })
}

pub fn rgba_at(control: Control, color: Hsva, point: Point) -> Rgba? {
  painted = try color_at(control, color, point)
  if control is :slider(slider) and slider.channel == :opacity {
    return painted.with_alpha(alpha_of(controls.level_at(slider, point)))
  }

  painted.with_alpha(255)
}

fn stop(color: Hsva, channel: Channel, level: Level) -> Stop {
  Stop { offset: fraction(level), color: track_color(color, channel, level) }
}

// A track shows the color that it would pick, except that a hue track is always vivid. It would
// otherwise be blank for a gray, just when its marker is the only sign of the hue.
fn track_color(color: Hsva, channel: Channel, level: Level) -> Rgb {
  if channel == :hue { return pure_hue(Hsva { ..color, hue: level }) }
  channels.rgb_at(color, channel, level)
}
