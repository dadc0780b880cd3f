// The controls that can be dragged: which color a point picks, and where a color's marker goes.
import ./channels { Channel, only_moves }
import ./color { Hsv, Level, full }
import ./geometry { Point, between, distance, fraction_along }

pub type Length = F64 where it.is_finite() and it >= 0.0

// The channel is 0 at `from` and at its maximum at `to`. These are the ends of the track's center
// line, which may run in any direction.
pub data Slider { channel: Channel, from: Point, to: Point, thickness: Length }
  where from.is_finite() and to.is_finite() and from != to

// Saturation grows to the right, and value grows upward.
pub data Square { top_left: Point, width: Length, height: Length }
  where top_left.is_finite() and width > 0.0 and height > 0.0

pub type Control = slider(Slider) | square(Square)

// Where controls overlap, the first one listed gets the press. A press within `marker_radius` of a
// marker takes hold of it without moving it.
pub data Layout { controls: List<Control>, marker_radius: Length }

// The control that a press landed on.
pub data Hit { control: Control, is_on_marker: Bool }

// Markers come first, since they're drawn on top and may hang over an edge.
pub fn hit(layout: Layout, color: Hsv, point: Point) -> Hit? {
  claim if result is some(found) { layout.controls.has(found.control) }

  nearest = try layout.controls.min_by(control => distance(marker(control, color), point))
  if distance(marker(nearest, color), point) <= layout.marker_radius {
    return Hit { control: nearest, is_on_marker: true }
  }

  control = try layout.controls.first_where(control => covers(control, point))
  Hit { control, is_on_marker: false }
}

pub fn covers(control: Control, point: Point) -> Bool {
  match control {
    :slider(slider) => {
      along = fraction_along(slider.from, slider.to, point)
      aside = distance(between(slider.from, slider.to, along), point)
      0.0 <= along <= 1.0 and aside <= slider.thickness / 2.0
    }
    :square(square) => {
      (across, up) = square.fractions(point)
      0.0 <= across <= 1.0 and 0.0 <= up <= 1.0
    }
  }
}

pub fn marker(control: Control, color: Hsv) -> Point {
  match control {
    :slider(slider) =>
      between(slider.from, slider.to, fraction(channels.level(color, slider.channel)))
    :square(square) => Point {
      x: square.top_left.x + square.width * fraction(color.saturation),
      y: square.top_left.y + square.height * fraction(full - color.value),
    }
  }
}

// Returns the color whose marker is as near to the point as this control allows.
pub fn pick(control: Control, color: Hsv, point: Point) -> Hsv {
  claim stays_with(control, color, result)

  match control {
    :slider(slider) => {
      level = nearest_level(fraction_along(slider.from, slider.to, point))
      channels.with_level(color, slider.channel, level)
    }
    :square(square) => {
      (across, up) = square.fractions(point)
      Hsv { hue: color.hue, saturation: nearest_level(across), value: nearest_level(up) }
    }
  }
}

// How far the point is from the left edge and from the bottom, as fractions of the sides.
fn Square.fractions(self, point: Point) -> (F64, F64) {
  ((point.x - @top_left.x) / @width, 1.0 - (point.y - @top_left.y) / @height)
}

pub fn fraction(level: Level) -> F64 { F64(level) / F64(full) }

// A fraction that's past either end rests at that end.
fn nearest_level(fraction: F64) -> Level { (fraction * F64(full)).round().to_int_clamped(0, full) }

// A control has changed nothing but what it's for.
pub spec fn stays_with(control: Control, before: Hsv, after: Hsv) -> Bool {
  match control {
    :slider(slider) => only_moves(slider.channel, before, after)
    :square(_) => after.hue == before.hue
  }
}
