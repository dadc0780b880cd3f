// The controls that can be dragged: which color a point picks, and where a color's marker goes.

part proofs/square

import ./channels { Channel, is_on_step, only_moves }
import ./color { Hsva, Level, Rgb, full }
import ./geometry { Point, around, between, distance, fraction_along, turn_toward }
import ./triangle as triangles { Corners, Mix }

pub type Length = F64 where it.is_finite() and it >= 0.0

// The channel is 0 at `from` and at its maximum at `to`. These are the ends of the track's center
// line, which may run in any direction.
pub data Slider { channel: Channel, from: Point, to: Point, thickness: Length }
  where from.is_finite() and to.is_finite() and from != to

// Saturation grows to the right, and value grows upward.
pub data Square { top_left: Point, width: Length, height: Length }
  where top_left.is_finite() and width > 0.0 and height > 0.0

// Red is at the top, and the hue grows clockwise, as in a CSS conic gradient.
pub data Ring { center: Point, inner_radius: Length, outer_radius: Length }
  where center.is_finite() and inner_radius < outer_radius

// An equilateral triangle whose corners are `radius` from its center. Clockwise, they are the pure
// hue, black and white. The first points at the hue's place on a ring, or else straight up.
pub data Triangle { center: Point, radius: Length, turns_with_hue: Bool = true }
  where center.is_finite() and radius > 0.0

pub type Control = slider(Slider) | square(Square) | ring(Ring) | triangle(Triangle)

// Where controls overlap, the first one listed gets the press. A press within `marker_radius` of a
// marker takes hold of it without moving it.
pub data Layout { controls: List<Control>, marker_radius: Length }

// The control that a press landed on.
pub data Hit { control: Control, is_on_marker: Bool }

// Markers come first, since they're drawn on top and may hang over an edge.
pub fn hit(layout: Layout, color: Hsva, point: Point) -> Hit? {
  spec controls = layout.controls
  spec is_in_reach = any control in controls {
    marker_distance(control, color, point) <= layout.marker_radius
  }

  claim if result is some(found) { controls.has(found.control) }
  claim (result is some(found) and found.is_on_marker) == is_in_reach
  claim if result is none {
    not any control in controls { covers(control, color, point) }
  }

  // A marker that's grabbed is in reach, and no other is nearer.
  claim if result is some(found) and found.is_on_marker {
    marker_distance(found.control, color, point) <= layout.marker_radius
      and not any other in controls {
        marker_distance(other, color, point) < marker_distance(found.control, color, point)
      }
  }

  // Any other press is on its control, and on none that's listed before it.
  claim if result is some(found) and not found.is_on_marker {
    any at, control in controls {
      identical(control, found.control)
        and covers(control, color, point)
        and not any earlier in controls[..at] { covers(earlier, color, point) }
    }
  }

  nearest = try layout.controls.min_by(control => distance(marker(control, color), point))
  if distance(marker(nearest, color), point) <= layout.marker_radius {
    return Hit { control: nearest, is_on_marker: true }
  }

  control = try layout.controls.first_where(control => covers(control, color, point))
  Hit { control, is_on_marker: false }
}

pub fn covers(control: Control, color: Hsva, point: Point) -> Bool {
  // The square reaches to its edges and no further, give or take rounding.
  claim if control is :square(square) and is_ordinary(square, point) {
    if result { is_within(square, point, 1e-6) } else { not is_within(square, point, -1e-6) }
  }

  match control {
    :slider(slider) => {
      along = fraction_along(slider.from, slider.to, point)
      aside = distance(between(slider.from, slider.to, along), point)
      0.0 <= along <= 1.0 and aside <= slider.thickness / 2.0
    }
    :square(square) => {
      (across, up) = square.fractions(point)
      0.0 <= across <= 1.0 and 0.0 <= up <= 1.0
    }
    :ring(ring) => ring.inner_radius <= distance(ring.center, point) <= ring.outer_radius
    :triangle(triangle) => corners(triangle, color).surround(point)
  }
}

pub fn marker(control: Control, color: Hsva) -> Point {
  match control {
    :slider(slider) =>
      between(slider.from, slider.to, fraction(channels.level(color, slider.channel)))
    :square(square) => Point {
      x: square.top_left.x + square.width * fraction(color.saturation),
      y: square.top_left.y + square.height * fraction(full - color.value),
    }
    :ring(ring) =>
      around(ring.center, (ring.inner_radius + ring.outer_radius) / 2.0, fraction(color.hue))
    :triangle(triangle) => {
      hue = fraction(color.value) * fraction(color.saturation)
      corners(triangle, color).point_of(Mix { hue, white: fraction(color.value) - hue })
    }
  }
}

// Returns the color whose marker is as near to the point as this control allows. With `snap`, each
// channel that it sets goes to the nearest step instead.
pub fn pick(control: Control, color: Hsva, point: Point, snap: Bool = false) -> Hsva {
  claim stays_with(control, color, result)
  claim if snap { is_snapped(control, result) }
  claim if not snap and control is :square(square) and is_ordinary(square, point) {
    rests_nearest(square, point, marker(control, result))
  } by {
    if control is :square(square) {
      rests_across(square.top_left.x, square.width, point.x)
      rests_upward(square.top_left.y, square.height, point.y)
    }
  }

  match control {
    :slider(slider) => channels.with_level(color, slider.channel, level_at(slider, point, snap))
    :square(square) => {
      (across, up) = square.fractions(point)
      Hsva {
        ..color,
        saturation: level_for(:saturation, across, snap),
        value: level_for(:value, up, snap),
      }
    }
    :ring(ring) => {
      // The center has no direction, so it keeps the hue, or snaps from it.
      turn = turn_toward(ring.center, point)
      if turn is none and not snap { return color }
      Hsva { ..color, hue: level_for(:hue, turn else fraction(color.hue), snap) % full }
    }
    :triangle(triangle) => with_mix(color, corners(triangle, color).nearest_mix(point), snap)
  }
}

pub fn level_at(slider: Slider, point: Point, snap: Bool = false) -> Level {
  level_for(slider.channel, fraction_along(slider.from, slider.to, point), snap)
}

pub fn corners(triangle: Triangle, color: Hsva) -> Corners {
  turn = if triangle.turns_with_hue { fraction(color.hue) } else { 0.0 }
  triangles.corners(triangle.center, triangle.radius, turn)
}

// Every saturation meets at the black corner, so the one from before is kept there.
fn with_mix(color: Hsva, mix: Mix, snap: Bool) -> Hsva {
  value = level_for(:value, mix.hue + mix.white, snap)
  darkened = Hsva { ..color, value }
  if darkened.rgb().is_black() { return darkened }
  Hsva { ..darkened, saturation: level_for(:saturation, mix.hue / (mix.hue + mix.white), snap) }
}

// How far the point is from the left edge and from the bottom, as fractions of the sides.
fn Square.fractions(self, point: Point) -> (F64, F64) {
  ((point.x - @top_left.x) / @width, 1.0 - (point.y - @top_left.y) / @height)
}

pub fn fraction(level: Level) -> F64 { F64(level) / F64(full) }

fn level_for(channel: Channel, fraction: F64, snap: Bool) -> Level {
  if snap { nearest_step(channel, fraction) } else { nearest_level(fraction) }
}

// A fraction that's past either end rests at that end.
fn nearest_level(fraction: F64) -> Level { (fraction * F64(full)).round().to_int_clamped(0, full) }

// Floats can leave a pointer that's halfway between two steps a hair short, and it has to go up.
const half_step_slack = 1e-9

// This doesn't start from the nearest level, since that would round 44.999 up to 45, and so to 50.
fn nearest_step(channel: Channel, fraction: F64) -> Level {
  // It's within half a step of the fraction, give or take rounding, and rests at the ends.
  spec half_step = F64(channels.snap_step(channel) * channels.unit(channel)) / 2.0

  claim if 0.0 <= fraction <= 1.0 {
    (F64(result) - fraction * F64(full)).abs() <= half_step + 1e-5
  }

  claim if fraction <= 0.0 { result == 0 }
  claim if fraction >= 1.0 { result == full }

  step = channels.snap_step(channel)
  last = channel.maximum / step
  steps = (fraction * F64(last) + (0.5 + half_step_slack)).to_int_clamped(0, last)
  steps * step * channels.unit(channel)
}

spec fn marker_distance(control: Control, color: Hsva, point: Point) -> F64 {
  distance(marker(control, color), point)
}

// A control has changed nothing but what it's for.
pub spec fn stays_with(control: Control, before: Hsva, after: Hsva) -> Bool {
  match control {
    :slider(slider) => only_moves(slider.channel, before, after)
    :square(_) => after.hue == before.hue and after.opacity == before.opacity
    :ring(_) => only_moves(:hue, before, after)
    :triangle(_) => after.hue == before.hue
      and after.opacity == before.opacity
      and (after.rgb() != Rgb { red: 0, green: 0, blue: 0 }
        or after.saturation == before.saturation)
  }
}

// Each channel that the control sets is on a step. The triangle's black corner sets no saturation.
pub spec fn is_snapped(control: Control, color: Hsva) -> Bool {
  match control {
    :slider(slider) => is_on_step(color, slider.channel)
    :square(_) => is_on_step(color, :value) and is_on_step(color, :saturation)
    :ring(_) => is_on_step(color, :hue) and color.hue != full
    :triangle(_) =>
      is_on_step(color, :value) and (color.value == 0 or is_on_step(color, :saturation))
  }
}

// The sizes for which the square's geometry is proved. Rounding grows with them, so there are
// limits.
pub spec fn is_ordinary(square: Square, point: Point) -> Bool {
  square.top_left.x.abs() <= 1e6
    and square.top_left.y.abs() <= 1e6
    and 1e-3 <= square.width <= 1e6
    and 1e-3 <= square.height <= 1e6
    and point.x.abs() <= 1e9
    and point.y.abs() <= 1e9
}

spec fn is_within(square: Square, point: Point, margin: F64) -> Bool {
  square.top_left.x - margin <= point.x <= square.top_left.x + square.width + margin
    and square.top_left.y - margin <= point.y <= square.top_left.y + square.height + margin
}

// A marker is at the square's nearest point to the pointer, to within 1 in 50,000 of each side.
// Rounding to a level accounts for 1 in 61,200.
pub spec fn rests_nearest(square: Square, pointer: Point, marker: Point) -> Bool {
  is_nearest_on_side(square.top_left.x, square.width, pointer.x, marker.x)
    and is_nearest_on_side(square.top_left.y, square.height, pointer.y, marker.y)
}

spec fn is_nearest_on_side(start: F64, length: F64, pointer: F64, marker: F64) -> Bool {
  (marker - pointer.clamp(start, start + length)).abs() <= length / 50_000.0
}
