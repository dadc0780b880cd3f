// Generated controls, and plain geometry that says what they should do. It's worked out from
// README.md, and calls none of the package's own, so that one slip can't be in both.
import colorpicker { Channel, Control, Picker, Point, Ring, Slider, Square, Triangle }
import ./helpers { at, gap, rgb, sky }

// Controls are near each other for their size, so they often overlap.
pub type Coordinate = Int where -40 <= it <= 40
pub type Extent = Int where 1 <= it <= 120
pub type Degrees = Int where 0 <= it <= 360
pub type Percent = Int where 0 <= it <= 100

pub type Kind = slider(Channel, Degrees) | square | ring | turning_triangle | fixed_triangle

// `breadth` is a slider's thickness, a square's height or the width of a ring's band.
pub data Shape { kind: Kind, x: Coordinate, y: Coordinate, size: Extent, breadth: Extent }

// `unit` is how long a step of the shape's numbers is, since apps have units of their own.
pub fn Shape.control(self, unit: F64 = 1.0) -> Control {
  origin = at(F64(@x) * unit, F64(@y) * unit)
  (size, breadth) = (F64(@size) * unit, F64(@breadth) * unit)
  match @kind {
    :slider(channel, degrees) => {
      to = toward(origin, F64(degrees), size)
      :slider(Slider { channel, from: origin, to, thickness: breadth })
    }
    :square => :square(Square { top_left: origin, width: size, height: breadth })
    :ring => :ring(Ring { center: origin, inner_radius: size, outer_radius: size + breadth })
    :turning_triangle => :triangle(Triangle { center: origin, radius: size })
    :fixed_triangle => :triangle(Triangle { center: origin, radius: size, turns_with_hue: false })
  }
}

// Points all over the shape, around it, and far beyond it on every side.
pub fn Shape.surroundings(self, unit: F64 = 1.0) -> List<Point> {
  origin = at(F64(@x) * unit, F64(@y) * unit)
  var points = List<Point>()
  for sizes in [0.07, 0.31, 0.61, 0.93, 1.3, 2.7, 300.0] {
    for degrees in 0..360 by 15 {
      points.push(toward(origin, F64(degrees) + sizes * 7.1, sizes * F64(@size) * unit))
    }
  }

  points
}

// A color whose readings are all exact, so that they say just where its markers belong.
pub data Shade { hue: Degrees, saturation: Percent, value: Percent, opacity: Percent }

pub fn Shade.picker(self) -> Picker {
  var picker = Picker.with_opacity(sky.with_alpha(255))
  picker.type_text(:number(:hue), "{@hue}")
  picker.leave(:number(:hue))
  picker.type_text(:number(:saturation), "{@saturation}")
  picker.leave(:number(:saturation))
  picker.type_text(:number(:value), "{@value}")
  picker.leave(:number(:value))
  picker.type_text(:number(:opacity), "{@opacity}")
  picker.leave(:number(:opacity))
  picker
}

// The point that's this far from another, at an angle clockwise from straight up.
pub fn toward(from: Point, degrees: F64, length: F64) -> Point {
  angle = degrees.to_radians()
  at(from.x + length * angle.sin(), from.y - length * angle.cos())
}

fn direction(from: Point, to: Point) -> F64 { (to.x - from.x).atan2(from.y - to.y).to_degrees() }

fn blend(a: Point, b: Point, share: F64) -> Point {
  at(a.x * (1.0 - share) + b.x * share, a.y * (1.0 - share) + b.y * share)
}

// The corners of a control with straight edges, clockwise. A triangle's begin at its hue.
fn outline(control: Control, shade: Shade) -> List<Point> {
  match control {
    :slider(Slider { from, to, thickness, .. }) => {
      sides = [(from, -90.0), (to, -90.0), (to, 90.0), (from, 90.0)]
      sides.map(((end, turn)) => toward(end, direction(from, to) + turn, thickness / 2.0))
    }
    :square(Square { top_left, width, height }) => {
      (right, bottom) = (top_left.x + width, top_left.y + height)
      [top_left, at(right, top_left.y), at(right, bottom), at(top_left.x, bottom)]
    }
    :triangle(Triangle { center, radius, turns_with_hue }) => {
      first = if turns_with_hue { shade.hue } else { 0 }
      [0, 120, 240].map(turn => toward(center, F64(first + turn), radius))
    }
    :ring(_) => panic("a ring has no corners")
  }
}

fn edges(control: Control, shade: Shade) -> List<(Point, Point)> {
  corners = outline(control, shade)
  List.filled_by(corners.size, i => (corners[i], corners[(i + 1) % corners.size]))
}

// How far inside the control the point is. It's negative outside.
pub fn depth(control: Control, shade: Shade, point: Point) -> F64 {
  if control is :ring(ring) {
    radius = gap(ring.center, point)
    return min(radius - ring.inner_radius, ring.outer_radius - radius)
  }

  depths = edges(control, shade)
    .map(((a, b)) => ((b.x - a.x) * (point.y - a.y) - (b.y - a.y) * (point.x - a.x)) / gap(a, b))
  depths.min() else panic("a control has edges")
}

// Points that are a hair inside each edge of the control, and a hair outside it.
pub fn beside_edges(control: Control, shade: Shade) -> List<Point> {
  var points = List<Point>()
  for hair in [-1e-5, 1e-5] {
    if control is :ring(ring) {
      for degrees in 10..360 by 50 {
        points.push(toward(ring.center, F64(degrees), ring.inner_radius + hair))
        points.push(toward(ring.center, F64(degrees), ring.outer_radius + hair))
      }
    } else {
      for (a, b) in edges(control, shade) {
        for share in [0.013, 0.457, 0.987] {
          points.push(toward(blend(a, b, share), direction(a, b) + 90.0, hair))
        }
      }
    }
  }

  points
}

// A point that's well inside the control, and that no shade's marker is exactly on.
pub fn somewhere_inside(control: Control, shade: Shade) -> Point {
  if control is :ring(ring) { return toward(ring.center, 40.5, middle_radius(ring)) }
  corners = outline(control, shade)
  blend(blend(corners[0], corners[1], 0.4321), corners[2], 0.2345)
}

// Where a control's marker belongs, for the color of `shade.picker()`.
pub fn marker_place(control: Control, shade: Shade) -> Point {
  (saturation, value) = (F64(shade.saturation) / 100.0, F64(shade.value) / 100.0)
  match control {
    :slider(Slider { channel, from, to, .. }) =>
      blend(from, to, F64(shade.picker().reading(channel)) / F64(channel.maximum))
    :square(Square { top_left, width, height }) =>
      at(top_left.x + width * saturation, top_left.y + height * (1.0 - value))
    :ring(ring) => toward(ring.center, F64(shade.hue), middle_radius(ring))
    :triangle(_) => {
      [hue, black, white] = outline(control, shade) else panic("a triangle has three corners")
      blend(black, blend(white, hue, saturation), value)
    }
  }
}

fn middle_radius(ring: Ring) -> F64 {
  ring.inner_radius + (ring.outer_radius - ring.inner_radius) / 2.0
}

// The nearest place to the point that the control's marker can go.
pub fn resting_place(control: Control, shade: Shade, point: Point) -> Point {
  match control {
    :slider(slider) => nearest_on_line(slider.from, slider.to, point)
    :ring(ring) => blend(ring.center, point, middle_radius(ring) / gap(ring.center, point))
    :square(_) | :triangle(_) => {
      if depth(control, shade, point) >= 0.0 { return point }
      candidates = edges(control, shade).map(((a, b)) => nearest_on_line(a, b, point))
      candidates.min_by(candidate => gap(candidate, point)) else panic("a control has edges")
    }
  }
}

fn nearest_on_line(a: Point, b: Point, point: Point) -> Point {
  share = ((point.x - a.x) * (b.x - a.x) + (point.y - a.y) * (b.y - a.y)) / gap(a, b).powi(2)
  blend(a, b, share.clamp(0.0, 1.0))
}

// Whether the marker is at this place, as nearly as a color can put it. That's within half a step
// of each channel that the control sets, where a step is 1 in 30,600, or 1 in 255 for a byte.
pub fn has_marker_at(picker: Picker, control: Control, place: Point) -> Bool {
  step = 1.0 / 30_600.0
  tolerance = match control {
    :slider(slider) if slider.channel.is_rgb =>
      gap(slider.from, slider.to) * (1.0 / 255.0 + step) / 2.0
    :slider(slider) => gap(slider.from, slider.to) * step / 2.0
    :square(square) => square.width.hypot(square.height) * step / 2.0
    :ring(ring) => middle_radius(ring) * 360.0.to_radians() * step / 2.0
    // All that rounds to black is the triangle's black corner, and keeps the saturation.
    :triangle(triangle) if picker.color() == rgb(0, 0, 0) =>
      triangle.radius * 3.0.sqrt() / 255.0 / 2.0
    :triangle(triangle) => triangle.radius * 3.0.sqrt() * step
  }

  gap(picker.marker(control), place) <= tolerance * 1.0001
}
