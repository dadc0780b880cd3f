// The colors, the layout and the shorthands that the tests share.
import colorpicker {
  Channel, Control, Layout, Picker, Point, Rgb, Rgba, Ring, Slider, Square, Triangle,
}

pub fn rgb(red: u8, green: u8, blue: u8) -> Rgb { Rgb { red, green, blue } }

// A color as it's written in hexadecimal, such as 0x6699cc80.
pub fn rgba(digits: u32) -> Rgba {
  [red, green, blue, alpha] = digits.be_bytes()
  Rgba { red, green, blue, alpha }
}

// Its hue is 210, its saturation is 50 and its value is 80.
pub const sky = Rgb { red: 102, green: 153, blue: 204 }

// Opens a picker that has opacity.
pub fn open(digits: u32) -> Picker { Picker.with_opacity(rgba(digits)) }

pub fn hsv_readings(picker: Picker) -> (Int, Int, Int) {
  (picker.reading(:hue), picker.reading(:saturation), picker.reading(:value))
}

pub fn at(x: F64, y: F64) -> Point { Point { x, y } }

pub fn gap(a: Point, b: Point) -> F64 { (a.x - b.x).hypot(a.y - b.y) }

pub fn is_near(a: Point, b: Point, tolerance: F64 = 1e-9) -> Bool { gap(a, b) <= tolerance }

pub const square: Control = :square(Square { top_left: at(0, 0), width: 200, height: 200 })

// Unlike `square`, this shows a slip that forgets the corner's place or swaps the sides. It runs
// from x = 10 to 210, and from y = 420 to 520.
pub const oblong: Control = :square(Square { top_left: at(10, 420), width: 200, height: 100 })

pub const center = at(400, 100)
pub const ring: Control = :ring(Ring { center, inner_radius: 80, outer_radius: 100 })
pub const turning = Triangle { center, radius: 70 }
pub const triangle: Control = :triangle(turning)

// This would cover `triangle`, so it isn't in the layout.
pub const fixed_triangle: Control =
  :triangle(Triangle { center, radius: 76, turns_with_hue: false })

// Each slider runs to the right from x = 0.
pub fn slider(channel: Channel) -> Control {
  (y, length) = (slider_y(channel), F64(channel.maximum) * pixels_per_unit(channel))
  :slider(Slider { channel, from: at(0, y), to: at(length, y), thickness: 10 })
}

table slider_y(channel: Channel) -> F64 {
  :opacity    => 220
  :red        => 240
  :hue        => 260
  :saturation => 280
  :value      => 300
  :green      => 320
  :blue       => 340
}

pub fn pixels_per_unit(channel: Channel) -> F64 {
  if channel == :opacity { 3 } else { 1 }
}

pub const layout = Layout {
  controls: [square, oblong, ring, triangle] + Channel.all.map(slider),
  marker_radius: 6,
}

// A layout of just one control.
pub fn only(control: Control, marker_radius: F64) -> Layout {
  Layout { controls: [control], marker_radius }
}

// Presses on a control of `layout`, follows the path, and releases.
pub fn drag(edit picker: Picker, start: Point, path: [Point], snap: Bool = false) {
  expect picker.pointer_down(layout, start)
  for point in path { picker.pointer_move(point, snap: snap) }
  picker.pointer_up()
}

// Presses on a control of `layout`, and releases.
pub fn click(edit picker: Picker, point: Point) { drag(edit picker, point, []) }
