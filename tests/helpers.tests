import colorpicker {
  Channel, Control, Layout, Picker, Point, Rgb, Rgba, Ring, Slider, Square, Triangle,
}

pub fn rgb(red: u8, green: u8, blue: u8) -> Rgb { Rgb { red, green, blue } }

// A color as it's written in hexadecimal, such as 0x6699cc80.
pub fn rgba(digits: u32) -> Rgba {
  [red, green, blue, alpha] = digits.be_bytes()
  Rgba { red, green, blue, alpha }
}

// Its hue is 210, its saturation is 50 and its value is 80.
pub const sky = Rgb { red: 102, green: 153, blue: 204 }

pub fn hsv_readings(picker: Picker) -> (Int, Int, Int) {
  (picker.reading(:hue), picker.reading(:saturation), picker.reading(:value))
}

pub fn at(x: F64, y: F64) -> Point { Point { x, y } }

pub fn is_near(a: Point, b: Point, tolerance: F64 = 1e-9) -> Bool {
  (a.x - b.x).hypot(a.y - b.y) <= tolerance
}

// It runs from x = 10 to 210, and from y = 20 to 120.
pub const square: Control = :square(Square { top_left: at(10, 20), width: 200, height: 100 })

// The sliders start at x = 0, and have a pixel for each unit. Red is at y = 200, and each of the
// others is 20 below the last.
pub fn slider(channel: Channel) -> Control {
  y = F64(200 + 20 * Int(channel))
  :slider(Slider { channel, from: at(0, y), to: at(F64(channel.maximum), y), thickness: 10 })
}

pub const center = at(500, 100)
pub const ring: Control = :ring(Ring { center, inner_radius: 80, outer_radius: 100 })
pub const turning = Triangle { center, radius: 70 }
pub const triangle: Control = :triangle(turning)

pub const layout = Layout {
  controls: [square, ring, triangle] + Channel.all.map(slider),
  marker_radius: 6,
}

// The tests of opacity have a layout of their own.
pub const shades: Control = :square(Square { top_left: at(0, 0), width: 200, height: 200 })

pub const opacity_slider: Control =
  :slider(Slider { channel: :opacity, from: at(0, 220), to: at(300, 220), thickness: 10 })

pub const opacity_layout = Layout { controls: [shades, opacity_slider], marker_radius: 6 }

pub fn click(edit picker: Picker, point: Point) {
  expect picker.pointer_down(opacity_layout, point)
  picker.pointer_up()
}
