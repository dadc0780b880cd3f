// Drags that snap to round numbers.
import colorpicker { Layout, Picker, Point }
import ./helpers {
  at, center, fixed_triangle, hsv_readings, is_near, layout, only, open, ring, slider, square,
}
import ./shapes { toward }

// Opens a picker, and presses on it with snapping.
fn pressed(digits: u32, point: Point, on: Layout = layout) -> Picker {
  var picker = open(digits)
  expect picker.pointer_down(on, point, snap: true)
  picker
}

test "the square snaps the saturation and the value separately, and Escape undoes it all" {
  var picker = pressed(0x6699ccff, at(143, 67))
  expect picker.text(:hex) == "#3674b3" and hsv_readings(picker) == (210, 70, 70)
  expect is_near(picker.marker(square), at(140, 60))
  picker.pointer_move(at(150, 70), snap: true)
  expect picker.text(:hex) == "#246bb3" and hsv_readings(picker) == (210, 80, 70)
  picker.pointer_move(at(260, -30), snap: true)
  expect picker.text(:hex) == "#0080ff"
  if each(true, false) { expect picker.cancel() } else { picker.pointer_cancel() }
  expect picker.text(:hex) == "#6699cc"
}

test "a move to the same point turns snapping off or on, and releasing keeps what's shown" {
  var picker = pressed(0x6699ccff, at(137, 220))
  expect picker.text(:hex) == "#6699cc80" and picker.marker(slider(:opacity)) == at(150, 220)
  picker.pointer_move(at(137, 220))
  expect picker.text(:hex) == "#6699cc74" and picker.reading(:opacity) == 46
  picker.pointer_move(at(137, 220), snap: true)
  picker.pointer_up()
  expect picker.text(:hex) == "#6699cc80"
}

test "the ring snaps 360 to 0, and the hue slider ends at 360" {
  var picker = pressed(0x6699ccff, at(490, 108))
  expect picker.text(:hex) == "#99cc66" and picker.reading(:hue) == 90
  picker.pointer_move(at(490, 115), snap: true)
  expect picker.text(:hex) == "#80cc66" and picker.reading(:hue) == 105
  picker.pointer_move(at(395, 10), snap: true)
  expect picker.text(:hex) == "#cc6666" and picker.reading(:hue) == 0
  picker.pointer_up()
  expect picker.pointer_down(layout, at(355, 260), snap: true) and picker.reading(:hue) == 360
}

test "red snaps to a doubled digit, and leaves green and blue alone" {
  var picker = pressed(0x6496c8ff, at(200, 240))
  expect picker.text(:hex) == "#cc96c8"
  picker.pointer_move(at(195, 240), snap: true)
  expect picker.text(:hex) == "#bb96c8"
}

test "a channel that the drag doesn't set keeps its fraction" {
  before = open(0xe67e2280)
  var picker = pressed(0xe67e2280, at(143, 67))
  expect picker.text(:hex) == "#b3703680" and picker.reading(:hue) == 28
  expect picker.marker(ring) == before.marker(ring)
  expect picker.marker(slider(:opacity)) == before.marker(slider(:opacity))

  expect picker.cancel() and picker.pointer_down(layout, at(490, 108), snap: true)
  expect picker.text(:hex) == "#84e62280" and picker.reading(:saturation) == 85
  expect picker.marker(square) == before.marker(square)
}

test "the triangle snaps the saturation and the value separately" {
  var picker = pressed(0x6699ccff, center, only(fixed_triangle, 6))
  expect picker.text(:hex) == "#5986b3" and hsv_readings(picker) == (210, 50, 70)
  picker.pointer_move(center)
  expect picker.text(:hex) == "#5580aa" and hsv_readings(picker) == (210, 50, 67)
}

test "a held marker doesn't jump, and snaps from its offset" {
  var picker = pressed(0x6699cc54, at(103, 220))
  expect picker.text(:hex) == "#6699cc54" and picker.reading(:opacity) == 33
  picker.pointer_move(at(106, 220), snap: true)
  expect picker.text(:hex) == "#6699cc4d" and picker.reading(:opacity) == 30
  picker.pointer_move(at(110, 220), snap: true)
  expect picker.text(:hex) == "#6699cc66" and picker.reading(:opacity) == 40
  picker.pointer_move(at(103, 220), snap: true)
  expect picker.text(:hex) == "#6699cc54"
}

test "every half of the square goes up, and a point just short of one goes down" {
  half = each(0..10) * 10 + 5
  (short, reading) = each((0.0, half + 5), (0.0001, half - 5))
  along = F64(2 * half) - short

  // The second press holds the marker, at an offset that a float can't hold exactly.
  (press, offset) = each((at(3, 3), at(0, 0)), (at(100.1, 40.7), at(0.1, 0.7)))
  var picker = pressed(0x6699ccff, press)
  picker.pointer_move(at(along + offset.x, 200.0 - along + offset.y), snap: true)
  expect hsv_readings(picker) == (210, reading, reading)
}

test "so does every half of the ring" {
  step = each(0..24)
  (short, hue) = each((0.0, (step + 1) * 15 % 360), (0.0001, step * 15))
  var picker = pressed(0x6699ccff, at(490, 108))
  picker.pointer_move(toward(center, F64(step) * 15.0 + 7.5 - short, 90), snap: true)
  expect picker.reading(:hue) == hue
}

test "a half of the triangle or a slider goes up too" {
  expect pressed(0x6699ccff, at(400, 81), only(fixed_triangle, 6)).reading(:value) == 80
  expect pressed(0x6699ccff, at(400, 81.001), only(fixed_triangle, 6)).reading(:value) == 70
  expect pressed(0x6699ccff, at(135, 220)).reading(:opacity) == 50
  expect pressed(0x6699ccff, at(134.999, 220)).reading(:opacity) == 40
  expect pressed(0x6699ccff, at(8.5, 240)).reading(:red) == 17
  expect pressed(0x6699ccff, at(8.499, 240)).reading(:red) == 0
}

test "red snaps from the pointer, and not from the byte that it would show" {
  var picker = pressed(0x6699ccff, at(59.497, 240))
  expect picker.reading(:red) == 51
  picker.pointer_move(at(59.497, 240))
  expect picker.reading(:red) == 60
}

test "where the triangle snaps to black, it keeps the saturation and its fraction" {
  before = open(0xe67e22ff)
  var picker = pressed(0xe67e22ff, at(461, 137), only(fixed_triangle, 6))
  expect picker.text(:hex) == "#000000" and picker.marker(ring) == before.marker(ring)
  expect picker.marker(square).x == before.marker(square).x
  picker.pointer_move(at(461, 137))
  expect picker.reading(:value) == 4
}

test "where the square snaps to black, it still sets the saturation" {
  expect hsv_readings(pressed(0xe67e22ff, at(63, 195))) == (28, 30, 0)
}

test "the ring's very center snaps the hue from before" {
  (color, hue) = each((0xe67e22ff, 30.0), (0xff0010ff, 0.0))
  var picker = pressed(u32(color), at(490, 108))
  picker.pointer_move(center, snap: true)
  expect is_near(picker.marker(slider(:hue)), at(hue, 260))
  picker.pointer_move(center)
  expect picker.marker(slider(:hue)) == open(u32(color)).marker(slider(:hue))
}

test "a pointer that's as far away as it can be snaps to an end" {
  (x, opacity) = each((-F64.max_value(), 0), (F64.max_value(), 100))
  var picker = pressed(0x6699ccff, at(137, 220))
  picker.pointer_move(at(x, 220), snap: true)
  expect picker.reading(:opacity) == opacity
}

test "a second finger can't turn snapping on, and nor can a point that isn't finite" {
  var picker = open(0x6699ccff)
  expect picker.pointer_down(layout, at(137, 220), 1)
  expect not picker.pointer_down(layout, at(137, 220), 2, snap: true)
  picker.pointer_move(at(137, 220), 2, snap: true)
  picker.pointer_move(at(F64.nan(), 220), 1, snap: true)
  expect picker.reading(:opacity) == 46
  picker.pointer_move(at(137, 220), 1, snap: true)
  expect picker.reading(:opacity) == 50
}
