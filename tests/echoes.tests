// The app's own copy of the color, when it comes after the control is finished with.
import colorpicker { Control, Layout, Picker, Point, Ring, Slider }
import ./helpers { at, hsv_readings, is_near, opacity_slider, rgb, rgba, shades }

const ring: Control = :ring(Ring { center: at(400, 100), inner_radius: 80, outer_radius: 100 })

const red_slider: Control =
  :slider(Slider { channel: :red, from: at(0, 240), to: at(255, 240), thickness: 10 })

const layout = Layout { controls: [shades, ring, opacity_slider, red_slider], marker_radius: 6 }

fn drag(edit picker: Picker, start: Point, path: [Point], snap: Bool = false) {
  expect picker.pointer_down(layout, start)
  for point in path { picker.pointer_move(point, snap: snap) }
  picker.pointer_up()
}

fn echo(edit picker: Picker, copies: [u32]) {
  for color in copies { expect picker.follow_rgba(rgba(color)) }
}

test "late echoes of a drag out of a gray and back keep its hue" {
  var picker = Picker.with_opacity(rgba(0x6699ccff))
  picker.choose(rgb(128, 128, 128))
  drag(edit picker, at(128, 240), [at(171, 240), at(128, 240)])
  expect picker.follow(rgb(171, 128, 128)) and picker.reading(:hue) == 0
  picker.leave(:hex)
  expect picker.follow(rgb(128, 128, 128)) and picker.reading(:hue) == 210
  picker.press(:saturation, :end)
  expect picker.text(:hex) == "#004080"
}

test "late echoes of a very dark color keep its hue and saturation" {
  var picker = Picker.with_opacity(rgba(0x6699ccff))
  picker.type_text(:number(:value), "2")
  picker.leave(:number(:value))
  drag(edit picker, at(400, 10), [at(490, 124)], snap: true)
  echo(edit picker, [0x050303ff, 0x030503ff])
  expect hsv_readings(picker) == (105, 50, 2)
}

test "a copy with my opacity's byte brings back its fraction, whatever its color" {
  var picker = Picker.with_opacity(rgba(0x6699ccff))
  drag(edit picker, at(60, 220), [at(151, 220)])
  echo(edit picker, [0x6699cc33, each(0x6699cc80, 0xff000080)])
  expect is_near(picker.marker(opacity_slider), at(151, 220))
}

test "a copy of my black brings it back, whichever copies came between" {
  var picker = Picker.with_opacity(rgba(0x6699ccff))
  drag(edit picker, at(20, 100), [at(180, 200)])
  echo(edit picker, [0x737980ff, 0x000000ff])
  expect is_near(picker.marker(shades), at(180, 200))
  echo(edit picker, [0x00ff00ff, 0x808080ff])
  expect picker.reading(:hue) == 120
  echo(edit picker, [each(0x000000ff, 0x00000033)])
  expect hsv_readings(picker) == (210, 90, 0)
}

test "the color that a picker opens with isn't mine, until I do something that it takes" {
  var picker = Picker.with_opacity(rgba(0x000000ff))
  picker.accept()
  picker.type_text(:hex, "#000000")
  picker.pointer_cancel()
  expect not picker.cancel()
  echo(edit picker, [0x00ff00ff, 0x000000ff])
  expect hsv_readings(picker) == (120, 100, 0)

  picker.revert()
  echo(edit picker, [0x00ff00ff, 0x000000ff])
  expect hsv_readings(picker) == (0, 0, 0)
}
