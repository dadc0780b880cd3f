import colorpicker { Control, Picker, Slider }
import ./helpers {
  at, center, hsv_readings, is_near, layout, oblong, only, open, rgb, rgba, sky, slider, square,
}

test "a press on the square moves its marker there, and the sliders follow" {
  var picker = Picker(sky)
  expect is_near(picker.marker(oblong), at(110, 440))
  expect picker.pointer_down(layout, at(210, 480))
  expect picker.color() == rgb(0, 51, 102) and hsv_readings(picker) == (210, 100, 40)
  expect is_near(picker.marker(oblong), at(210, 480))
  expect is_near(picker.marker(slider(:green)), at(51, 320))
  expect is_near(picker.marker(slider(:value)), at(40, 300))
}

test "dragging through gray and black and back keeps the hue" {
  var picker = Picker(sky)
  _ = picker.pointer_down(layout, at(0, 80))
  expect picker.color() == rgb(153, 153, 153)
  picker.pointer_move(at(50, 200))
  picker.pointer_up()
  expect picker.color() == rgb(0, 0, 0) and is_near(picker.marker(square), at(50, 200))

  _ = picker.pointer_down(layout, at(100, 40))
  expect picker.color() == sky
}

test "a red slider that passes through gray has the first hue there, from either side" {
  var picker = Picker(rgb(200, 100, 100))
  _ = picker.pointer_down(layout, at(50, 240))
  expect picker.reading(:hue) == 180
  picker.pointer_move(at(100, 240))
  expect picker.color() == rgb(100, 100, 100) and picker.reading(:hue) == 0
}

test "a drag that leaves the square rests at its nearest edge" {
  (pointer, rest) = each(
    (at(-50, 470), at(10, 470)),
    (at(500, 445), at(210, 445)),
    (at(60, 240), at(60, 420)),
    (at(60, 600), at(60, 520)),
    (center, at(210, 420)),
    (at(1e308, -1e308), at(210, 420)),
  )

  var picker = Picker(sky)
  _ = picker.pointer_down(layout, at(50, 450))
  picker.pointer_move(pointer)
  expect picker.dragged() == oblong and is_near(picker.marker(oblong), rest)
  expect picker.reading(:hue) == 210
}

test "a drag stays with its slider while it crosses the others" {
  var picker = Picker(sky)
  _ = picker.pointer_down(layout, at(20, 240))
  picker.pointer_move(at(30, 320))
  expect picker.color() == rgb(30, 153, 204)
  picker.pointer_move(at(900, 50))
  expect picker.color() == rgb(255, 153, 204)
}

test "the hue slider rests at its far end, and doesn't wrap to the start" {
  var picker = Picker(sky)
  _ = picker.pointer_down(layout, at(300, 260))
  picker.pointer_move(at(400, 260))
  picker.pointer_up()
  picker.press(:red, :increase)
  expect picker.text(:number(:hue)) == "360"
}

test "a slider can run upward" {
  upright: Control =
    :slider(Slider { channel: :value, from: at(5, 100), to: at(5, 0), thickness: 10 })
  var picker = Picker(sky)
  expect picker.pointer_down(only(upright, 0), at(9, 75))
  expect picker.reading(:value) == 25 and is_near(picker.marker(upright), at(5, 75))
}

test "a press beside the controls does nothing, and nor do moves after it" {
  var picker = Picker(sky)
  expect not picker.pointer_down(layout, each(at(9, 450), at(50, 521), at(20, 246), at(256, 240)))
  picker.pointer_move(at(50, 50))
  expect picker.color() == sky and picker.dragged() is none
}

test "a marker that's grabbed off center moves only as far as the pointer" {
  var picker = Picker(sky)
  _ = picker.pointer_down(layout, at(106, 242))
  expect picker.color() == sky
  picker.pointer_move(at(107, 242))
  expect picker.reading(:red) == 103
}

test "a marker can be grabbed where it hangs over the edge" {
  var picker = Picker(rgb(255, 255, 255))
  expect picker.pointer_down(layout, at(-3, -3)) and picker.dragged() == square
}

test "a field that loses the focus after the press doesn't end the drag" {
  var picker = Picker(sky)
  picker.type_text(:hex, "#12")
  _ = picker.pointer_down(layout, at(20, 240))
  picker.leave(:hex)
  picker.pointer_move(at(30, 240))
  expect picker.text(:hex) == "#1e99cc"
}

test "a second finger can't take over, move or end the drag" {
  var picker = Picker(sky)
  _ = picker.pointer_down(layout, at(20, 240), 1)
  expect not picker.pointer_down(layout, at(50, 50), 2)
  picker.pointer_move(at(60, 60), 2)
  picker.pointer_up(2)
  expect picker.color() == rgb(20, 153, 204)
  picker.pointer_move(at(30, 240), 1)
  expect picker.color() == rgb(30, 153, 204)
}

test "a new press ends a drag whose release was lost" {
  var picker = Picker(sky)
  _ = picker.pointer_down(layout, at(20, 240))
  expect picker.pointer_down(layout, at(40, 320)) and picker.color() == rgb(20, 40, 204)
}

test "a new press ends that drag even if it hits no control" {
  var picker = Picker(sky)
  _ = picker.pointer_down(layout, at(20, 240))
  expect not picker.pointer_down(layout, each(at(250, 50), at(F64.nan(), 50)))
  expect picker.dragged() is none and picker.color() == rgb(20, 153, 204)
}

test "a point that isn't finite is ignored" {
  nowhere = each(at(F64.nan(), 50), at(50, F64.infinity()))
  var picker = Picker(sky)
  expect not picker.pointer_down(layout, nowhere)
  _ = picker.pointer_down(layout, at(20, 240))
  picker.pointer_move(nowhere)
  expect picker.color() == rgb(20, 153, 204)
}

test "cancel undoes a drag, and a swatch ends one" {
  var picker = Picker(sky)
  _ = picker.pointer_down(layout, at(50, 50))
  expect picker.cancel()
  picker.pointer_move(at(60, 60))
  expect picker.color() == sky

  _ = picker.pointer_down(layout, at(50, 50))
  picker.choose(rgb(1, 2, 3))
  picker.pointer_move(at(60, 60))
  expect picker.color() == rgb(1, 2, 3)
}

test "a palm that the system cancels doesn't undo another finger's drag" {
  var picker = Picker(sky)
  _ = picker.pointer_down(layout, at(20, 240), 1)
  _ = picker.pointer_down(layout, at(50, 50), 2)
  picker.pointer_cancel(2)
  picker.pointer_move(at(30, 240), 1)
  expect picker.color() == rgb(30, 153, 204)
}

test "a canceled pointer undoes its own drag" {
  var picker = Picker(sky)
  _ = picker.pointer_down(layout, at(20, 240), 1)
  picker.pointer_move(at(30, 240), 1)
  picker.pointer_cancel(1)
  expect picker.color() == sky and picker.dragged() is none
}

test "a key ends a drag on its own slider, and Escape then undoes just the key" {
  var picker = open(0x6699ccff)
  expect picker.pointer_down(layout, at(20, 240)) and picker.rgba() == rgba(0x1499ccff)
  picker.press(:red, :increase)
  expect picker.rgba() == rgba(0x1599ccff) and picker.dragged() is none
  picker.pointer_move(at(200, 240))
  expect picker.rgba() == rgba(0x1599ccff)
  picker.pointer_cancel()
  expect picker.rgba() == rgba(0x1599ccff)
  expect picker.cancel() and picker.rgba() == rgba(0x1499ccff)
}

test "accepting ends a drag, and makes its color the previous one" {
  var picker = open(0x6699ccff)
  expect picker.pointer_down(layout, at(150, 220))
  picker.accept()
  expect picker.rgba() == rgba(0x6699cc80) and picker.previous_rgba() == rgba(0x6699cc80)
  expect picker.dragged() is none
  picker.pointer_move(at(30, 220))
  expect picker.rgba() == rgba(0x6699cc80) and not picker.cancel()

  expect picker.choose_rgba(rgba(0xff0000ff))
  picker.revert()
  expect picker.rgba() == rgba(0x6699cc80)
}
