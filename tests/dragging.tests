import colorpicker { Channel, Control, Layout, Picker, Slider }
import ./helpers { at, hsv_readings, is_near, layout, rgb, sky, slider, square }

test "a press on the square moves its marker there, and the sliders follow" {
  var picker = Picker(sky)
  expect is_near(picker.marker(square), at(110, 40))
  expect picker.pointer_down(layout, at(210, 80))
  expect picker.color() == rgb(0, 51, 102) and hsv_readings(picker) == (210, 100, 40)
  expect is_near(picker.marker(square), at(210, 80))
  expect is_near(picker.marker(slider(:green)), at(51, 220))
  expect is_near(picker.marker(slider(:value)), at(40, 300))
}

test "dragging through gray and black and back keeps the hue" {
  var picker = Picker(sky)
  _ = picker.pointer_down(layout, at(10, 60))
  expect picker.color() == rgb(153, 153, 153)
  picker.pointer_move(at(60, 120))
  picker.pointer_up()
  expect picker.color() == rgb(0, 0, 0) and is_near(picker.marker(square), at(60, 120))

  _ = picker.pointer_down(layout, at(110, 40))
  expect picker.color() == sky
}

test "a red slider that passes through gray has the first hue there, from either side" {
  var picker = Picker(rgb(200, 100, 100))
  _ = picker.pointer_down(layout, at(50, 200))
  expect picker.reading(:hue) == 180
  picker.pointer_move(at(100, 200))
  expect picker.color() == rgb(100, 100, 100) and picker.reading(:hue) == 0
}

test "a drag that leaves the square rests at its nearest edge" {
  (pointer, rest) = each(
    (at(-50, 70), at(10, 70)),
    (at(500, 45), at(210, 45)),
    (at(60, -1), at(60, 20)),
    (at(60, 200), at(60, 120)),
    (at(1e308, -1e308), at(210, 20)),
  )

  var picker = Picker(sky)
  _ = picker.pointer_down(layout, at(50, 50))
  picker.pointer_move(pointer)
  expect picker.dragged() == square and is_near(picker.marker(square), rest)
  expect picker.reading(:hue) == 210
}

test "a drag stays with its slider while it crosses the others" {
  var picker = Picker(sky)
  _ = picker.pointer_down(layout, at(20, 200))
  picker.pointer_move(at(30, 220))
  expect picker.color() == rgb(30, 153, 204)
  picker.pointer_move(at(900, 50))
  expect picker.color() == rgb(255, 153, 204)
}

test "the hue slider rests at its far end, and doesn't wrap to the start" {
  var picker = Picker(sky)
  _ = picker.pointer_down(layout, at(300, 260))
  picker.pointer_move(at(400, 260))
  picker.pointer_up()
  picker.press(:red, :increase)
  expect picker.text(:number(:hue)) == "360"
}

test "a slider can run upward" {
  upright: Control =
    :slider(Slider { channel: :value, from: at(5, 100), to: at(5, 0), thickness: 10 })
  var picker = Picker(sky)
  expect picker.pointer_down(Layout { controls: [upright], marker_radius: 0 }, at(9, 75))
  expect picker.reading(:value) == 25 and is_near(picker.marker(upright), at(5, 75))
}

test "a press beside the controls does nothing, and nor do moves after it" {
  var picker = Picker(sky)
  expect not picker.pointer_down(layout, each(at(9, 50), at(50, 121), at(20, 206), at(256, 200)))
  picker.pointer_move(at(50, 50))
  expect picker.color() == sky and picker.dragged() is none
}

test "a marker that's grabbed off center moves only as far as the pointer" {
  var picker = Picker(sky)
  _ = picker.pointer_down(layout, at(106, 202))
  expect picker.color() == sky
  picker.pointer_move(at(107, 202))
  expect picker.reading(:red) == 103
}

test "a marker can be grabbed where it hangs over the edge" {
  var picker = Picker(rgb(255, 255, 255))
  expect picker.pointer_down(layout, at(7, 17)) and picker.dragged() == square
}

test "a field that loses the focus after the press doesn't end the drag" {
  var picker = Picker(sky)
  picker.type_text(:hex, "#12")
  _ = picker.pointer_down(layout, at(20, 200))
  picker.leave(:hex)
  picker.pointer_move(at(30, 200))
  expect picker.text(:hex) == "#1e99cc"
}

test "an app that echoes every update doesn't disturb the drag" {
  var picker = Picker(sky)
  _ = picker.pointer_down(layout, at(50, 50))
  for y in 50..130 {
    picker.pointer_move(at(77.7, F64(y)))
    expect picker.follow(picker.color())
    picker.type_text(:hex, picker.text(:hex))
    for channel in Channel.all {
      picker.type_text(:number(channel), picker.text(:number(channel)))
    }

    expect is_near(picker.marker(square), at(77.7, F64(min(y, 120))), 0.01)
  }
}

test "a second finger can't take over, move or end the drag" {
  var picker = Picker(sky)
  _ = picker.pointer_down(layout, at(20, 200), 1)
  expect not picker.pointer_down(layout, at(50, 50), 2)
  picker.pointer_move(at(60, 60), 2)
  picker.pointer_up(2)
  expect picker.color() == rgb(20, 153, 204)
  picker.pointer_move(at(30, 200), 1)
  expect picker.color() == rgb(30, 153, 204)
}

test "a new press ends a drag whose release was lost" {
  var picker = Picker(sky)
  _ = picker.pointer_down(layout, at(20, 200))
  expect picker.pointer_down(layout, at(40, 220)) and picker.color() == rgb(20, 40, 204)
}

test "a new press ends that drag even if it hits no control" {
  var picker = Picker(sky)
  _ = picker.pointer_down(layout, at(20, 200))
  expect not picker.pointer_down(layout, each(at(300, 50), at(F64.nan(), 50)))
  expect picker.dragged() is none and picker.color() == rgb(20, 153, 204)
}

test "a point that isn't finite is ignored" {
  nowhere = each(at(F64.nan(), 50), at(50, F64.infinity()))
  var picker = Picker(sky)
  expect not picker.pointer_down(layout, nowhere)
  _ = picker.pointer_down(layout, at(20, 200))
  picker.pointer_move(nowhere)
  expect picker.color() == rgb(20, 153, 204)
}

test "cancel undoes a drag, and a swatch ends one" {
  var picker = Picker(sky)
  _ = picker.pointer_down(layout, at(50, 50))
  expect picker.cancel()
  picker.pointer_move(at(60, 60))
  expect picker.color() == sky

  _ = picker.pointer_down(layout, at(50, 50))
  picker.choose(rgb(1, 2, 3))
  picker.pointer_move(at(60, 60))
  expect picker.color() == rgb(1, 2, 3)
}

test "a late echo of the color doesn't interrupt a drag or typing" {
  var picker = Picker(sky)
  _ = picker.pointer_down(layout, at(20, 200))
  expect not picker.follow(sky)
  picker.pointer_move(at(30, 200))
  expect picker.color() == rgb(30, 153, 204)

  picker.pointer_up()
  picker.type_text(:hex, "#12")
  expect not picker.follow(sky) and picker.text(:hex) == "#12"
  picker.leave(:hex)
  expect picker.follow(sky) and picker.color() == sky
}

test "a drag into black keeps its hue and saturation when its echoes come after the release" {
  var picker = Picker(sky)
  _ = picker.pointer_down(layout, at(110, 119.75))
  nearly_black = picker.color()
  expect nearly_black == rgb(0, 0, 1)
  picker.pointer_move(at(110, 120))
  picker.pointer_up()

  expect picker.follow(nearly_black) and picker.follow(rgb(0, 0, 0))
  expect hsv_readings(picker) == (210, 50, 0)
}

test "a palm that the system cancels doesn't undo another finger's drag" {
  var picker = Picker(sky)
  _ = picker.pointer_down(layout, at(20, 200), 1)
  _ = picker.pointer_down(layout, at(50, 50), 2)
  picker.pointer_cancel(2)
  picker.pointer_move(at(30, 200), 1)
  expect picker.color() == rgb(30, 153, 204)
}

test "a canceled pointer undoes its own drag" {
  var picker = Picker(sky)
  _ = picker.pointer_down(layout, at(20, 200), 1)
  picker.pointer_move(at(30, 200), 1)
  picker.pointer_cancel(1)
  expect picker.color() == sky and picker.dragged() is none
}
