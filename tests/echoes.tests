// The app's own copies of the color, which it sends to `follow`.
import colorpicker { Channel, Picker }
import ./helpers { at, drag, hsv_readings, is_near, layout, open, rgb, rgba, sky, slider, square }

fn echo(edit picker: Picker, copies: [u32]) {
  for color in copies { expect picker.follow_rgba(rgba(color)) }
}

// While a control is in use

test "an app that echoes every update doesn't disturb the drag" {
  var picker = Picker(sky)
  _ = picker.pointer_down(layout, at(50, 50))
  for y in 50..210 {
    picker.pointer_move(at(77.7, F64(y)))
    expect picker.follow(picker.color())
    picker.type_text(:hex, picker.text(:hex))
    for channel in Channel.all {
      picker.type_text(:number(channel), picker.text(:number(channel)))
    }

    expect is_near(picker.marker(square), at(77.7, F64(min(y, 200))), 0.01)
  }
}

test "a late echo of the color doesn't interrupt a drag or typing" {
  var picker = Picker(sky)
  _ = picker.pointer_down(layout, at(20, 240))
  expect not picker.follow(sky)
  picker.pointer_move(at(30, 240))
  expect picker.color() == rgb(30, 153, 204)

  picker.pointer_up()
  picker.type_text(:hex, "#12")
  expect not picker.follow(sky) and picker.text(:hex) == "#12"
  picker.leave(:hex)
  expect picker.follow(sky) and picker.color() == sky
}

test "a copy that differs only in opacity waits until a drag is over" {
  var picker = open(0x6699ccff)
  expect picker.pointer_down(layout, at(150, 220))
  expect not picker.follow_rgba(rgba(0x6699cc40))
  picker.type_text(:hex, "#6699cc40")
  expect picker.follow_rgba(rgba(0x6699cc80)) and picker.follow(sky)
  expect picker.dragged() == slider(:opacity) and picker.marker(slider(:opacity)) == at(150, 220)

  picker.pointer_cancel()
  expect picker.rgba() == rgba(0x6699ccff)
  expect picker.follow_rgba(rgba(0x6699cc40)) and picker.rgba() == rgba(0x6699cc40)
}

test "following the app's color waits until a run of keys is over" {
  var picker = Picker(sky)
  picker.press(:value, :home)
  expect picker.follow(picker.color())
  expect picker.cancel() and picker.color() == sky

  picker.press(:value, :home)
  expect not picker.follow(rgb(1, 2, 3)) and picker.color() == rgb(0, 0, 0)
  picker.leave(:number(:value))
  expect picker.follow(rgb(1, 2, 3))
  expect not picker.cancel() and picker.color() == rgb(1, 2, 3)
}

test "a run of keys isn't set back by echoes that are a key behind" {
  var picker = Picker(sky)
  picker.type_text(:number(:value), "2")
  for _ in 0..10 {
    stale = picker.color()
    picker.press(:hue, :page_up)
    _ = picker.follow(stale)
  }

  expect hsv_readings(picker) == (310, 50, 2)
  expect picker.cancel() and hsv_readings(picker) == (210, 50, 2)
}

// After the control is finished with

test "a drag into black keeps its hue and saturation when its echoes come after the release" {
  var picker = Picker(sky)
  _ = picker.pointer_down(layout, at(100, 199.5))
  nearly_black = picker.color()
  expect nearly_black == rgb(0, 0, 1)
  picker.pointer_move(at(100, 200))
  picker.pointer_up()

  expect picker.follow(nearly_black) and picker.follow(rgb(0, 0, 0))
  expect hsv_readings(picker) == (210, 50, 0)
}

test "late echoes of a drag out of a gray and back keep its hue" {
  var picker = open(0x6699ccff)
  picker.choose(rgb(128, 128, 128))
  drag(edit picker, at(128, 240), [at(171, 240), at(128, 240)])
  expect picker.follow(rgb(171, 128, 128)) and picker.reading(:hue) == 0
  picker.leave(:hex)
  expect picker.follow(rgb(128, 128, 128)) and picker.reading(:hue) == 210
  picker.press(:saturation, :end)
  expect picker.text(:hex) == "#004080"
}

test "late echoes of a very dark color keep its hue and saturation" {
  var picker = open(0x6699ccff)
  picker.type_text(:number(:value), "2")
  picker.leave(:number(:value))
  drag(edit picker, at(400, 10), [at(490, 124)], snap: true)
  echo(edit picker, [0x050303ff, 0x030503ff])
  expect hsv_readings(picker) == (105, 50, 2)
}

test "a copy with my opacity's byte brings back its fraction, whatever its color" {
  var picker = open(0x6699ccff)
  drag(edit picker, at(60, 220), [at(151, 220)])
  echo(edit picker, [0x6699cc33, each(0x6699cc80, 0xff000080)])
  expect is_near(picker.marker(slider(:opacity)), at(151, 220))
}

test "a copy of my black brings it back, whichever copies came between" {
  var picker = open(0x6699ccff)
  drag(edit picker, at(20, 100), [at(180, 200)])
  echo(edit picker, [0x737980ff, 0x000000ff])
  expect is_near(picker.marker(square), at(180, 200))
  echo(edit picker, [0x00ff00ff, 0x808080ff])
  expect picker.reading(:hue) == 120
  echo(edit picker, [each(0x000000ff, 0x00000033)])
  expect hsv_readings(picker) == (210, 90, 0)
}

test "the color that a picker opens with isn't mine, until I do something that it takes" {
  var picker = open(0x000000ff)
  picker.accept()
  picker.type_text(:hex, "#000000")
  picker.pointer_cancel()
  expect not picker.cancel()
  echo(edit picker, [0x00ff00ff, 0x000000ff])
  expect hsv_readings(picker) == (120, 100, 0)

  picker.revert()
  echo(edit picker, [0x00ff00ff, 0x000000ff])
  expect hsv_readings(picker) == (0, 0, 0)
}

test "a swatch with my color's bytes doesn't bring it back, and becomes mine instead" {
  var picker = open(0x6699ccff)
  picker.choose(rgb(128, 128, 128))
  expect picker.reading(:hue) == 210
  echo(edit picker, [0x00ff00ff])
  picker.choose(rgb(128, 128, 128))
  expect picker.reading(:hue) == 120
  echo(edit picker, [0xff0000ff, 0x808080ff])
  expect picker.reading(:hue) == 120
}

test "a key that's stopped by an end still makes the color mine" {
  black = rgb(0, 0, 0)
  var picker = Picker(black)
  expect picker.follow(rgb(0, 255, 0)) and picker.follow(black)
  before = Channel.all.map(channel => picker.reading(channel))
  picker.press(:value, :decrease)
  expect Channel.all.map(channel => picker.reading(channel)) == before
  picker.leave(:number(:value))
  expect picker.follow(sky) and picker.follow(black)
  expect hsv_readings(picker) == (120, 100, 0)
}
