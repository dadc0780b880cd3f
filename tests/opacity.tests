// The opacity's slider, keys and field, and a picker that has none.
import colorpicker { Control, Layout, Picker, Slider, SliderKey }
import ./helpers { at, click, hsv_readings, is_near, layout, open, rgba, sky, slider, square }

test "a drag on the opacity goes through clear and back, and changes nothing else" {
  var picker = open(0x6699ccff)
  expect picker.pointer_down(layout, at(150, 220))
  expect picker.rgba() == rgba(0x6699cc80) and picker.text(:number(:opacity)) == "50"
  expect picker.text(:hex) == "#6699cc80"

  picker.pointer_move(at(-40, 100))
  expect picker.rgba() == rgba(0x6699cc00) and picker.marker(slider(:opacity)) == at(0, 220)
  expect hsv_readings(picker) == (210, 50, 80)

  picker.pointer_move(at(400, 220))
  picker.pointer_up()
  expect picker.text(:hex) == "#6699cc"
}

test "the square keeps the opacity, even through black" {
  var picker = open(0x6699cc80)
  click(edit picker, at(100, 200))
  expect picker.rgba() == rgba(0x00000080)
  click(edit picker, at(100, 40))
  expect picker.rgba() == rgba(0x6699cc80)
}

test "the opacity's keys keep its fraction, and its field is exact" {
  var picker = open(0x6699cc7f)
  expect picker.reading(:opacity) == 50
  picker.press(:opacity, :increase)
  expect picker.rgba() == rgba(0x6699cc82) and picker.reading(:opacity) == 51
  picker.press(:opacity, :decrease)
  expect picker.rgba() == rgba(0x6699cc7f)
  picker.press(:opacity, :page_down)
  expect picker.rgba() == rgba(0x6699cc66) and picker.reading(:opacity) == 40

  picker.leave(:number(:opacity))
  picker.type_text(:number(:opacity), "30")
  expect picker.rgba() == rgba(0x6699cc4d)
  picker.type_text(:number(:opacity), "300")
  expect picker.text_status(:number(:opacity)) == :invalid and picker.rgba() == rgba(0x6699cc66)
}

test "Escape, a canceled pointer and the previous color restore the opacity's fraction" {
  var picker = open(0x6699ccff)
  click(edit picker, at(151, 220))
  picker.accept()
  expect picker.previous_rgba() == rgba(0x6699cc80)

  expect picker.pointer_down(layout, at(20, 220))
  match each(0..3) {
    0 => expect picker.cancel()
    1 => picker.pointer_cancel()
    else => picker.revert()
  }

  expect picker.rgba() == rgba(0x6699cc80)
    and is_near(picker.marker(slider(:opacity)), at(151, 220))
}

test "a picker without opacity ignores its slider, keys and field" {
  var picker = Picker(sky)
  expect not picker.pointer_down(layout, each(at(150, 220), at(300, 220)))
  picker.press(:opacity, :home)
  picker.type_text(:number(:opacity), "30")
  expect picker.rgba() == rgba(0x6699ccff) and picker.text(:number(:opacity)) == "100"
  expect not picker.has_opacity and not picker.cancel()
}

test "an ignored opacity key doesn't end a drag, typing or a run of keys" {
  var picker = Picker(sky)
  match each(0..3) {
    0 => expect picker.pointer_down(layout, at(20, 20))
    1 => picker.type_text(:hex, "#123")
    else => picker.press(:red, :home)
  }

  picker.press(:opacity, each(SliderKey.all))
  expect picker.color() != sky
  expect picker.cancel() and picker.color() == sky
}

test "an ignored opacity slider and its marker don't hide the control under them" {
  over: Control =
    :slider(Slider { channel: :opacity, from: at(0, 100), to: at(150, 100), thickness: 10 })
  var picker = Picker(sky)
  point = each(at(50, 100), at(150, 100))
  expect picker.pointer_down(Layout { controls: [over, square], marker_radius: 6 }, point)
  expect picker.dragged() == square and is_near(picker.marker(square), point)
}
