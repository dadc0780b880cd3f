// CSS in the hexadecimal field.
import colorpicker { Picker, TextStatus }
import ./helpers { at, click, hsv_readings, open, rgba, sky, slider }

test "pasted CSS is a color, whose digits the field shows once it's left" {
  (text, color, digits) = each(
    ("rgba(255, 136, 0, 0.3)", rgba(0xff88004d), "#ff88004d"),
    ("RGB(255 136 0 / 12.5%)", rgba(0xff880020), "#ff880020"),
    ("rgb(255 136 0)", rgba(0xff8800ff), "#ff8800"),
  )

  var picker = open(0x6699cc80)
  picker.type_text(:hex, text)
  expect picker.rgba() == color and picker.text(:hex) == text and picker.text_status(:hex) == :valid
  picker.leave(:hex)
  expect picker.text(:hex) == digits
}

test "a pasted black keeps the hue, the saturation and the opacity's marker" {
  var picker = open(0x6699cc80)
  if each(false, true) {
    picker.press(:opacity, :end)
    click(edit picker, at(151, 220))
  }

  before = picker.marker(slider(:opacity))
  picker.type_text(:hex, "rgba(0,0,0,.5)")
  expect picker.rgba() == rgba(0x00000080) and hsv_readings(picker) == (210, 50, 0)
  expect picker.marker(slider(:opacity)) == before
}

test "CSS that's unfinished or wrong leaves the color" {
  (text, status) = each(
    ("rg", TextStatus.incomplete),
    ("rgba(255, 136, 0, 0.3", :incomplete),
    ("rgb(256, 0, 0)", :invalid),
    ("rgba(0, 0, 0, 1.5)", :invalid),
    ("rgb(255, 136 0)", :invalid),
  )

  var picker = open(0x6699cc80)
  picker.type_text(:hex, text)
  expect picker.text_status(:hex) == status and picker.rgba() == rgba(0x6699cc80)
}

test "editing valid CSS works from the color before it, as editing eight digits does" {
  var picker = open(0x6699cc80)
  picker.type_text(:hex, "rgb(0 255 0 / 20%)")
  picker.type_text(:hex, "rgb(0 0 0 / 20%")
  expect picker.rgba() == rgba(0x6699cc80)
  picker.type_text(:hex, "rgb(0 0 0 / 20%)")
  expect hsv_readings(picker) == (210, 50, 0)
  expect picker.cancel() and picker.rgba() == rgba(0x6699cc80)
}

test "a picker without opacity takes only CSS that's opaque" {
  var picker = Picker(sky)
  picker.type_text(:hex, each("rgba(255, 0, 0, 0.5)", "rgba(255, 0, 0, 0.998)"))
  expect picker.text_status(:hex) == :invalid and picker.rgba() == rgba(0x6699ccff)
  picker.type_text(:hex, each("rgba(255, 0, 0, 1)", "rgb(255 0 0)", "rgba(255, 0, 0, 0.999)"))
  expect picker.text_status(:hex) == :valid and picker.rgba() == rgba(0xff0000ff)
}
