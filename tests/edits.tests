// An edit works from the color before it, whichever colors it passes through.
import colorpicker { Picker }
import ./helpers { hsv_readings, rgb, rgba, sky }

test "erasing the hexadecimal field keeps the opacity" {
  var picker = Picker.with_opacity(rgba(0x6699cc80))
  for size in reverse 0..9 {
    text = "#6699cc80"[..size]
    picker.type_text(:hex, text)
    expect picker.rgba() == match text {
      "#6699cc" => rgba(0x6699ccff)
      "#6699" => rgba(0x66669999)
      "#669" => rgba(0x666699ff)
      else => rgba(0x6699cc80)
    }
  }

  picker.leave(:hex)
  expect picker.rgba() == rgba(0x6699cc80)
}

test "incomplete text gives the color from before the edit in a picker without opacity too" {
  var picker = Picker(sky)
  picker.type_text(:hex, "#ff8800")
  expect picker.color() == rgb(255, 136, 0)
  picker.type_text(:hex, "#ff880")
  expect picker.color() == sky
}

test "editing eight digits keeps the hue, though six of them are a blue" {
  var picker = Picker.with_opacity(rgba(0xff000080))
  steps: List<(Text, u32)> = [
    ("#f000080", 0xff000080),
    ("#000080", 0x000080ff),
    ("#0000080", 0xff000080),
    ("#00000080", 0x00000080),
  ]

  for (text, color) in steps {
    picker.type_text(:hex, text)
    expect picker.rgba() == rgba(color)
  }

  expect hsv_readings(picker) == (0, 100, 0)
  picker.leave(:hex)
  picker.press(:value, :end)
  expect picker.rgba() == rgba(0xff000080)
}
