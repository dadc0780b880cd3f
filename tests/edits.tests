// An edit works from the color before it, whichever colors it passes through.
import colorpicker { Picker }
import ./helpers { hsv_readings, open, rgb, rgba, sky }

test "erasing the hexadecimal field keeps the opacity" {
  var picker = open(0x6699cc80)
  for size in reverse 0..9 {
    text = "#6699cc80"[..size]
    picker.type_text(:hex, text)
    expect picker.rgba() == match text {
      "#6699cc" => rgba(0x6699ccff)
      "#6699" => rgba(0x66669999)
      "#669" => rgba(0x666699ff)
      else => rgba(0x6699cc80)
    }
  }

  picker.leave(:hex)
  expect picker.rgba() == rgba(0x6699cc80)
}

test "incomplete text gives the color from before the edit in a picker without opacity too" {
  var picker = Picker(sky)
  picker.type_text(:hex, "#ff8800")
  expect picker.color() == rgb(255, 136, 0)
  picker.type_text(:hex, "#ff880")
  expect picker.color() == sky
}

test "editing eight digits keeps the hue, though six of them are a blue" {
  var picker = open(0xff000080)
  steps: List<(Text, u32)> = [
    ("#f000080", 0xff000080),
    ("#000080", 0x000080ff),
    ("#0000080", 0xff000080),
    ("#00000080", 0x00000080),
  ]

  for (text, color) in steps {
    picker.type_text(:hex, text)
    expect picker.rgba() == rgba(color)
  }

  expect hsv_readings(picker) == (0, 100, 0)
  picker.leave(:hex)
  picker.press(:value, :end)
  expect picker.rgba() == rgba(0xff000080)
}

test "Escape undoes typing and the keys after it" {
  var picker = open(0x6699ccff)
  picker.type_text(:number(:red), "10")
  picker.press(:red, :increase)
  expect picker.text(:hex) == "#0b99cc"
  expect picker.cancel() and picker.text(:hex) == "#6699cc"
}

test "an emptied field gives the color from before its keys, until it's left" {
  var picker = open(0x6699ccff)
  picker.press(:red, :increase)
  picker.type_text(:number(:red), "10")
  picker.type_text(:number(:red), "")
  expect picker.text(:hex) == "#6699cc"
  picker.press(:red, :increase)
  expect picker.text(:hex) == "#6799cc" and picker.text(:number(:red)) == "103"

  picker.leave(:number(:red))
  picker.type_text(:number(:red), "10")
  expect picker.cancel() and picker.text(:hex) == "#6799cc"
}

test "a gray that keys and typing return to has the hue from before both" {
  var picker = open(0x6699ccff)
  picker.choose(rgb(128, 128, 128))
  picker.press(:red, :increase)
  picker.type_text(:number(:red), "128")
  expect picker.text(:hex) == "#808080" and picker.reading(:hue) == 210

  picker.leave(:number(:red))
  picker.type_text(:number(:red), "129")
  picker.press(:red, :decrease)
  expect picker.text(:hex) == "#808080" and picker.reading(:hue) == 210
}

// Page Up on the saturation gives #528fcc, and Page Down on the value then gives #477db3.
fn steered() -> Picker {
  var picker = open(0x6699ccff)
  picker.press(:saturation, :page_up)
  picker.press(:value, :page_down)
  picker
}

test "Escape undoes the keys of both the saturation and the value" {
  var picker = steered()
  picker.type_text(:number(:saturation), "50")
  expect picker.text(:hex) == "#477db3"
  picker.press(:saturation, :page_up)
  expect picker.text(:hex) == "#3674b3"
  expect picker.cancel() and picker.color() == sky
  expect not picker.cancel()
}

test "leaving the saturation keeps its keys from a later Escape" {
  var picker = open(0x6699ccff)
  picker.press(:saturation, :page_up)
  picker.leave(:number(:saturation))
  picker.press(:value, :page_down)
  expect picker.cancel() and picker.text(:hex) == "#528fcc"
}

test "the saturation's keys and the value's are one edit for Escape alone" {
  var picker = steered()
  picker.leave(:number(:saturation))
  picker.type_text(:number(:value), "")
  expect picker.text(:hex) == "#528fcc"
  expect picker.cancel() and picker.color() == sky
}

test "a saturation key after typing in the value begins a new edit" {
  var picker = steered()
  picker.type_text(:number(:value), "80")
  picker.press(:saturation, :page_up)
  expect picker.cancel() and picker.text(:hex) == "#528fcc"
}

test "a hue key after a saturation key begins a new edit" {
  var picker = open(0x6699ccff)
  picker.press(:saturation, :page_up)
  picker.press(:hue, :page_up)
  expect picker.rgba() == rgba(0x527accff)
  expect picker.cancel() and picker.rgba() == rgba(0x528fccff)
  expect not picker.cancel()
}
