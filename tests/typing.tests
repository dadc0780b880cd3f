import colorpicker { Channel, Field, Picker, Rgba, TextStatus, hex_rgba }
import ./helpers { at, click, hsv_readings, layout, open, rgb, rgba, sky, slider }

// Replaces a field's text, a key at a time.
fn type_slowly(edit picker: Picker, field: Field, text: Str) {
  for size in 0..=text.size {
    picker.type_text(field, text[..size])
    expect picker.text(field) == text[..size]
  }
}

fn texts(picker: Picker) -> List<Text> {
  var all: List<Text> = [picker.text(:hex)]
  for channel in Channel.all { all.push(picker.text(:number(channel))) }
  all
}

test "the other fields follow the one that's typed in, which is tidied when it's left" {
  var picker = Picker(sky)
  expect texts(picker) == ["#6699cc", "102", "153", "204", "210", "50", "80", "100"]
  type_slowly(edit picker, :hex, "F80")
  expect texts(picker) == ["F80", "255", "136", "0", "32", "100", "100", "100"]
  picker.leave(:hex)
  expect texts(picker) == ["#ff8800", "255", "136", "0", "32", "100", "100", "100"]
}

test "a typed color survives a visit to every other field" (red: u8, green: u8, blue: u8) {
  var picker = Picker(sky)
  type_slowly(edit picker, :hex, [red, green, blue].map(byte => Int(byte).hex(2)).join(""))
  picker.leave(:hex)
  for channel in Channel.all {
    picker.type_text(:number(channel), picker.text(:number(channel)))
    picker.leave(:number(channel))
  }

  expect picker.color() == rgb(red, green, blue)
}

test "typing a gray keeps the hue, though its first three digits are a purple" {
  var picker = Picker(sky)
  type_slowly(edit picker, :hex, "#808")
  expect picker.color() == rgb(136, 0, 136)
  type_slowly(edit picker, :hex, "#808080")
  expect picker.color() == rgb(128, 128, 128) and hsv_readings(picker) == (210, 0, 50)
}

test "a black typed after a whole color keeps the hue and saturation from before both" {
  var picker = Picker(sky)
  type_slowly(edit picker, :hex, "#00ff00")
  type_slowly(edit picker, :hex, "#000000")
  expect hsv_readings(picker) == (210, 50, 0)
}

test "erasing the text and leaving doesn't change the color" {
  var picker = Picker(sky)
  for size in reverse 0..7 { picker.type_text(:hex, "#6699cc"[..size]) }
  expect picker.text_status(:hex) == :incomplete
  picker.leave(:hex)
  expect picker.color() == sky and picker.text(:hex) == "#6699cc"
  expect picker.text_status(:hex) == :valid
}

test "a stray key after a whole color gives the color from before" {
  var picker = Picker(sky)
  type_slowly(edit picker, :hex, "#123456x")
  expect picker.text_status(:hex) == :invalid
  picker.leave(:hex)
  expect picker.text(:hex) == "#6699cc"
}

test "a number that's too large isn't taken for its first digits" {
  var picker = Picker(sky)
  type_slowly(edit picker, :number(:red), "300")
  expect picker.text_status(:number(:red)) == :invalid and picker.color() == sky
}

test "typing the number that makes a gray keeps the hue from before" {
  var picker = Picker(rgb(200, 128, 128))
  type_slowly(edit picker, :number(:red), "128")
  expect picker.color() == rgb(128, 128, 128) and picker.reading(:hue) == 0
}

test "typed hue, saturation and value are all kept, even where bytes can't hold them" {
  var picker = Picker(sky)
  type_slowly(edit picker, :number(:value), "1")
  picker.leave(:number(:value))
  type_slowly(edit picker, :number(:hue), "37")
  picker.leave(:number(:hue))
  type_slowly(edit picker, :number(:saturation), "3")
  picker.leave(:number(:saturation))
  expect texts(picker) == ["#030302", "3", "3", "2", "37", "3", "1", "100"]
}

test "another control takes over from half-typed text" {
  var picker = Picker(sky)
  picker.type_text(:hex, "#12")
  picker.press(:red, :increase)
  expect picker.text(:hex) == "#6799cc"
}

test "leaving one field doesn't disturb the typing in the next" {
  var picker = Picker(sky)
  picker.type_text(:hex, "#12")
  picker.leave(:number(:red))
  expect picker.text(:hex) == "#12"
}

test "cancel undoes all of the typing, until the field is left" {
  var picker = Picker(sky)
  type_slowly(edit picker, :hex, "#123456")
  type_slowly(edit picker, :hex, "#654")
  expect picker.cancel() and picker.text(:hex) == "#6699cc"

  picker.type_text(:hex, "#123456")
  picker.leave(:hex)
  expect not picker.cancel() and picker.color() == rgb(0x12, 0x34, 0x56)
}

test "leaving a channel ends its run of keys" {
  var picker = Picker(sky)
  picker.press(:red, :increase)
  picker.leave(:number(:red))
  expect not picker.cancel() and picker.reading(:red) == 103
}

test "a number field says whether its text can be used" {
  var picker = Picker(sky)
  expect picker.text_status(:number(:hue)) == :valid
  picker.type_text(:number(:hue), "")
  expect picker.text_status(:number(:hue)) == :incomplete and picker.color() == sky
}

test "a press that hits no control leaves half-typed text alone" {
  var picker = Picker(sky)
  picker.type_text(:hex, "#12")
  expect not picker.pointer_down(layout, each(at(250, 50), at(F64.nan(), 50)))
  picker.pointer_up()
  expect picker.text(:hex) == "#12"
}

test "leaving another field doesn't end a channel's run of keys" {
  var picker = Picker(sky)
  picker.press(:red, :increase)
  picker.leave(each(Field.hex, :number(:green), :number(:hue)))
  picker.press(:red, :increase)
  expect picker.cancel() and picker.color() == sky
}

test "a touch that's canceled to scroll the page doesn't undo a typed color" {
  var picker = Picker(sky)
  picker.type_text(:hex, "123456")
  expect not picker.pointer_down(layout, at(250, 50), 1)
  picker.pointer_cancel(1)
  expect picker.color() == rgb(0x12, 0x34, 0x56) and picker.text(:hex) == "123456"
}

test "eight digits are typed through two shorthands and an opaque color" {
  var picker = open(0x6699cc80)
  steps: List<(Text, TextStatus, u32)> = [
    ("#", :incomplete, 0x6699cc80),
    ("#8", :incomplete, 0x6699cc80),
    ("#80", :incomplete, 0x6699cc80),
    ("#808", :valid, 0x880088ff),
    ("#8080", :valid, 0x88008800),
    ("#80808", :incomplete, 0x6699cc80),
    ("#808080", :valid, 0x808080ff),
    ("#8080804", :incomplete, 0x6699cc80),
    ("#80808040", :valid, 0x80808040),
    ("#808080400", :invalid, 0x6699cc80),
    ("#80808040", :valid, 0x80808040),
  ]

  for (text, status, color) in steps {
    picker.type_text(:hex, text)
    expect picker.text_status(:hex) == status and picker.rgba() == rgba(color)
  }

  expect picker.reading(:hue) == 210 and picker.reading(:opacity) == 25
  expect picker.cancel() and picker.rgba() == rgba(0x6699cc80)
}

test "text with the opacity's own byte doesn't move its marker" {
  (x, text) = each((160.4, "#ff000088"), (160.4, "#f008"), (299.6, "#ff0000"), (299.6, "#f00"))
  var picker = open(0x6699cc00)
  click(edit picker, at(x, 220))
  before = picker.marker(slider(:opacity))
  picker.type_text(:hex, text)
  expect picker.color() == rgb(255, 0, 0) and picker.marker(slider(:opacity)) == before
}

test "four or eight digits aren't a color to a picker without opacity" {
  (text, status) = each(
    ("#f008", TextStatus.incomplete),
    ("#f00f", :incomplete),
    ("#ff00008", :invalid),
    ("#ff000080", :invalid),
    ("#ff0000ff", :invalid),
  )

  var picker = Picker(sky)
  picker.type_text(:hex, text)
  expect picker.text_status(:hex) == status and picker.rgba() == rgba(0x6699ccff)
}

test "eight digits that are typed slowly remember what six would" (first: Rgba, typed: Rgba) {
  color = each(typed, rgb(typed.red, typed.red, typed.red).with_alpha(typed.alpha), rgba(0x40))
  var picker = Picker.with_opacity(first), plain = Picker(first.rgb())
  type_slowly(edit picker, :hex, hex_rgba(color))
  plain.choose(color.rgb())
  expect picker.rgba() == color and hsv_readings(picker) == hsv_readings(plain)
}

test "a number that the field already shows is ignored, but is exact after other text" {
  var picker = open(0x6699ccfe)
  picker.type_text(:number(:opacity), "100")
  expect picker.rgba() == rgba(0x6699ccfe) and not picker.cancel()
  picker.type_text(:number(:opacity), "10")
  expect picker.rgba() == rgba(0x6699cc1a)
  picker.type_text(:number(:opacity), "100")
  expect picker.rgba() == rgba(0x6699ccff)
  expect picker.cancel() and picker.rgba() == rgba(0x6699ccfe)
}

test "a typed gray keeps a saturation that still rounds to it" {
  var picker = open(0x6699ccff)
  picker.type_text(:number(:saturation), "5")
  picker.leave(:number(:saturation))
  picker.type_text(:hex, "#111111")
  expect hsv_readings(picker) == (210, 5, 7)
  picker.press(:value, :end)
  expect picker.rgba() == rgba(0xf2f9ffff)
}

test "a press takes over from four digits as it does from any color" {
  var picker = open(0x6699ccff)
  picker.type_text(:hex, "#6699c")
  picker.type_text(:hex, "#6699")
  expect picker.rgba() == rgba(0x66669999)
  expect picker.pointer_down(layout, at(200, 0)) and picker.rgba() == rgba(0x0000ff99)
  expect picker.cancel() and picker.rgba() == rgba(0x66669999)
}
