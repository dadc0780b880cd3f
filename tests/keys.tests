import colorpicker { Channel, Picker, SliderKey }
import ./helpers { hsv_readings, rgb, sky }

test "each key moves a slider by its step" {
  (key, green) = each(
    (SliderKey.increase, u8(154)),
    (:decrease, 152),
    (:page_up, 163),
    (:page_down, 143),
    (:home, 0),
    (:end, 255),
  )

  var picker = Picker(sky)
  picker.press(:green, key)
  expect picker.color() == rgb(102, green, 204)
}

test "keys stop at the ends" {
  channel = each(Channel.all)
  var picker = if channel == :opacity {
    Picker.with_opacity(sky.with_alpha(128))
  } else {
    Picker(sky)
  }

  picker.press(channel, :end)
  picker.press(channel, :increase)
  expect picker.reading(channel) == channel.maximum
  picker.press(channel, :home)
  picker.press(channel, :page_down)
  expect picker.reading(channel) == 0
}

test "stepping down to black and up again returns to the same color" {
  var picker = Picker(sky)
  for _ in 0..80 { picker.press(:value, :decrease) }
  expect picker.color() == rgb(0, 0, 0) and hsv_readings(picker) == (210, 50, 0)
  for _ in 0..80 { picker.press(:value, :increase) }
  expect picker.color() == sky
}

test "the hue of black can be stepped, though the color doesn't change" {
  var picker = Picker(rgb(0, 0, 0))
  for _ in 0..12 { picker.press(:hue, :page_up) }
  picker.press(:saturation, :end)
  expect picker.color() == rgb(0, 0, 0)
  picker.press(:value, :end)
  expect picker.color() == rgb(0, 255, 0)
}

test "a gray that keys return to has the hue that they began with" {
  var picker = Picker(sky)
  picker.choose(rgb(90, 90, 90))
  picker.press(:red, :increase)
  expect picker.reading(:hue) == 0
  picker.press(:red, :decrease)
  expect picker.reading(:hue) == 210
}

test "cancel undoes the run of keys on the latest slider" {
  var picker = Picker(sky)
  picker.press(:red, :home)
  picker.press(:blue, :page_up)
  picker.press(:blue, :page_up)
  expect picker.cancel() and picker.color() == rgb(0, 153, 204)
  expect not picker.cancel()
}

test "a step up and a step down give a typed color back" {
  // Its hue, saturation and value are about 28.1, 85.1 and 89.4.
  var picker = Picker(sky)
  picker.type_text(:hex, "#e47d22")
  channel = each(Channel.all)
  (there, back) = each((SliderKey.increase, SliderKey.decrease), (:page_down, :page_up))
  picker.press(channel, there)
  picker.press(channel, back)
  expect picker.text(:hex) == "#e47d22"
}
