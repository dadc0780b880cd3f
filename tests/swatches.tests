import colorpicker { Picker }
import ./helpers { at, click, hsv_readings, is_near, open, rgb, rgba, sky, slider, square }

test "a swatch sets every channel, and leaves the previous color" {
  var picker = Picker(sky)
  picker.choose(rgb(204, 102, 153))
  expect picker.color() == rgb(204, 102, 153) and picker.previous() == sky
  expect hsv_readings(picker) == (330, 50, 80)
}

test "black and gray swatches keep the hue" {
  var picker = Picker(sky)
  picker.choose(rgb(0, 0, 0))
  expect hsv_readings(picker) == (210, 50, 0)
  picker.choose(rgb(255, 255, 255))
  expect hsv_readings(picker) == (210, 0, 100)
}

test "a swatch that was taken from the square doesn't turn the hue" {
  var picker = Picker(sky)
  expect picker.color_at(square, at(100, 195.5)) == rgb(3, 4, 6)
  picker.choose(rgb(3, 4, 6))
  expect hsv_readings(picker) == (210, 50, 2)
}

test "reverting to an accepted black brings back its hue and saturation" {
  var picker = Picker(sky)
  picker.press(:value, :home)
  picker.accept()
  expect picker.previous() == rgb(0, 0, 0)

  picker.choose(rgb(255, 0, 0))
  picker.revert()
  expect hsv_readings(picker) == (210, 50, 0)
}

test "a swatch moves the opacity only if it has another byte for it" {
  var picker = open(0x6699ccff)
  click(edit picker, at(151, 220))
  expect picker.rgba() == rgba(0x6699cc80)
  expect picker.choose_rgba(rgba(0xff000080)) and picker.rgba() == rgba(0xff000080)
  expect is_near(picker.marker(slider(:opacity)), at(151, 220))
  picker.choose(rgb(0, 255, 0))
  expect picker.rgba() == rgba(0x00ff0080)
    and is_near(picker.marker(slider(:opacity)), at(151, 220))

  expect picker.choose_rgba(rgba(0x00000000))
  expect hsv_readings(picker) == (120, 100, 0) and picker.reading(:opacity) == 0
  picker.revert()
  expect picker.rgba() == rgba(0x6699ccff)
}

test "a picker without opacity refuses a swatch or a copy that isn't opaque" {
  var picker = Picker(sky)
  color = rgba(each(0xff000080, 0x6699ccfe))
  expect not picker.follow_rgba(color) and not picker.choose_rgba(color)
  picker.type_text(:hex, "#12")
  expect not picker.choose_rgba(color)
  expect picker.rgba() == rgba(0x6699ccff) and picker.text(:hex) == "#12"

  expect picker.choose_rgba(rgba(0xff0000ff)) and picker.text(:hex) == "#ff0000"
  expect picker.follow_rgba(rgba(0x00ff00ff)) and picker.text(:hex) == "#00ff00"
}
