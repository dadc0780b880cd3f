import colorpicker { Picker }
import ./helpers { at, hsv_readings, rgb, sky, square }

test "a swatch sets every channel, and leaves the previous color" {
  var picker = Picker(sky)
  picker.choose(rgb(204, 102, 153))
  expect picker.color() == rgb(204, 102, 153) and picker.previous() == sky
  expect hsv_readings(picker) == (330, 50, 80)
}

test "black and gray swatches keep the hue" {
  var picker = Picker(sky)
  picker.choose(rgb(0, 0, 0))
  expect hsv_readings(picker) == (210, 50, 0)
  picker.choose(rgb(255, 255, 255))
  expect hsv_readings(picker) == (210, 0, 100)
}

test "a swatch that was taken from the square doesn't turn the hue" {
  var picker = Picker(sky)
  expect picker.color_at(square, at(110, 117.75)) == rgb(3, 4, 6)
  picker.choose(rgb(3, 4, 6))
  expect hsv_readings(picker) == (210, 50, 2)
}

test "reverting to an accepted black brings back its hue and saturation" {
  var picker = Picker(sky)
  picker.press(:value, :home)
  picker.accept()
  expect picker.previous() == rgb(0, 0, 0)

  picker.choose(rgb(255, 0, 0))
  picker.revert()
  expect hsv_readings(picker) == (210, 50, 0)
}

test "following the app's color waits until a run of keys is over" {
  var picker = Picker(sky)
  picker.press(:value, :home)
  expect picker.follow(picker.color())
  expect picker.cancel() and picker.color() == sky

  picker.press(:value, :home)
  expect not picker.follow(rgb(1, 2, 3)) and picker.color() == rgb(0, 0, 0)
  picker.leave(:number(:value))
  expect picker.follow(rgb(1, 2, 3))
  expect not picker.cancel() and picker.color() == rgb(1, 2, 3)
}
