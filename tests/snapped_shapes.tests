// A snapped drag on generated controls. A slider is compared with plain geometry, and the others
// with the same drag without snapping, which resting.tests compares with that geometry.
import colorpicker { Channel, Control, Picker, Point }
import ./helpers { at, gap, only, pixels_per_unit, rgb, slider }
import ./shapes { Degrees, Shade, Shape, resting_place, somewhere_inside, toward }

// A reading with its fraction.
fn exact(picker: Picker, channel: Channel) -> F64 {
  picker.marker(slider(channel)).x / pixels_per_unit(channel)
}

fn step_of(channel: Channel) -> Int {
  if channel.is_rgb { 17 } else if channel == :hue { 15 } else { 10 }
}

fn sets(control: Control, channel: Channel, snapped: Picker) -> Bool {
  match control {
    :slider(track) => channel == track.channel
    :ring(_) => channel == :hue
    :square(_) => channel is :saturation | :value
    :triangle(_) =>
      channel == :value or (channel == :saturation and snapped.color() != rgb(0, 0, 0))
  }
}

// A drag as it would be without snapping: its picker, and where plain geometry rests its marker.
data Unsnapped { picker: Picker, place: Point }

// A slider goes by its place, since a red, green or blue one has already rounded to a byte.
fn Unsnapped.reading(self, control: Control, channel: Channel) -> F64 {
  :slider(track) = control else return exact(@picker, channel)
  gap(track.from, @place) / gap(track.from, track.to) * F64(channel.maximum)
}

fn expect_snapped(control: Control, before: Picker, plain: Unsnapped, snapped: Picker) {
  is_rgb = control is :slider(track) and track.channel.is_rgb
  for channel in Channel.all {
    if sets(control, channel, snapped) {
      reading = snapped.reading(channel)
      expect reading % step_of(channel) == 0
      expect (exact(snapped, channel) - F64(reading)).abs() < 1e-9

      apart = (F64(reading) - plain.reading(control, channel)).abs()
      distance = if control is :ring(_) { min(apart, 360.0 - apart) } else { apart }
      expect distance <= F64(step_of(channel)) / 2.0 + 1e-9
      if control is :ring(_) { expect reading != 360 }
    } else if channel.is_rgb == is_rgb or channel == :opacity {
      expect exact(snapped, channel) == exact(before, channel)
    }
  }
}

test "a snapped drag puts its channels on their nearest steps, and leaves the others" (
  shape: Shape,
  shade: Shade,
  grip: Degrees?,
) {
  control = shape.control()
  before = shade.picker()
  (press, offset, marker_radius) = if grip is some(direction) {
    (toward(before.marker(control), F64(direction), 5), toward(at(0, 0), F64(direction), 5), 6.0)
  } else {
    (somewhere_inside(control, shade), at(0, 0), 0.0)
  }

  alone = only(control, marker_radius)
  var plain = copy before, snapped = copy before
  expect plain.pointer_down(alone, press) and snapped.pointer_down(alone, press, snap: true)
  if grip is none {
    place = resting_place(control, shade, press)
    expect_snapped(control, before, Unsnapped { picker: plain, place }, snapped)
  }

  for pointer in shape.surroundings() {
    plain.pointer_move(pointer)
    snapped.pointer_move(pointer, snap: true)
    place = resting_place(control, shade, at(pointer.x - offset.x, pointer.y - offset.y))
    expect_snapped(control, before, Unsnapped { picker: plain, place }, snapped)
  }
}
