import colorpicker { Channel, Picker, Rgb, Rgba, RgbaStop, Stop, hex }
import ./helpers {
  at, center, layout, oblong, open, pixels_per_unit, rgb, rgba, ring, sky, slider, square, triangle,
}

fn colors(picker: Picker, channel: Channel) -> Text {
  picker.gradient(channel).map(stop => hex(stop.color)).join(" ")
}

test "each track runs between the colors at its ends" {
  picker = Picker(sky)
  expect colors(picker, :red) == "#0099cc #ff99cc"
  expect colors(picker, :green) == "#6600cc #66ffcc"
  expect colors(picker, :blue) == "#669900 #6699ff"
  expect colors(picker, :saturation) == "#cccccc #0066cc"
  expect colors(picker, :value) == "#000000 #80bfff"
}

test "at black, the tracks and the shade area still show the remembered hue" {
  var picker = Picker(sky)
  picker.choose(rgb(0, 0, 0))
  expect colors(picker, :value) == "#000000 #80bfff"
  expect colors(picker, :hue) == "#ff0000 #ffff00 #00ff00 #00ffff #0000ff #ff00ff #ff0000"
  expect picker.pure_hue() == rgb(0, 128, 255)
}

test "a control has colors only where it is" {
  picker = Picker(sky)
  expect picker.color_at(oblong, at(210, 420)) == picker.pure_hue()
  expect picker.color_at(oblong, at(10, 420)) == rgb(255, 255, 255)
  expect picker.color_at(ring, at(400, 190)) == rgb(0, 255, 255)
  expect picker.color_at(triangle, center) == rgb(85, 128, 170)
  expect picker.color_at(each(ring, square, slider(:red)), center) is none
  expect picker.color_at(each(layout.controls), at(F64.nan(), 0)) is none
}

// Whether a browser would paint this color at this offset, give or take the rounding of the stops.
fn blends_to(stops: [Stop], offset: F64, color: Rgb) -> Bool {
  next = stops[1..].find_where(stop => offset <= stop.offset) else return false
  (a, b) = (stops[next], stops[next + 1])
  share = (offset - a.offset) / (b.offset - a.offset)
  [
    (a.color.red, b.color.red, color.red),
    (a.color.green, b.color.green, color.green),
    (a.color.blue, b.color.blue, color.blue),
  ].all(((from, to, actual)) => F64(actual).is_near(F64(from) + (F64(to) - F64(from)) * share, 1.0))
}

test "a track's gradient shows the color that a drag there picks" (color: Rgba, channel: Channel) {
  var picker = Picker.with_opacity(color)
  stops = picker.gradient(channel)
  y = picker.marker(slider(channel)).y
  _ = picker.pointer_down(layout, picker.marker(slider(channel)))
  for reading in 0..=channel.maximum {
    point = at(F64(reading) * pixels_per_unit(channel), y)
    picker.pointer_move(point)
    shown = if channel == :hue { picker.pure_hue() } else { picker.color() }
    expect blends_to(stops, F64(reading) / F64(channel.maximum), shown)
    expect picker.color_at(slider(channel), point) == shown
    expect picker.gradient(channel) == stops
  }
}

test "the opacity's track runs from clear to opaque, and red's is opaque" {
  picker = open(0x6699cc80)
  expect picker.gradient_rgba(:opacity) == [
    RgbaStop { offset: 0, color: rgba(0x6699cc00) },
    RgbaStop { offset: 1, color: rgba(0x6699ccff) },
  ]
  expect picker.rgba_at(slider(:opacity), at(60, 220)) == rgba(0x6699cc33)
  expect picker.rgba_at(slider(:opacity), at(60, 226)) is none
  expect picker.gradient_rgba(:red).map(stop => stop.color) == [rgba(0x0099ccff), rgba(0xff99ccff)]
}

test "the opacity's track shows the color that a drag there picks" (color: Rgba) {
  var picker = Picker.with_opacity(color)
  expect picker.pointer_down(layout, picker.marker(slider(:opacity)))
  for x in 0..=300 {
    point = at(F64(x), 220)
    picker.pointer_move(point)
    expect picker.rgba() == Rgba { ..color, alpha: u8((x * 255 + 150) / 300) }
    expect picker.rgba_at(slider(:opacity), point) == picker.rgba()
  }
}

test "every other control is painted opaque, as it is without opacity" (color: Rgba) {
  (picker, plain) = (Picker.with_opacity(color), Picker(color.rgb()))
  for channel in Channel.all.filter(channel => channel != :opacity) {
    expect picker.gradient_rgba(channel) == plain.gradient(channel)
      .map(stop => RgbaStop { offset: stop.offset, color: stop.color.with_alpha(255) })
  }

  for control in layout.controls.filter(control => control != slider(:opacity)) {
    for x in 0..600 by 25 {
      point = at(F64(x), picker.marker(control).y)
      expect picker.rgba_at(control, point) == plain.color_at(control, point)?.with_alpha(255)
    }
  }
}

test "a picker without opacity paints no track for it" {
  picker = Picker(sky)
  expect picker.gradient(:opacity).is_empty() and picker.gradient_rgba(:opacity).is_empty()
  expect picker.color_at(slider(:opacity), at(60, 220)) is none
  expect picker.rgba_at(slider(:opacity), at(60, 220)) is none
}
