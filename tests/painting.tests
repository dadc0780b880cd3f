import colorpicker { Channel, Picker, Rgb, Rgba, Stop, hex }
import ./helpers { at, center, layout, rgb, ring, sky, slider, square, triangle }

fn colors(picker: Picker, channel: Channel) -> Text {
  picker.gradient(channel).map(stop => hex(stop.color)).join(" ")
}

test "each track runs between the colors at its ends" {
  picker = Picker(sky)
  expect colors(picker, :red) == "#0099cc #ff99cc"
  expect colors(picker, :green) == "#6600cc #66ffcc"
  expect colors(picker, :blue) == "#669900 #6699ff"
  expect colors(picker, :saturation) == "#cccccc #0066cc"
  expect colors(picker, :value) == "#000000 #80bfff"
}

test "at black, the tracks and the shade area still show the remembered hue" {
  var picker = Picker(sky)
  picker.choose(rgb(0, 0, 0))
  expect colors(picker, :value) == "#000000 #80bfff"
  expect colors(picker, :hue) == "#ff0000 #ffff00 #00ff00 #00ffff #0000ff #ff00ff #ff0000"
  expect picker.pure_hue() == rgb(0, 128, 255)
}

test "a control has colors only where it is" {
  picker = Picker(sky)
  expect picker.color_at(square, at(210, 20)) == picker.pure_hue()
  expect picker.color_at(square, at(10, 20)) == rgb(255, 255, 255)
  expect picker.color_at(ring, at(500, 190)) == rgb(0, 255, 255)
  expect picker.color_at(triangle, center) == rgb(85, 128, 170)
  expect picker.color_at(each(ring, square, slider(:red)), center) is none
  expect picker.color_at(each(layout.controls), at(F64.nan(), 0)) is none
}

// Whether a browser would paint this color at this offset, give or take the rounding of the stops.
fn blends_to(stops: [Stop], offset: F64, color: Rgb) -> Bool {
  next = stops[1..].find_where(stop => offset <= stop.offset) else return false
  (a, b) = (stops[next], stops[next + 1])
  share = (offset - a.offset) / (b.offset - a.offset)
  [
    (a.color.red, b.color.red, color.red),
    (a.color.green, b.color.green, color.green),
    (a.color.blue, b.color.blue, color.blue),
  ].all(((from, to, actual)) => F64(actual).is_near(F64(from) + (F64(to) - F64(from)) * share, 1.0))
}

test "a track's gradient shows the color that a drag there picks" (color: Rgba, channel: Channel) {
  var picker = Picker.with_opacity(color)
  stops = picker.gradient(channel)
  y = picker.marker(slider(channel)).y
  _ = picker.pointer_down(layout, picker.marker(slider(channel)))
  for x in 0..=channel.maximum {
    point = at(F64(x), y)
    picker.pointer_move(point)
    shown = if channel == :hue { picker.pure_hue() } else { picker.color() }
    expect blends_to(stops, F64(x) / F64(channel.maximum), shown)
    expect picker.color_at(slider(channel), point) == shown
    expect picker.gradient(channel) == stops
  }
}
