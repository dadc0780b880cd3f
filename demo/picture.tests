import colorpicker { Channel, Control, Slider }

fn pixels(channel: Channel, x: F64) -> (Text, Text) {
  (from, to) = (Point { x: 0.5, y: 1 }, Point { x: 10.5, y: 1 })
  slider: Control = :slider(Slider { channel, from, to, thickness: 2 })
  layout = Layout { controls: [slider], marker_radius: 0 }
  picker = Picker.with_opacity(Rgba { red: 255, green: 0, blue: 0, alpha: 64 })
  upper = pixel(picker, layout, Point { x, y: 0.5 })
  lower = pixel(picker, layout, Point { x, y: 1.5 })
  (channels(upper), channels(lower))
}

test "the checkerboard shows through the opacity's track, and no other" {
  expect pixels(:opacity, 0.5) == ("204;204;204", "102;102;102")
  expect pixels(:opacity, 5.5) == ("179;51;51", "230;102;102")
  expect pixels(:opacity, 10.5) == ("255;0;0", "255;0;0")
  expect pixels(:green, 0.5) == ("255;0;0", "255;0;0")
}
