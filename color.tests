fn rgb(red: u8, green: u8, blue: u8) -> Rgb { Rgb { red, green, blue } }

fn hsv(degrees: Int, saturation: Int, value: Int) -> Hsva {
  Hsva {
    hue: degrees * full / 360,
    saturation: saturation * full / 100,
    value: value * full / 100,
    opacity: full,
  }
}

test "well-known colors convert both ways" {
  (color, expected) = each(
    (rgb(255, 0, 0), hsv(0, 100, 100)),
    (rgb(255, 255, 0), hsv(60, 100, 100)),
    (rgb(0, 255, 0), hsv(120, 100, 100)),
    (rgb(0, 255, 255), hsv(180, 100, 100)),
    (rgb(0, 0, 255), hsv(240, 100, 100)),
    (rgb(255, 0, 255), hsv(300, 100, 100)),
    (rgb(102, 153, 204), hsv(210, 50, 80)),
    (rgb(204, 102, 153), hsv(330, 50, 80)),
    (rgb(255, 255, 255), hsv(0, 0, 100)),
    (rgb(0, 0, 0), hsv(0, 0, 0)),
  )

  expect color.hsva() == expected
  expect expected.rgb() == color
}

expect hsv(360, 100, 100).rgb() == rgb(255, 0, 0)

// The textbook's formula, in floats from 0 to 255.
fn textbook_rgb(color: Hsva) -> (F64, F64, F64) {
  sector = F64(color.hue) / F64(full) * 6.0
  value = F64(color.value) / F64(full) * 255.0
  chroma = value * F64(color.saturation) / F64(full)
  low = value - chroma
  middle = low + chroma * (1.0 - (sector.floor_mod(2.0) - 1.0).abs())
  match sector.to_int_clamped(0, 5) {
    0 => (value, middle, low)
    1 => (middle, value, low)
    2 => (low, value, middle)
    3 => (low, middle, value)
    4 => (middle, low, value)
    else => (value, low, middle)
  }
}

test "each channel is the nearest byte to the textbook's" (saturation: Level, value: Level) {
  for hue in 0..=full by 75 {
    color = Hsva { hue, saturation, value, opacity: full }
    (red, green, blue) = textbook_rgb(color)
    expect F64(color.rgb().red).is_near(red, 0.500001)
    expect F64(color.rgb().green).is_near(green, 0.500001)
    expect F64(color.rgb().blue).is_near(blue, 0.500001)
  }
}

test "a color's hue and saturation are the nearest levels to the textbook's" (color: Rgb) {
  (red, green, blue) = (F64(color.red), F64(color.green), F64(color.blue))
  high = max(red, max(green, blue))
  chroma = high - min(red, min(green, blue))
  if chroma == 0.0 { return }

  sector = if high == red {
    ((green - blue) / chroma).floor_mod(6.0)
  } else if high == green {
    2.0 + (blue - red) / chroma
  } else {
    4.0 + (red - green) / chroma
  }

  expect F64(color.hsva().hue).is_near(sector * F64(sixth), 0.500001)
  expect F64(color.hsva().saturation).is_near(chroma / high * F64(full), 0.500001)
}

test "a color comes back exactly, whatever is remembered" (color: Rgb, memory: Hsva) {
  expect color.remembering(memory).rgb() == color
  expect color.remembering(memory).opacity == memory.opacity
}

test "any shade of the remembered hue keeps it, and the saturation if that's the same" (
  memory: Hsva,
  saturation: Level,
) {
  for value in 0..=full by 97 {
    expect Hsva { ..memory, saturation, value }.rgb().remembering(memory).hue == memory.hue
    expect Hsva { ..memory, value }.rgb().remembering(memory).saturation == memory.saturation
  }
}

test "gray keeps the hue, and black keeps the saturation too" {
  expect rgb(153, 153, 153).remembering(hsv(210, 50, 80)) == hsv(210, 0, 60)
  expect rgb(0, 0, 0).remembering(hsv(210, 50, 80)) == hsv(210, 50, 0)
}

test "a color too dark to tell hues apart keeps the remembered one" {
  expect rgb(5, 4, 2).hsva().hue == hsv(40, 0, 0).hue

  remembered = rgb(5, 4, 2).remembering(hsv(37, 62, 80))
  expect remembered == Hsva { ..hsv(37, 62, 0), value: 5 * levels_per_byte }
}

test "a color that the remembered hue doesn't fit gets its own" {
  expect rgb(204, 102, 153).remembering(hsv(210, 20, 30)) == hsv(330, 50, 80)
}

test "a color that has just the remembered hue gets its own saturation and value" {
  expect rgb(102, 153, 204).remembering(each(hsv(210, 20, 30), hsv(210, 50, 30)))
    == hsv(210, 50, 80)
}
