// How the laws compare a picker with what it was before.
part of proved

// The color, with the readings that it alone doesn't settle.
data Look { color: Rgba, hue: Int, saturation: Int, value: Int, opacity: Int }

fn look(picker: Picker) -> Look {
  Look {
    color: picker.rgba(),
    hue: picker.reading(:hue),
    saturation: picker.reading(:saturation),
    value: picker.reading(:value),
    opacity: picker.reading(:opacity),
  }
}

fn Look.keeps_apart(self, before: Look, is_opacity: Bool) -> Bool {
  if not is_opacity {
    return @color.alpha == before.color.alpha and @opacity == before.opacity
  }

  self == Look { ..before, color: before.color.rgb().with_alpha(@color.alpha), opacity: @opacity }
}

// A gray has the hue that it had before, and black has the saturation too.
fn Look.remembers(self, before: Look) -> Bool {
  is_gray = @color.red == @color.green and @color.green == @color.blue
  is_black = is_gray and @color.red == 0
  (not is_gray or @hue == before.hue) and (not is_black or @saturation == before.saturation)
}
