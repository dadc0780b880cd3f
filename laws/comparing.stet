// How the laws compare a picker with what it was before.
part of proved

// In every law, "the same color" is `has_color_of`. This is what that means to an app.
pub proof fn same_color_looks_the_same(a: Picker, b: Picker, channel: Channel, control: Control) {
  require a.has_color_of(b)

  claim a.color() == b.color() and a.rgba() == b.rgba()
  claim a.reading(channel) == b.reading(channel)
  claim identical(a.marker(control), b.marker(control))
}

// A control for the opacity has changed nothing else, and any other hasn't changed the opacity.
fn keeps_opacity_apart(before: Picker, after: Picker, is_for_opacity: Bool) -> Bool {
  if is_for_opacity {
    after.rgba().rgb() == before.rgba().rgb()
      and after.reading(:hue) == before.reading(:hue)
      and after.reading(:saturation) == before.reading(:saturation)
      and after.reading(:value) == before.reading(:value)
  } else {
    after.rgba().alpha == before.rgba().alpha
      and after.reading(:opacity) == before.reading(:opacity)
  }
}

// A gray has the hue that it had before, and black has the saturation too.
fn remembers_through_gray(before: Picker, after: Picker) -> Bool {
  color = after.rgba()
  is_gray = color.red == color.green and color.green == color.blue
  is_black = is_gray and color.red == 0
  (not is_gray or after.reading(:hue) == before.reading(:hue))
    and (not is_black or after.reading(:saturation) == before.reading(:saturation))
}
