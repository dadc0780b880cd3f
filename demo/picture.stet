// Draws a picker in a terminal that has 24-bit color, with two pixels to a character.
import colorpicker { Layout, Picker, Point, Rgb, Rgba }

const background = Rgb { red: 32, green: 32, blue: 36 }

pub fn lines(picker: Picker, layout: Layout, columns: Size, rows: Size) -> List<Text> {
  List.filled_by(rows, row => {
    var line = ""
    for column in 0..columns {
      upper = pixel(picker, layout, Point { x: F64(column) + 0.5, y: F64(2 * row) + 0.5 })
      lower = pixel(picker, layout, Point { x: F64(column) + 0.5, y: F64(2 * row) + 1.5 })
      line.add("\u{1b}[38;2;{channels(upper)};48;2;{channels(lower)}m▀")
    }

    line + "\u{1b}[0m"
  })
}

fn pixel(picker: Picker, layout: Layout, point: Point) -> Rgb {
  for control in layout.controls {
    marker = picker.marker(control)
    if max((marker.x - point.x).abs(), (marker.y - point.y).abs()) <= layout.marker_radius {
      return Rgb { red: 255, green: 255, blue: 255 }
    }
  }

  painted = layout.controls.filter_map(control => picker.rgba_at(control, point))
  over_checkerboard(painted.first() else return background, point)
}

// The squares are a pixel across, since a slider here is only two thick.
fn over_checkerboard(color: Rgba, point: Point) -> Rgb {
  is_light = (point.x.floor() + point.y.floor()).floor_mod(2.0) == 0.0
  gray: u8 = if is_light { 204 } else { 102 }
  Rgb {
    red: blend(color.red, gray, color.alpha),
    green: blend(color.green, gray, color.alpha),
    blue: blend(color.blue, gray, color.alpha),
  }
}

fn blend(over: u8, under: u8, alpha: u8) -> u8 {
  u8((Int(over) * alpha + Int(under) * (255 - alpha) + 127) / 255)
}

fn channels(color: Rgb) -> Text { "{color.red};{color.green};{color.blue}" }
