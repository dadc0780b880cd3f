// Draws a picker in a terminal that has 24-bit color, with two pixels to a character.
import colorpicker { Layout, Picker, Point, Rgb }

const background = Rgb { red: 32, green: 32, blue: 36 }

pub fn lines(picker: Picker, layout: Layout, columns: Size, rows: Size) -> List<Text> {
  List.filled_by(rows, row => {
    var line = ""
    for column in 0..columns {
      upper = pixel(picker, layout, Point { x: F64(column) + 0.5, y: F64(2 * row) + 0.5 })
      lower = pixel(picker, layout, Point { x: F64(column) + 0.5, y: F64(2 * row) + 1.5 })
      line.add("\u{1b}[38;2;{channels(upper)};48;2;{channels(lower)}m▀")
    }

    line + "\u{1b}[0m"
  })
}

fn pixel(picker: Picker, layout: Layout, point: Point) -> Rgb {
  for control in layout.controls {
    marker = picker.marker(control)
    if max((marker.x - point.x).abs(), (marker.y - point.y).abs()) <= layout.marker_radius {
      return Rgb { red: 255, green: 255, blue: 255 }
    }
  }

  layout.controls.filter_map(control => picker.color_at(control, point)).first() else background
}

fn channels(color: Rgb) -> Text { "{color.red};{color.green};{color.blue}" }
