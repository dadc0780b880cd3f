// Plays a short session with a picker, prints its fields after each step, and then draws it.
import colorpicker {
  Channel, Control, Layout, Picker, Point, Rgb, Rgba, Ring, Slider, Square, Triangle,
}
import ./picture

const center = Point { x: 20, y: 20 }
const ring: Control = :ring(Ring { center, inner_radius: 15, outer_radius: 20 })
const triangle: Control = :triangle(Triangle { center, radius: 14 })
const square: Control = :square(Square { top_left: Point { x: 44, y: 0 }, width: 32, height: 16 })

const layout = Layout {
  controls: [ring, triangle, square] + Channel.all.map(slider),
  marker_radius: 1,
}

fn slider(channel: Channel) -> Control {
  y = F64(19 + 4 * Int(channel))
  :slider(Slider { channel, from: Point { x: 44, y }, to: Point { x: 76, y }, thickness: 2 })
}

fn print_fields(picker: Picker, step: Str) {
  numbers = Channel.all.map(channel => picker.text(:number(channel)).pad_start(4)).join("")
  Console.print("{step.pad_end(36)}{picker.text(:hex).pad_end(10)}{numbers}")
}

fn main() {
  var picker = Picker.with_opacity(Rgba { red: 102, green: 153, blue: 204, alpha: 255 })
  Console.print("{"".pad_end(46)}   R   G   B   H   S   V   A")
  print_fields(picker, "Open on a blue")

  grip = picker.marker(square)
  _ = picker.pointer_down(layout, grip)
  picker.pointer_move(Point { x: grip.x, y: 30 })
  print_fields(picker, "Drag off the bottom of the square")
  picker.pointer_move(grip)
  picker.pointer_up()
  print_fields(picker, "Drag back")

  for text in ["#80", "#808", "#808080"] {
    picker.type_text(:hex, text)
    print_fields(picker, "Type {text}")
  }

  picker.leave(:hex)
  picker.press(:saturation, :end)
  print_fields(picker, "Press End on the saturation")

  picker.leave(:number(:saturation))
  picker.type_text(:hex, "rgba(255, 136, 0, 0.3)")
  picker.leave(:hex)
  print_fields(picker, "Paste rgba(255, 136, 0, 0.3)")

  picker.press(:opacity, :page_up)
  print_fields(picker, "Press Page Up on the opacity")

  picker.choose(Rgb { red: 230, green: 126, blue: 34 })
  print_fields(picker, "Choose an orange swatch")

  previous = colorpicker.hex_rgba(picker.previous_rgba())
  Console.print("\nIt was {previous}, and is now {colorpicker.hex_rgba(picker.rgba())}.\n")
  for line in picture.lines(picker, layout, 78, 23) { Console.print(line) }
}
