// Which control a press goes to, and whether it takes hold of the marker.
import colorpicker { Channel, Control, Layout, Picker, Point, Slider }
import ./helpers { at, gap, layout, only, rgb, sky, slider, square }
import ./shapes {
  Shade, Shape, beside_edges, depth, has_marker_at, marker_place, resting_place, toward,
}

test "a control is pressed and painted up to its edges, and no further" (
  shape: Shape,
  shade: Shade,
) {
  control = shape.control()
  for point in beside_edges(control, shade) {
    is_inside = depth(control, shade, point) > 0.0
    var picker = shade.picker()
    expect (picker.color_at(control, point) is not none) == is_inside
    expect picker.pointer_down(only(control, 0), point) == is_inside
  }
}

// A slider that lies across the square, with a pixel for each byte.
fn crossing(channel: Channel) -> Control {
  :slider(Slider { channel, from: at(0, 100), to: at(255, 100), thickness: 10 })
}

test "where controls overlap, the first one listed gets the press" {
  controls = each([square, crossing(:red)], [crossing(:red), square])
  var picker = Picker(sky)
  expect picker.pointer_down(Layout { controls, marker_radius: 6 }, at(50, 100))
  expect picker.dragged() == controls[0]
}

test "a marker gets the press, even under a control that's listed first" {
  var picker = Picker(sky)
  overlapping = Layout { controls: [square, crossing(:red)], marker_radius: 6 }
  expect picker.pointer_down(overlapping, at(104, 101))
  expect picker.dragged() == crossing(:red) and picker.color() == sky
}

test "of two markers in reach, the nearer gets the press, or the first if they're as near" {
  (x, channel) = each((101.0, Channel.red), (102.0, :red), (103.0, :green))
  var picker = Picker(rgb(100, 104, 0))
  overlapping = Layout { controls: [crossing(:red), crossing(:green)], marker_radius: 6 }
  expect picker.pointer_down(overlapping, at(x, 100))
  expect picker.dragged() == crossing(channel) and picker.color() == rgb(100, 104, 0)
}

test "a marker is held from as far as marker_radius, and from further it jumps to the pointer" {
  (x, red) = each((108.0, 102), (108.01, 108), (96.0, 102), (95.99, 96))
  var picker = Picker(sky)
  expect picker.pointer_down(layout, at(x, 240)) and picker.dragged() == slider(:red)
  expect picker.reading(:red) == red
}

test "an empty layout takes no press" {
  var picker = Picker(sky)
  expect not picker.pointer_down(Layout { controls: [], marker_radius: 6 }, at(0, 0))
}

type Shapes = List<Shape> where it.size <= 4

// `too_close` is for a point so near an edge or a tie that rounding decides.
type Outcome = holds(Control) | jumps(Control) | misses | too_close

fn expected_outcome(generated: Layout, shade: Shade, point: Point) -> Outcome {
  var nearest: Control? = none, reach = generated.marker_radius
  for control in generated.controls {
    distance = gap(marker_place(control, shade), point)
    if distance.is_near(reach, 1e-9) { return :too_close }
    if distance < reach {
      nearest = control
      reach = distance
    }
  }

  if nearest is some(control) { return :holds(control) }
  for control in generated.controls {
    if depth(control, shade, point).is_near(0.0, 1e-9) { return :too_close }
    if depth(control, shade, point) > 0.0 { return :jumps(control) }
  }

  :misses
}

// Points on the controls, beside their edges, and on both sides of each marker's reach.
fn telling_points(generated: Layout, shade: Shade) -> List<Point> {
  var points = List<Point>()
  for control in generated.controls {
    points.push(shapes.somewhere_inside(control, shade))
    points.extend(beside_edges(control, shade))
    for share in [0.3, 0.9999, 1.0001] {
      for degrees in 10..360 by 50 {
        length = share * generated.marker_radius
        points.push(toward(marker_place(control, shade), F64(degrees), length))
      }
    }
  }

  points
}

test "a press goes to the nearest marker in reach, or else the first control under it" (
  listed: Shapes,
  marker_radius: shapes.Extent,
  shade: Shade,
) {
  controls = listed.map(shape => shape.control())
  generated = Layout { controls, marker_radius: F64(marker_radius) / 4.0 }
  before = shade.picker()
  for point in telling_points(generated, shade) {
    var picker = copy before
    began = picker.pointer_down(generated, point)
    is_unmoved = controls.all(control => picker.marker(control) == before.marker(control))
    match expected_outcome(generated, shade, point) {
      :holds(control) => expect began and picker.dragged() == control and is_unmoved
      :jumps(control) => {
        expect began and picker.dragged() == control
        expect has_marker_at(picker, control, resting_place(control, shade, point))
      }
      :misses => expect not began and picker.dragged() is none and is_unmoved
      :too_close => {}
    }
  }
}
