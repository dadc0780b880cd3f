// Where markers go, on controls of any size, place and direction.
import colorpicker { Picker }
import ./helpers { at, center, fixed_triangle, hsv_readings, is_near, layout, only, sky, slider }
import ./shapes { Degrees, Shade, Shape, has_marker_at, marker_place, resting_place, toward }

test "every marker is where its readings say" (shape: Shape, shade: Shade) {
  control = shape.control()
  expect is_near(shade.picker().marker(control), marker_place(control, shade))
}

test "a drag rests at its control's nearest point to the pointer" (shape: Shape, shade: Shade) {
  unit = each(0.001, 1.0, 1000.0)
  control = shape.control(unit)
  var picker = shade.picker()
  expect picker.pointer_down(only(control, 0), shapes.somewhere_inside(control, shade))
  for pointer in shape.surroundings(unit) {
    picker.pointer_move(pointer)
    expect has_marker_at(picker, control, resting_place(control, shade, pointer))
  }
}

test "a held marker keeps its offset, and rests in the same way" (
  shape: Shape,
  shade: Shade,
  direction: Degrees,
) {
  control = shape.control()
  offset = toward(at(0, 0), F64(direction), 5)
  var picker = shade.picker()
  expect picker.pointer_down(only(control, 6), toward(picker.marker(control), F64(direction), 5))
  for target in shape.surroundings() {
    picker.pointer_move(at(target.x + offset.x, target.y + offset.y))
    expect has_marker_at(picker, control, resting_place(control, shade, target))
  }
}

test "a marker in the tests' layout rests at its nearest point along any path" (
  path: List<(i16, i16)>,
) {
  shade = Shade { hue: 48, saturation: 20, value: 98, opacity: 100 }
  var picker = shade.picker()
  press =
    each(at(50, 500), at(490, 100), at(20, 240), at(200, 260), at(90, 280), at(5, 300), at(5, 220))
  expect picker.pointer_down(layout, press)
  control = picker.dragged() else panic("the press began a drag")
  for (x, y) in path {
    pointer = at(F64(x) + 0.3, F64(y) + 0.3)
    picker.pointer_move(pointer)
    var rest = resting_place(control, shade, pointer)
    if control == slider(:red) { rest.x = rest.x.round() }  // It has a pixel for each byte.
    expect is_near(picker.marker(control), rest, 0.01)
  }
}

test "a fixed triangle has its hue at the top, whatever the hue is" {
  var picker = Picker(sky)
  expect picker.pointer_down(only(fixed_triangle, 0), center)
  picker.pointer_move(at(400, 0))
  expect hsv_readings(picker) == (210, 100, 100)
  expect is_near(picker.marker(fixed_triangle), at(400, 24))
  picker.pointer_move(at(400, 200))
  expect hsv_readings(picker) == (210, 0, 50)
  expect is_near(picker.marker(fixed_triangle), at(400, 138))
}
