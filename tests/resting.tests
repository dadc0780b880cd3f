// Where markers go, on controls of any size, place and direction.
import colorpicker { Control, Layout, Picker, Triangle }
import ./helpers { at, center, hsv_readings, is_near, sky, turning }
import ./shapes { Degrees, Shade, Shape, has_marker_at, marker_place, resting_place, toward }

fn only(control: Control, marker_radius: F64) -> Layout {
  Layout { controls: [control], marker_radius }
}

test "every marker is where its readings say" (shape: Shape, shade: Shade) {
  control = shape.control()
  expect is_near(shade.picker().marker(control), marker_place(control, shade))
}

test "a drag rests at its control's nearest point to the pointer" (shape: Shape, shade: Shade) {
  unit = each(0.001, 1.0, 1000.0)
  control = shape.control(unit)
  var picker = shade.picker()
  expect picker.pointer_down(only(control, 0), shapes.somewhere_inside(control, shade))
  for pointer in shape.surroundings(unit) {
    picker.pointer_move(pointer)
    expect has_marker_at(picker, control, resting_place(control, shade, pointer))
  }
}

test "a held marker keeps its offset, and rests in the same way" (
  shape: Shape,
  shade: Shade,
  direction: Degrees,
) {
  control = shape.control()
  offset = toward(at(0, 0), F64(direction), 5)
  var picker = shade.picker()
  expect picker.pointer_down(only(control, 6), toward(picker.marker(control), F64(direction), 5))
  for target in shape.surroundings() {
    picker.pointer_move(at(target.x + offset.x, target.y + offset.y))
    expect has_marker_at(picker, control, resting_place(control, shade, target))
  }
}

test "a fixed triangle has its hue at the top, whatever the hue is" {
  fixed: Control = :triangle(Triangle { ..turning, turns_with_hue: false })
  var picker = Picker(sky)
  expect picker.pointer_down(only(fixed, 0), center)
  picker.pointer_move(at(500, 0))
  expect hsv_readings(picker) == (210, 100, 100) and is_near(picker.marker(fixed), at(500, 30))
  picker.pointer_move(at(500, 200))
  expect hsv_readings(picker) == (210, 0, 50) and is_near(picker.marker(fixed), at(500, 135))
}
