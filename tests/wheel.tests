import colorpicker { Picker, Point, Triangle }
import ./helpers {
  at, center, gap, hsv_readings, is_near, layout, rgb, ring, sky, triangle, turning,
}

test "the hue follows the pointer's direction, however far it is from the ring" {
  (pointer, hue, marker) = each(
    (at(400, 99), 0, at(400, 10)),
    (at(490, 100), 90, at(490, 100)),
    (at(400, 5000), 180, at(400, 190)),
    (at(-1e308, 100), 270, at(310, 100)),
    (at(399.999, 0), 0, at(400, 10)),
  )

  var picker = Picker(sky)
  expect picker.pointer_down(layout, at(495, 110))
  picker.pointer_move(pointer)
  expect hsv_readings(picker) == (hue, 50, 80) and is_near(picker.marker(ring), marker)
}

test "the ring's very center has no direction, so it gives the hue from before" {
  var picker = Picker(sky)
  _ = picker.pointer_down(layout, at(490, 100))
  picker.pointer_move(center)
  expect picker.color() == sky
}

test "the gaps inside and outside the ring aren't controls" {
  var picker = Picker(sky)
  expect not picker.pointer_down(layout, each(at(479, 100), at(501, 100), at(332, 100)))
}

test "the triangle points at the hue, unless it's fixed" {
  picker = Picker(rgb(0, 255, 255))
  half_side = 35.0 * 3.0.sqrt()
  turned = picker.corners(turning)
  expect is_near(turned.hue, at(400, 170))
  expect is_near(turned.black, at(400.0 - half_side, 65))
  expect is_near(turned.white, at(400.0 + half_side, 65))
  expect is_near(picker.corners(Triangle { ..turning, turns_with_hue: false }).hue, at(400, 30))
}

test "the triangle mixes the colors at its corners" {
  var picker = Picker(rgb(0, 0, 200))
  corners = picker.corners(turning)
  expect picker.pointer_down(layout, center) and picker.color() == rgb(85, 85, 170)
  picker.pointer_move(corners.hue)
  expect picker.color() == rgb(0, 0, 255)
  picker.pointer_move(corners.white)
  expect picker.color() == rgb(255, 255, 255) and picker.reading(:hue) == 240
}

test "the triangle's black corner keeps the hue and the saturation" {
  var picker = Picker(sky)
  corners = picker.corners(turning)
  _ = picker.pointer_down(layout, center)
  picker.pointer_move(corners.white)
  picker.pointer_move(corners.black)
  picker.pointer_up()
  expect hsv_readings(picker) == (210, 50, 0)
  for _ in 0..8 { picker.press(:value, :page_up) }
  expect picker.color() == sky
}

test "a drag from the triangle onto the ring doesn't turn the hue" {
  var picker = Picker(sky)
  _ = picker.pointer_down(layout, center)
  picker.pointer_move(at(490, 100))
  expect picker.dragged() == triangle and picker.reading(:hue) == 210
}

// Which side of the line from a to b the point is on.
fn side(a: Point, b: Point, point: Point) -> F64 {
  ((b.x - a.x) * (point.y - a.y) - (b.y - a.y) * (point.x - a.x)).sign()
}

// The triangle's nearest point, found by walking around its edges.
fn nearest_by_search(edges: [(Point, Point)], point: Point) -> Point {
  if edges.all(((a, b)) => side(a, b, point) == side(a, b, center)) { return point }

  var best = center
  for (a, b) in edges {
    for step in 0..=2000 {
      along = F64(step) / 2000.0
      candidate = at(a.x + (b.x - a.x) * along, a.y + (b.y - a.y) * along)
      if gap(candidate, point) < gap(best, point) { best = candidate }
    }
  }

  best
}

test "the triangle's marker is at its nearest point to the pointer" {
  var picker = Picker(each(sky, rgb(255, 0, 0), rgb(90, 200, 13)))
  corners = picker.corners(turning)
  edges = [
    (corners.hue, corners.white),
    (corners.white, corners.black),
    (corners.black, corners.hue),
  ]
  _ = picker.pointer_down(layout, center)
  for x in 260..540 by 23 {
    for y in -40..240 by 23 {
      pointer = at(F64(x), F64(y))
      picker.pointer_move(pointer)
      expect is_near(picker.marker(triangle), nearest_by_search(edges, pointer), 0.05)
    }
  }
}

test "a pointer that's as far away as it can be rests at a corner" {
  var picker = Picker(rgb(200, 0, 0))
  _ = picker.pointer_down(layout, center)
  picker.pointer_move(at(-F64.max_value(), F64.max_value()))
  expect picker.color() == rgb(255, 255, 255)
}
