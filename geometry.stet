// Points, lines and angles, in whatever unit the app draws in.
import math { tau }

// x grows to the right, and y grows downward.
pub data Point { x: F64, y: F64 }

internal fn Point.is_finite(self) -> Bool { @x.is_finite() and @y.is_finite() }

pub fn distance(a: Point, b: Point) -> F64 { (a.x - b.x).hypot(a.y - b.y) }

// The point that's this fraction of the way from one point to another.
pub fn between(from: Point, to: Point, fraction: F64) -> Point {
  Point { x: from.x + (to.x - from.x) * fraction, y: from.y + (to.y - from.y) * fraction }
}

// How far along a line the point lies, where `from` is 0 and `to` is 1. It may be past either end.
pub fn fraction_along(from: Point, to: Point, point: Point) -> F64 {
  // The direction is scaled first, so that a distant point can't make infinities that cancel out.
  length = distance(from, to)
  across = (to.x - from.x) / length
  down = (to.y - from.y) / length
  ((point.x - from.x) * across + (point.y - from.y) * down) / length
}

// A point on a circle, by the fraction of a turn clockwise from the top.
pub fn around(center: Point, radius: F64, turn: F64) -> Point {
  Point { x: center.x + radius * (turn * tau).sin(), y: center.y - radius * (turn * tau).cos() }
}

// The fraction of a turn, clockwise from the top, at which a point lies. The center has none.
pub fn turn_toward(center: Point, point: Point) -> F64? {
  if point == center { return none }
  ((point.x - center.x).atan2(center.y - point.y) / tau).floor_mod(1.0)
}
