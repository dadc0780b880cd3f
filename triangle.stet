// The shade triangle, where each point is a mix of the pure hue, white and black.
import ./geometry { Point, around, between, fraction_along }

pub data Corners { hue: Point, white: Point, black: Point }

// The shares of the pure hue and of white. Black makes up the rest.
pub data Mix { hue: F64, white: F64 }

// An equilateral triangle, with its hue corner this fraction of a turn clockwise from the top.
pub fn corners(center: Point, radius: F64, turn: F64) -> Corners {
  Corners {
    hue: around(center, radius, turn),
    black: around(center, radius, turn + 1.0 / 3.0),
    white: around(center, radius, turn + 2.0 / 3.0),
  }
}

internal fn Corners.point_of(self, mix: Mix) -> Point {
  Point {
    x: @black.x + (@hue.x - @black.x) * mix.hue + (@white.x - @black.x) * mix.white,
    y: @black.y + (@hue.y - @black.y) * mix.hue + (@white.y - @black.y) * mix.white,
  }
}

internal fn Corners.surround(self, point: Point) -> Bool {
  (hue, white, black) = @shares(point)
  hue >= 0.0 and white >= 0.0 and black >= 0.0
}

// The mix at the triangle's nearest point. From outside, that's on the edge that the point is
// furthest beyond. Clamping the shares would slide along the edge to somewhere else.
internal fn Corners.nearest_mix(self, point: Point) -> Mix {
  (hue, white, black) = @shares(point)
  least = min(hue, min(white, black))
  if least >= 0.0 { return Mix { hue, white } }
  if hue == least {
    return Mix { hue: 0.0, white: along_edge(@black, @white, point) }
  }

  if white == least {
    return Mix { hue: along_edge(@black, @hue, point), white: 0.0 }
  }

  toward_hue = along_edge(@white, @hue, point)
  Mix { hue: toward_hue, white: 1.0 - toward_hue }
}

// A corner's share runs from 0 at the opposite edge to 1 at the corner, and is negative beyond that
// edge. In an equilateral triangle, it can be measured from that edge's middle.
fn Corners.shares(self, point: Point) -> (F64, F64, F64) {
  (
    fraction_along(between(@white, @black, 0.5), @hue, point),
    fraction_along(between(@hue, @black, 0.5), @white, point),
    fraction_along(between(@hue, @white, 0.5), @black, point),
  )
}

fn along_edge(from: Point, to: Point, point: Point) -> F64 {
  fraction_along(from, to, point).clamp(0.0, 1.0)
}
