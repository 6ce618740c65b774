// Measures how far a point is from the sides of a polygon, with nothing rounded.

import ./containment { before, is_far_from_edge, is_far_from_edges, side_of, squared_way }
import ./geometry { Point, Rectangle, max_coordinate, turn }

// This is as much as a radius and a margin together.
pub type Distance = Int where 0 <= it <= 2 * max_coordinate

internal fn is_far_from_sides(point: Point, distance: Distance, corners: [Point]) -> Bool {
  claim result == is_far_from_edges(point, distance, corners)

  var from = corners.last() else return true
  for i, to in corners {
    invariant from == before(corners, i)

    if not is_far_from_side(point, distance, from, to) { return false }
    from = to
  }

  true
}

// Whether all of a rectangle is nearer than this to any one side. It is if its corners are.
internal fn hugs_a_side(area: Rectangle, distance: Distance, corners: [Point]) -> Bool {
  var from = corners.last() else return false
  for to in corners {
    if area.corners().all(corner => not is_far_from_side(corner, distance, from, to)) {
      return true
    }

    from = to
  }

  false
}

// Whether a point is at least this far from every point of the side from a to b.
fn is_far_from_side(point: Point, distance: Distance, a: Point, b: Point) -> Bool {
  claim result == is_far_from_edge(point, distance, a, b) by {
    if result {
      prove every whole: Int {
        every part: Int {
          if 0 <= part <= whole {
            squared_way(point, a, b, part, whole) >= distance * distance * whole * whole
          }
        }
      } by {
        far_along_an_axis(point, distance, a, b, part, whole)
        nearest_is_an_end(point, distance, a, b, part, whole)
        nearest_is_an_end(point, distance, b, a, whole - part, whole)
        nearest_is_between(point, distance, a, b, part, whole)
      }
    } else {
      prove squared_way(point, a, b, 0, 1) == point.squared_distance(a)
      prove squared_way(point, a, b, 1, 1) == point.squared_distance(b)
      nearest_is_between(point, distance, a, b, progress(point, a, b), progress(b, a, b))
    }
  }

  // Most sides are far off along one axis, which is quick to see.
  if max(a.x, b.x) <= point.x - distance or min(a.x, b.x) >= point.x + distance { return true }
  if max(a.y, b.y) <= point.y - distance or min(a.y, b.y) >= point.y + distance { return true }

  squared_length = a.squared_distance(b)
  along = (point.x - a.x) * (b.x - a.x) + (point.y - a.y) * (b.y - a.y)
  if along <= 0 { return point.squared_distance(a) >= distance * distance }
  if along >= squared_length { return point.squared_distance(b) >= distance * distance }

  // This is the distance from the side's line, times the side's length.
  across = i128(turn(a, b, point))
  across * across >= i128(distance * distance) * squared_length
}

// How far a point is along the way from a to b, times the length of that.
spec fn progress(point: Point, a: Point, b: Point) -> Int {
  (point.x - a.x) * (b.x - a.x) + (point.y - a.y) * (b.y - a.y)
}

proof fn far_along_an_axis(
  point: Point,
  distance: Distance,
  a: Point,
  b: Point,
  part: Int,
  whole: Int,
) {
  require 0 <= part <= whole

  claim if max(a.x, b.x) <= point.x - distance
      or min(a.x, b.x) >= point.x + distance
      or max(a.y, b.y) <= point.y - distance
      or min(a.y, b.y) >= point.y + distance {
    squared_way(point, a, b, part, whole) >= distance * distance * whole * whole
  }

  stays_beyond(a.x - point.x, b.x - point.x, distance, part, whole)
  stays_beyond(a.y - point.y, b.y - point.y, distance, part, whole)
}

proof fn stays_beyond(from: Int, to: Int, distance: Distance, part: Int, whole: Int) {
  require 0 <= part <= whole

  spec at = from * whole + (to - from) * part

  claim at * at >= 0
  claim if min(from, to) >= distance or max(from, to) <= -distance {
    at * at >= distance * distance * whole * whole
  }

  if min(from, to) >= distance {
    product_grows(distance * whole, distance * whole, at, at)
  } else if max(from, to) <= -distance {
    product_grows(distance * whole, distance * whole, -at, -at)
  }
}

proof fn nearest_is_an_end(
  point: Point,
  distance: Distance,
  a: Point,
  b: Point,
  part: Int,
  whole: Int,
) {
  require 0 <= part <= whole

  claim if progress(point, a, b) <= 0 and point.squared_distance(a) >= distance * distance {
    squared_way(point, a, b, part, whole) >= distance * distance * whole * whole
  }

  if progress(point, a, b) <= 0 and point.squared_distance(a) >= distance * distance {
    prove squared_way(point, a, b, part, whole)
      == point.squared_distance(a) * (whole * whole)
        - 2 * progress(point, a, b) * (part * whole)
        + a.squared_distance(b) * (part * part)
  }
}

proof fn nearest_is_between(
  point: Point,
  distance: Distance,
  a: Point,
  b: Point,
  part: Int,
  whole: Int,
) {
  spec length = progress(b, a, b)
  spec across = side_of(point, a, b)
  spec along = length * part - progress(point, a, b) * whole
  spec way = squared_way(point, a, b, part, whole)

  claim if length > 0 and across * across >= distance * distance * length {
    way >= distance * distance * whole * whole
  }

  claim if length > 0
      and whole > 0
      and along == 0
      and across * across < distance * distance * length {
    way < distance * distance * whole * whole
  }

  // This is Pythagoras' theorem.
  prove way * length == along * along + across * across * whole * whole
  if length > 0 {
    compare_squares(way, length, along, across * across, distance * distance, whole)
  }
}

proof fn compare_squares(way: Int, length: Int, along: Int, across: Int, limit: Int, whole: Int) {
  require length > 0, way * length == along * along + across * whole * whole

  claim if across >= limit * length { way >= limit * whole * whole }
  claim if whole > 0 and along == 0 and across < limit * length { way < limit * whole * whole }
}
