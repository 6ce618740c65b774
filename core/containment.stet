// What it means for a point to be in a polygon. Claims use these definitions, which share no
// function with the code in geometry.stet.

import ./geometry { Point, Rectangle, Shift }

// A point is in a polygon if it's on an edge, or a ray from it crosses an odd number of them.
pub spec fn is_in_polygon(point: Point, corners: [Point]) -> Bool {
  opaque

  (any i in 0..corners.size { is_on_edge(point, before(corners, i), corners[i]) })
    or has_odd_crossings(point, corners, corners.size)
}

// The corner that's joined to `corners[i]`.
pub spec fn before(corners: [Point], i: Int) -> Point {
  corners[if i == 0 { corners.size - 1 } else { i - 1 }]
}

// This is 0 on the line through a and b, and has a different sign on each side of it.
pub spec fn side_of(point: Point, a: Point, b: Point) -> Int {
  opaque

  (b.x - a.x) * (point.y - a.y) - (b.y - a.y) * (point.x - a.x)
}

pub spec fn is_on_edge(point: Point, a: Point, b: Point) -> Bool {
  side_of(point, a, b) == 0
    and min(a.x, b.x) <= point.x <= max(a.x, b.x)
    and min(a.y, b.y) <= point.y <= max(a.y, b.y)
}

// Whether a ray that goes right from the point crosses an edge. Only the end with the lower y
// counts as part of the edge, so a ray through a corner isn't counted twice.
pub spec fn crosses(point: Point, a: Point, b: Point) -> Bool {
  a.y <= point.y < b.y and side_of(point, a, b) > 0
    or b.y <= point.y < a.y and side_of(point, a, b) < 0
}

// This looks at the first `count` edges.
pub spec fn has_odd_crossings(point: Point, corners: [Point], count: Int) -> Bool {
  if count <= 0 or count > corners.size { return false }
  has_odd_crossings(point, corners, count - 1)
    != crosses(point, before(corners, count - 1), corners[count - 1])
}

// An edge meets a rectangle unless one of the rectangle's sides, or the edge's own line, parts
// them.
pub spec fn meets(area: Rectangle, a: Point, b: Point) -> Bool {
  first = side_of(area.low, a, b)
  second = side_of(Point { x: area.high.x, y: area.low.y }, a, b)
  third = side_of(area.high, a, b)
  fourth = side_of(Point { x: area.low.x, y: area.high.y }, a, b)
  max(a.x, b.x) >= area.low.x
    and min(a.x, b.x) <= area.high.x
    and max(a.y, b.y) >= area.low.y
    and min(a.y, b.y) <= area.high.y
    and (first >= 0 or second >= 0 or third >= 0 or fourth >= 0)
    and (first <= 0 or second <= 0 or third <= 0 or fourth <= 0)
}

pub spec fn meets_an_edge(area: Rectangle, corners: [Point]) -> Bool {
  any i in 0..corners.size { meets(area, before(corners, i), corners[i]) }
}

// Whether no point of an edge is nearer than `distance`. Its points are those that are some
// fraction of the way from a to b.
pub spec fn is_far_from_edge(point: Point, distance: Int, a: Point, b: Point) -> Bool {
  opaque

  every whole: Int {
    every part: Int {
      if 0 <= part <= whole {
        squared_way(point, a, b, part, whole) >= distance * distance * whole * whole
      }
    }
  }
}

// The squared distance from a point to the one that's `part / whole` of the way from a to b.
// Lengths are multiplied by `whole`, so that none is rounded.
pub spec fn squared_way(point: Point, a: Point, b: Point, part: Int, whole: Int) -> Int {
  opaque

  across = (a.x - point.x) * whole + (b.x - a.x) * part
  down = (a.y - point.y) * whole + (b.y - a.y) * part
  across * across + down * down
}

pub spec fn is_far_from_edges(point: Point, distance: Int, corners: [Point]) -> Bool {
  every i in 0..corners.size {
    is_far_from_edge(point, distance, before(corners, i), corners[i])
  }
}

// Whether a point is behind `front`, for someone who's facing this way.
pub spec fn is_behind(point: Point, front: Point, way: Shift) -> Bool {
  opaque

  way.x * (point.x - front.x) + way.y * (point.y - front.y) < 0
}
