// Lemmas about edges and rectangles, which show that a test of a rectangle speaks for each point in
// it.

import ./containment {
  before, crosses, has_odd_crossings, is_in_polygon, is_on_edge, meets, meets_an_edge, side_of,
}
import ./geometry { Point, Rectangle, max_coordinate }

// A rectangle that holds a point of a polygon either meets an edge, or is wholly inside.
pub proof fn point_touches(point: Point, area: Rectangle, corners: [Point]) {
  require area.has(point)

  claim meets_an_edge(area, corners)
    or is_in_polygon(point, corners) == has_odd_crossings(area.low, corners, corners.size)

  if not meets_an_edge(area, corners) {
    crossings_agree(area, corners, area.low, point, corners.size)
    prove every i in 0..corners.size { not is_on_edge(point, before(corners, i), corners[i]) } by {
      corners_bound(area, point, before(corners, i), corners[i])
    }
  }
}

// No point of a rectangle is farther to either side of a line than its corners are.
pub proof fn corners_bound(area: Rectangle, point: Point, a: Point, b: Point) {
  require area.has(point)

  claim side_of(point, a, b) <= side_of(
    Point {
      x: if b.y >= a.y { area.low.x } else { area.high.x },
      y: if b.x >= a.x { area.high.y } else { area.low.y },
    },
    a,
    b,
  )
  claim side_of(point, a, b) >= side_of(
    Point {
      x: if b.y >= a.y { area.high.x } else { area.low.x },
      y: if b.x >= a.x { area.low.y } else { area.high.y },
    },
    a,
    b,
  )
}

// If no edge meets a rectangle, rays from any two points in it agree. One ray can only cross an
// edge that the other misses if the edge ends between them, and there the next edge begins.
pub proof fn crossings_agree(
  area: Rectangle,
  corners: [Point],
  first: Point,
  second: Point,
  count: Int,
) {
  require area.has(first), area.has(second), first.y <= second.y
  require not meets_an_edge(area, corners), 0 <= count <= corners.size

  claim (has_odd_crossings(first, corners, count) != has_odd_crossings(second, corners, count))
    == (count > 0
      and is_between_rays(before(corners, 0), area, first, second)
        != is_between_rays(corners[count - 1], area, first, second))

  if count > 0 {
    crossings_agree(area, corners, first, second, count - 1)
    rays_differ_at_ends(area, first, second, before(corners, count - 1), corners[count - 1])
  }
}

pub spec fn is_between_rays(corner: Point, area: Rectangle, first: Point, second: Point) -> Bool {
  first.y < corner.y <= second.y and corner.x > area.high.x
}

proof fn rays_differ_at_ends(area: Rectangle, first: Point, second: Point, a: Point, b: Point) {
  require area.has(first), area.has(second), first.y <= second.y, not meets(area, a, b)

  claim (crosses(first, a, b) != crosses(second, a, b))
    == (is_between_rays(a, area, first, second) != is_between_rays(b, area, first, second))

  corners_bound(area, first, a, b)
  corners_bound(area, second, a, b)
  crossing_is_to_the_right(first, a, b)
  crossing_is_to_the_right(second, a, b)
  if area.low.y <= a.y <= area.high.y {
    corners_bound(area, Point { x: area.high.x, y: a.y }, a, b)
  }

  if area.low.y <= b.y <= area.high.y {
    corners_bound(area, Point { x: area.high.x, y: b.y }, a, b)
  }
}

proof fn crossing_is_to_the_right(point: Point, a: Point, b: Point) {
  claim if point.x >= max(a.x, b.x) { not crosses(point, a, b) }
  claim if point.x < min(a.x, b.x) { crosses(point, a, b) == ((a.y > point.y) != (b.y > point.y)) }
}

pub proof fn larger_area_meets(inner: Rectangle, outer: Rectangle, a: Point, b: Point) {
  require outer.has(inner.low), outer.has(inner.high), meets(inner, a, b)

  claim meets(outer, a, b)

  corners_bound(outer, inner.low, a, b)
  corners_bound(outer, inner.high, a, b)
  corners_bound(outer, Point { x: inner.low.x, y: inner.high.y }, a, b)
  corners_bound(outer, Point { x: inner.high.x, y: inner.low.y }, a, b)
}

// An edge that meets a rectangle comes in through a side that faces its start. `across` and `down`
// say where the start is, as -1, 0 or 1, and one that's on a side may count as in or out.
pub proof fn edge_enters(area: Rectangle, a: Point, b: Point, across: Int, down: Int) {
  require area.has(area.low), meets(area, a, b), across != 0 or down != 0
  require lies(a.x, across, area.low.x, area.high.x), lies(a.y, down, area.low.y, area.high.y)

  claim across != 0 and meets(upright_side(area, across), a, b)
    or down != 0 and meets(level_side(area, down), a, b)

  corners_bound(area, area.low, a, b)
  corners_bound(area, Point { x: area.low.x, y: area.high.y }, a, b)
  side_by_signs(area.low, a, b)
  side_by_signs(area.high, a, b)
  side_by_signs(Point { x: area.low.x, y: area.high.y }, a, b)
  side_by_signs(Point { x: area.high.x, y: area.low.y }, a, b)
}

// Where the two products in `side_of` don't work against each other, their signs settle it.
proof fn side_by_signs(point: Point, a: Point, b: Point) {
  claim if agree(b.x - a.x, point.y - a.y) and agree(a.y - b.y, point.x - a.x) {
    side_of(point, a, b) >= 0
  }

  claim if agree(a.x - b.x, point.y - a.y) and agree(b.y - a.y, point.x - a.x) {
    side_of(point, a, b) <= 0
  }
}

spec fn agree(m: Int, n: Int) -> Bool { m >= 0 and n >= 0 or m <= 0 and n <= 0 }

pub spec fn lies(at: Int, way: Int, low: Int, high: Int) -> Bool {
  if way < 0 { at <= low } else if way > 0 { at >= high } else { low <= at <= high }
}

pub spec fn upright_side(area: Rectangle, across: Int) -> Rectangle {
  x = if across < 0 { area.low.x } else { area.high.x }
  Rectangle { low: Point { x, y: area.low.y }, high: Point { x, y: area.high.y } }
}

pub spec fn level_side(area: Rectangle, down: Int) -> Rectangle {
  y = if down < 0 { area.low.y } else { area.high.y }
  Rectangle { low: Point { x: area.low.x, y }, high: Point { x: area.high.x, y } }
}

pub proof fn nothing_is_past_the_last_column(point: Point, corners: [Point], count: Int) {
  require point.x == max_coordinate

  claim not has_odd_crossings(point, corners, count)

  if 0 < count <= corners.size { nothing_is_past_the_last_column(point, corners, count - 1) }
}
