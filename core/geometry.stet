// Exact geometry on whole numbers. With floats, a copy of the sample's closest pair could be
// rounded to just under its own spacing, and be refused.

import ./containment { before, has_odd_crossings, is_in_polygon, meets, meets_an_edge, side_of }
import ./plane { point_touches }

// This is the largest round number for which a squared distance fits in an Int.
pub const max_coordinate = 1_000_000_000

pub type Coordinate = Int where -max_coordinate <= it <= max_coordinate

pub data Point { x: Coordinate, y: Coordinate }

// The way from one point to another.
pub data Shift { x: Int, y: Int }

internal fn Point.squared_distance(self, other: Point) -> Int {
  claim result == (@x - other.x) * (@x - other.x) + (@y - other.y) * (@y - other.y)

  across = @x - other.x
  down = @y - other.y
  across * across + down * down
}

// Whether the points are at most `reach` apart along both axes.
internal spec fn Point.is_within(self, reach: Int, other: Point) -> Bool {
  @x - reach <= other.x <= @x + reach and @y - reach <= other.y <= @y + reach
}

internal fn Point.distance(self, other: Point) -> F64 { F64(@squared_distance(other)).sqrt() }

internal fn Point.shift_to(self, other: Point) -> Shift {
  Shift { x: other.x - @x, y: other.y - @y }
}

// Returns none if the point would leave the range of coordinates.
internal fn Point.shifted(self, shift: Shift) -> Point? {
  Point { x: try Coordinate.of(@x + shift.x), y: try Coordinate.of(@y + shift.y) }
}

internal fn Shift.reversed(self) -> Shift { Shift { x: -@x, y: -@y } }

internal fn Shift.plus(self, other: Shift) -> Shift { Shift { x: @x + other.x, y: @y + other.y } }

internal fn Shift.minus(self, other: Shift) -> Shift { @plus(other.reversed()) }

internal fn Shift.times(self, count: Int) -> Shift { Shift { x: @x * count, y: @y * count } }

internal fn Shift.length(self) -> F64 { (F64(@x) * F64(@x) + F64(@y) * F64(@y)).sqrt() }

// The longer of how far it goes across and how far down.
internal fn Shift.extent(self) -> Int { max(@x.abs(), @y.abs()) }

// Returns twice the signed area of a triangle, which is 0 if its corners are in a line.
internal fn turn(a: Point, b: Point, c: Point) -> Int {
  claim result == side_of(c, a, b)

  (b.x - a.x) * (c.y - a.y) - (b.y - a.y) * (c.x - a.x)
}

// A rectangle that includes all four of its edges.
pub data Rectangle { low: Point, high: Point }

internal fn Rectangle.spanning(a: Point, b: Point) -> Rectangle {
  Rectangle {
    low: Point { x: min(a.x, b.x), y: min(a.y, b.y) },
    high: Point { x: max(a.x, b.x), y: max(a.y, b.y) },
  }
}

internal fn Rectangle.around(points: [Point]) -> Rectangle {
  require not points.is_empty()

  var low = points[0], high = points[0]
  for point in points {
    low = Point { x: min(low.x, point.x), y: min(low.y, point.y) }
    high = Point { x: max(high.x, point.x), y: max(high.y, point.y) }
  }

  Rectangle { low, high }
}

pub fn Rectangle.has(self, point: Point) -> Bool {
  @low.x <= point.x <= @high.x and @low.y <= point.y <= @high.y
}

pub fn Rectangle.center(self) -> Point {
  Point { x: (@low.x + @high.x).floor_div(2), y: (@low.y + @high.y).floor_div(2) }
}

internal fn Rectangle.corners(self) -> [Point; 4] {
  [@low, Point { x: @high.x, y: @low.y }, @high, Point { x: @low.x, y: @high.y }]
}

// Cuts across the longer side.
internal fn Rectangle.halves(self) -> [Rectangle; 2] {
  require @low != @high

  middle = @center()
  if @high.x - @low.x >= @high.y - @low.y {
    [
      Rectangle { ..self, high: Point { ..@high, x: middle.x } },
      Rectangle { ..self, low: Point { ..@low, x: middle.x + 1 } },
    ]
  } else {
    [
      Rectangle { ..self, high: Point { ..@high, y: middle.y } },
      Rectangle { ..self, low: Point { ..@low, y: middle.y + 1 } },
    ]
  }
}

// Returns all of the rectangle but one point, as up to four parts that go around it like a
// pinwheel's blades.
internal fn Rectangle.without(self, hole: Point) -> List<Rectangle> {
  claim every point: Point {
    (any part in result { part.has(point) }) == (@has(point) and point != hole)
  }

  if not @has(hole) { return [self] }
  Point { x, y } = hole
  var parts = List<Rectangle>()
  if y > @low.y {
    parts.push(Rectangle { low: @low, high: Point { x, y: y - 1 } })
  }

  if x < @high.x {
    parts.push(Rectangle { low: Point { ..@low, x: x + 1 }, high: Point { ..@high, y } })
  }

  if y < @high.y {
    parts.push(Rectangle { low: Point { x, y: y + 1 }, high: @high })
  }

  if x > @low.x {
    parts.push(Rectangle { low: Point { ..@low, y }, high: Point { ..@high, x: x - 1 } })
  }

  parts
}

// Returns the part that's still in the range of coordinates, if any is.
internal fn Rectangle.shifted(self, shift: Shift) -> Rectangle? {
  Rectangle.clipped(@low.x + shift.x, @low.y + shift.y, @high.x + shift.x, @high.y + shift.y)
}

// Moves each edge outward, as far as the range of coordinates lets it.
internal fn Rectangle.widened(self, extra: Size) -> Rectangle {
  Rectangle.clipped(@low.x - extra, @low.y - extra, @high.x + extra, @high.y + extra)
    else panic("it still has the rectangle")
}

// Returns the part of a rectangle that's in the range of coordinates, if any is.
internal fn Rectangle.clipped(left: Int, top: Int, right: Int, bottom: Int) -> Rectangle? {
  if max(left, top) > max_coordinate or min(right, bottom) < -max_coordinate { return none }
  Rectangle {
    low: Point { x: max(left, -max_coordinate), y: max(top, -max_coordinate) },
    high: Point { x: min(right, max_coordinate), y: min(bottom, max_coordinate) },
  }
}

fn Rectangle.meets_segment(self, a: Point, b: Point) -> Bool {
  claim result == meets(self, a, b)

  if max(a.x, b.x) < @low.x or min(a.x, b.x) > @high.x { return false }
  if max(a.y, b.y) < @low.y or min(a.y, b.y) > @high.y { return false }
  corners = @corners()
  corners.any(corner => turn(a, b, corner) >= 0) and corners.any(corner => turn(a, b, corner) <= 0)
}

// A closed outline, which includes its edges. Where it crosses itself, the even-odd rule applies.
internal data Polygon { corners: List<Point> }

internal fn Polygon.has(self, point: Point) -> Bool {
  claim result == is_in_polygon(point, @corners)

  @touches(Rectangle { low: point, high: point })
}

// Whether any part of the rectangle is in the polygon.
internal fn Polygon.touches(self, area: Rectangle) -> Bool {
  claim result
    == (meets_an_edge(area, @corners) or has_odd_crossings(area.low, @corners, @corners.size))
  claim every point: Point {
    if area.has(point) and is_in_polygon(point, @corners) { result }
  } by {
    point_touches(point, area, @corners)
  }

  @has_edge_in(area) or @surrounds(area.low)
}

// Whether the rectangle is in the polygon and clear of its edges.
internal fn Polygon.encloses(self, area: Rectangle) -> Bool {
  claim every point: Point {
    if area.has(point) and result { is_in_polygon(point, @corners) }
  } by {
    point_touches(point, area, @corners)
  }

  @surrounds(area.low) and not @has_edge_in(area)
}

fn Polygon.has_edge_in(self, area: Rectangle) -> Bool {
  claim result == meets_an_edge(area, @corners)

  var from = @corners.last() else return false
  for i, to in @corners {
    invariant from == before(@corners, i)

    if area.meets_segment(from, to) { return true }
    from = to
  }

  false
}

// Counts the edges that a ray from the point crosses. A point on an edge can get either answer.
fn Polygon.surrounds(self, point: Point) -> Bool {
  claim result == has_odd_crossings(point, @corners, @corners.size)

  var from = @corners.last() else return false
  var is_inside = false
  for i, to in @corners {
    invariant from == before(@corners, i) and is_inside == has_odd_crossings(point, @corners, i)

    if (from.y > point.y) != (to.y > point.y)
        and turn(from, to, point).sign() == (to.y - from.y).sign() {
      is_inside = not is_inside
    }

    from = to
  }

  is_inside
}
