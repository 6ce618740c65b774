import random
import ./containment { is_far_from_edges, is_in_polygon }
import ./geometry { Point, Polygon, Rectangle }
import ./sides { Distance, hugs_a_side, is_far_from_sides }

// A search for a point can follow an edge that has none on it, such as one shared with a hole.
const point_searches = 16

// The area to fill. Its outline's edges are part of it, and its holes' edges aren't.
pub type Region { internal outline: Polygon, holes: List<Polygon> }

// What `has` means, for claims.
pub spec fn Region.contains(self, point: Point) -> Bool {
  is_in_polygon(point, @outline.corners)
    and every hole in @holes { not is_in_polygon(point, hole.corners) }
}

// Whether a point is in the region, and at least this far from every side of its outline and holes.
pub spec fn Region.contains_disc(self, center: Point, radius: Int) -> Bool {
  @contains(center)
    and is_far_from_edges(center, radius, @outline.corners)
    and every hole in @holes { is_far_from_edges(center, radius, hole.corners) }
}

// Takes any two opposite corners.
pub fn Region.rectangle(a: Point, b: Point) -> Region {
  claim every point: Point {
    result.contains(point)
      == (min(a.x, b.x) <= point.x <= max(a.x, b.x) and min(a.y, b.y) <= point.y <= max(a.y, b.y))
  }

  Region.polygon(Rectangle.spanning(a, b).corners())
}

// Takes the corners in order, going either way around. The last is joined to the first.
pub fn Region.polygon(corners: [Point]) -> Region {
  claim every point: Point { result.contains(point) == is_in_polygon(point, corners) }

  Region { outline: Polygon { corners: copy corners }, holes: [] }
}

// Cuts a polygon out, such as a pond or a path. It may overlap other holes, or cross the outline.
pub fn Region.without(take self, hole: [Point]) -> Region {
  claim every point: Point {
    result.contains(point) == ((old self).contains(point) and not is_in_polygon(point, hole))
  }

  var region = self
  region.holes.push(Polygon { corners: copy hole })
  region
}

pub fn Region.has(self, point: Point) -> Bool {
  claim result == @contains(point)

  @outline.has(point) and not @holes.any(hole => hole.has(point))
}

internal fn Region.has_disc(self, center: Point, radius: Distance) -> Bool {
  claim result == @contains_disc(center, radius)

  is_far_from_sides(center, radius, @outline.corners)
    and @holes.all(hole => is_far_from_sides(center, radius, hole.corners))
    and @has(center)
}

// Whether one side is too near all of a rectangle for such a disc to have its center there.
internal fn Region.shuts_out(self, area: Rectangle, radius: Distance) -> Bool {
  hugs_a_side(area, radius, @outline.corners)
    or @holes.any(hole => hugs_a_side(area, radius, hole.corners))
}

// Whether the rectangle meets the outline, and isn't swallowed by any one hole.
internal fn Region.touches(self, area: Rectangle) -> Bool {
  claim every point: Point {
    if area.has(point) and @contains(point) { result }
  }

  @outline.touches(area) and not @holes.any(hole => hole.encloses(area))
}

// Whether the rectangle is in the region and clear of all its edges.
internal fn Region.encloses(self, area: Rectangle) -> Bool {
  @outline.encloses(area) and not @holes.any(hole => hole.touches(area))
}

// Looks in a rectangle for a point of the region that's at least `radius` from its sides. It keeps
// halving the rectangle, so it finds even a line.
internal fn Region.random_point(
  self,
  area: Rectangle,
  edit rng: random.Rng,
  radius: Distance = 0,
) -> Point? {
  claim if result is some(point) { @contains_disc(point, radius) }

  for _ in 0..point_searches {
    var part = area
    while part.low != part.high {
      halves = part.halves()
        .filter(half => @touches(half) and not (radius > 0 and @shuts_out(half, radius)))
      part = rng.choice(halves) else break
    }

    if @has_disc(part.low, radius) { return part.low }
  }

  none
}
