// Holds everything on the page, and refuses a new disc that would crowd another.

import ./geometry { Point, Rectangle }
import ./point_index { PointIndex }
import ./object { Disc, Radius }
import ./spacing { Spacing }

internal type Canvas {
  internal readonly spacing: Spacing,
  internal readonly discs: List<Disc>,
  index: PointIndex,
  side: Radius,
  // The discs whose radius is more than a cell's side. They're always tested, so that one pond
  // doesn't widen every search of the index.
  oversized: List<Size>,
}
  claim every id, disc in @discs {
    @index.holds(id, disc.position) and (disc.radius <= @side or @oversized.has(id))
  }

// The existing discs needn't keep the spacing among themselves. `side` only affects speed, and
// should be about the distance that's searched.
internal fn Canvas.new(take spacing: Spacing, existing: [Disc], side: Radius) -> Canvas {
  require side >= 1

  claim result.discs == existing and identical(result.spacing, old spacing)

  var canvas = Canvas { spacing, discs: [], index: PointIndex(side), side, oversized: [] }
  for disc in existing { canvas.add(disc) }

  canvas
}

fn Canvas.add(edit self, disc: Disc) {
  @index.add(@discs.size, disc.position)
  if disc.radius > @side { @oversized.push(@discs.size) }
  @discs.push(disc)
}

internal fn Canvas.has_room(self, disc: Disc) -> Bool {
  claim result == @discs.all(other => @spacing.allows(disc, other))

  nearby = @index.near(disc.position, @spacing.reach(disc, @side))
  nearby.all(id => @spacing.allows(disc, @discs[id]))
    and @oversized.all(id => @spacing.allows(disc, @discs[id]))
}

// Adds the disc if there's room for it, and says whether there was.
internal fn Canvas.place(edit self, disc: Disc) -> Bool {
  claim result == (old @discs).all(other => @spacing.allows(disc, other))
  claim @discs == if result { old @discs + [disc] } else { old @discs }
  claim identical(@spacing, old @spacing)

  if not @has_room(disc) { return false }
  @add(disc)
  true
}

// Whether no disc has its center in a rectangle.
internal fn Canvas.is_clear(self, area: Rectangle) -> Bool {
  claim if result {
    every disc in @discs { not area.has(disc.position) }
  }

  reach = max(area.high.x - area.low.x, area.high.y - area.low.y)
  @index.near(area.low, reach).all(id => not area.has(@discs[id].position))
}

// Divides a rectangle into parts that have all of it but the discs' centers.
internal fn Canvas.split_around_centers(self, area: Rectangle) -> List<Rectangle> {
  claim every point: Point {
    (any part in result { part.has(point) })
      == (area.has(point) and every disc in @discs { disc.position != point })
  }

  reach = max(area.high.x - area.low.x, area.high.y - area.low.y)
  centers = @index.near(area.low, reach).map(id => @discs[id].position)
  prove every disc in @discs {
    if area.has(disc.position) { centers.has(disc.position) }
  }

  var parts: List<Rectangle> = [area]
  for i, center in centers {
    invariant every point: Point {
      (any part in parts { part.has(point) }) == (area.has(point) and not centers[..i].has(point))
    }

    parts = parts.flat_map(part => part.without(center))
  }

  parts
}

// Returns the discs whose centers are less than `reach` from a point.
internal fn Canvas.around(self, center: Point, reach: Int) -> List<Disc> {
  var found = List<Disc>()
  for id in @index.near(center, reach) {
    if @discs[id].position.distance(center) < F64(reach) { found.push(@discs[id]) }
  }

  found
}
