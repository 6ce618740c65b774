// Divides the plane into square spots, and chooses the order in which a region's spots are grown.

import ./geometry { Point, Polygon, Rectangle }
import ./pattern { Pitch }
import ./region { Region }

internal data Spot { column: Int, row: Int }

internal fn Spot.at(point: Point, side: Pitch) -> Spot {
  Spot { column: point.x.floor_div(side), row: point.y.floor_div(side) }
}

// Returns the points that belong to this spot, unless they're all out of the range of coordinates.
internal fn Spot.area(self, side: Pitch) -> Rectangle? {
  claim if result is some(area) {
    every point: Point { area.has(point) == (Spot.at(point, side) == self) }
  }

  @square(side, side - 1)
}

fn Spot.square(self, side: Pitch, width: Int) -> Rectangle? {
  Rectangle.clipped(@column * side, @row * side, @column * side + width, @row * side + width)
}

internal fn Spot.neighbors(self) -> [Spot; 4] {
  [
    Spot { ..self, column: @column + 1 },
    Spot { ..self, row: @row + 1 },
    Spot { ..self, column: @column - 1 },
    Spot { ..self, row: @row - 1 },
  ]
}

// Returns each spot of the region once, breadth first from the spots at or beside `starts`. If none
// of those is in the region, they spread from its first corner.
internal fn growth_order(region: Region, side: Pitch, starts: [Point]) -> List<Spot> {
  outline = region.outline
  var found = Set<Spot>()
  for start in starts { discover(edit found, Spot.at(start, side), outline, side) }
  for start in starts {
    for spot in Spot.at(start, side).neighbors() { discover(edit found, spot, outline, side) }
  }

  if found.is_empty() and outline.corners.first() is some(corner) {
    found.add(Spot.at(corner, side))
  }

  // The search goes through holes, since one may cut the region in two.
  var done = 0
  while done < found.size {
    for spot in found.key_at(done).neighbors() { discover(edit found, spot, outline, side) }
    done += 1
  }

  found.keys().filter(spot => spot.area(side) is some(area) and region.touches(area))
}

// These squares share their edges, so that a thin outline can't slip between two spots' areas and
// cut the search short.
fn discover(edit found: Set<Spot>, spot: Spot, outline: Polygon, side: Pitch) {
  if found.has(spot) { return }
  if spot.square(side, side) is some(square) and outline.touches(square) { found.add(spot) }
}
