// Divides the plane into square spots, and chooses the order in which a region's spots are grown.

import ./flood { first_corner_touches, is_explored, is_finished, search_reaches, touches }
import ./geometry { Point, Polygon, Rectangle }
import ./pattern { Pitch }
import ./region { Region }

internal data Spot { column: Int, row: Int }

internal fn Spot.at(point: Point, pitch: Pitch) -> Spot {
  Spot { column: point.x.floor_div(pitch), row: point.y.floor_div(pitch) }
}

// Returns the points that belong to this spot, unless they're all out of the range of coordinates.
internal fn Spot.area(self, pitch: Pitch) -> Rectangle? {
  claim every point: Point {
    if Spot.at(point, pitch) == self { result is not none }
  }

  claim if result is some(area) {
    every point: Point { area.has(point) == (Spot.at(point, pitch) == self) }
  }

  @square(pitch, pitch - 1)
}

fn Spot.square(self, pitch: Pitch, width: Int) -> Rectangle? {
  Rectangle.clipped(@column * pitch, @row * pitch, @column * pitch + width, @row * pitch + width)
}

internal fn Spot.neighbors(self) -> [Spot; 4] {
  [
    Spot { ..self, column: @column + 1 },
    Spot { ..self, row: @row + 1 },
    Spot { ..self, column: @column - 1 },
    Spot { ..self, row: @row - 1 },
  ]
}

// Returns each spot of the region once, breadth first from the spots at or beside `starts`. If none
// of those is in the region, they spread from its first corner.
internal fn growth_order(region: Region, pitch: Pitch, starts: [Point]) -> List<Spot> {
  claim every point: Point {
    if region.contains(point) { result.has(Spot.at(point, pitch)) }
  }

  outline = region.outline
  var found = Set<Spot>()
  for start in starts { discover(edit found, Spot.at(start, pitch), outline, pitch) }
  for start in starts {
    for spot in Spot.at(start, pitch).neighbors() { discover(edit found, spot, outline, pitch) }
  }

  if found.is_empty() and outline.corners.first() is some(corner) {
    proof first_corner_touches(pitch, outline.corners)
    found.add(Spot.at(corner, pitch))
  }

  spec seeds = found.keys()
  prove every spot in found { touches(spot, pitch, outline.corners) }

  // The search goes through holes, since one may cut the region in two.
  var done = 0
  while done < found.size {
    invariant every seed in seeds { found.has(seed) }
    invariant every i in 0..done { is_explored(found.keys()[i], found, pitch, outline.corners) }

    explore(edit found, found.key_at(done), outline, pitch)
    done += 1
  }

  prove is_finished(found, pitch, outline.corners)
  prove every point: Point {
    if region.contains(point) { found.has(Spot.at(point, pitch)) }
  } by {
    search_reaches(point, seeds[0], found, pitch, outline.corners)
  }

  found.keys().filter(spot => spot.area(pitch) is some(area) and region.touches(area))
}

fn explore(edit found: Set<Spot>, from: Spot, outline: Polygon, pitch: Pitch) {
  claim (old found).keys().is_prefix_of(found.keys())
  claim every spot in old found { found.has(spot) }
  claim is_explored(from, found, pitch, outline.corners)

  for spot in from.neighbors() { discover(edit found, spot, outline, pitch) }
}

// These squares share their edges, so that a thin outline can't slip between two spots' areas and
// cut the search short.
fn discover(edit found: Set<Spot>, spot: Spot, outline: Polygon, pitch: Pitch) {
  claim (old found).keys().is_prefix_of(found.keys())
  claim every other: Spot {
    found.has(other)
      == ((old found).has(other) or other == spot and touches(spot, pitch, outline.corners))
  }

  if found.has(spot) { return }
  if spot.square(pitch, pitch) is some(square) and outline.touches(square) { found.add(spot) }
}
