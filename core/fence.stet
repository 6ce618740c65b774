// Keeps new objects out of the sample's convex outline. The outline only suggests lines to try, and
// each is tested against the sample itself, so a slip in finding it can't let an object in.

import ./containment { is_behind }
import ./geometry { Point, Polygon, Shift }
import ./object { Disc }

// The edges of a sample that's all in a line don't close its ends.
const axes = [
  Shift { x: 1, y: 0 },
  Shift { x: -1, y: 0 },
  Shift { x: 0, y: 1 },
  Shift { x: 0, y: -1 },
]

// Whether some line through the point has the whole sample on one side.
pub spec fn is_beyond(point: Point, sample: [Disc]) -> Bool {
  any way: Shift {
    every disc in sample { is_behind(disc.position, point, way) }
  }
}

internal fn clears_outline(point: Point, sample: [Disc], outline: Polygon) -> Bool {
  claim if result { is_beyond(point, sample) }

  var from = outline.corners.last() else return false
  for to in outline.corners {
    if leads(point, sample, Shift { x: to.y - from.y, y: from.x - to.x }) { return true }
    from = to
  }

  axes.any(way => leads(point, sample, way))
}

fn leads(point: Point, sample: [Disc], way: Shift) -> Bool {
  claim if result { is_beyond(point, sample) }

  sample.all(disc => way.x * (disc.position.x - point.x) + way.y * (disc.position.y - point.y) < 0)
}
