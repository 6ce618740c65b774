// Finds the convex outline of some points.

import ./geometry { Point, Polygon, turn }

// This is Andrew's monotone chain.
internal fn convex_hull(points: [Point]) -> Polygon {
  claim every corner in result.corners { points.has(corner) }

  var sorted = points.sorted_by(point => (point.x, point.y))
  sorted.dedup()
  Polygon { corners: half_hull(sorted) + half_hull(sorted.reversed()) }
}

// Leaves out the last point, which begins the other half.
fn half_hull(sorted: [Point]) -> List<Point> {
  claim every corner in result { sorted.has(corner) }

  var chain = List<Point>()
  for point in sorted {
    while chain.size >= 2 and turn(chain[chain.size - 2], chain[chain.size - 1], point) <= 0 {
      chain.truncate(chain.size - 1)
    }

    chain.push(point)
  }

  _ = chain.pop()
  chain
}
