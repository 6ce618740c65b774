// Remembers the objects that a margin has left out of a regular pattern. They take up no room and
// count in no error, but they keep the pattern in step across the bare ground.

import ./geometry { Point }
import ./point_index { PointIndex, Length }
import ./object { Disc }

internal type Omissions { discs: Set<Disc>, index: PointIndex }

// `side` only affects speed, and should be about the distance that's searched.
internal fn Omissions.new(side: Length) -> Omissions {
  Omissions { discs: Set(), index: PointIndex(side) }
}

// Each spot that a clump reaches into leaves it out again.
internal fn Omissions.add(edit self, disc: Disc) {
  if @discs.has(disc) { return }
  @index.add(@discs.size, disc.position)
  @discs.add(disc)
}

internal fn Omissions.positions(self) -> List<Point> { @discs.map(disc => disc.position) }

// Returns the discs whose centers are less than `reach` from a point.
internal fn Omissions.around(self, center: Point, reach: Int) -> List<Disc> {
  if @discs.is_empty() { return [] }
  @index.near(center, reach)
    .map(id => @discs.key_at(id))
    .filter(disc => disc.position.distance(center) < F64(reach))
}
