// Reads a sample as a grid or a row, even if it was placed by hand: each object has a place on an
// exact lattice, and is only a little way off it.

import ./geometry { Point, Shift }
import ./object { Disc }
import ./steps { Steps, mean }

pub type Lattice {
  steps: Steps,
  // Each sample object's place.
  internal readonly places: List<Point>,
  // How far an object may be from its place, across or down. That's 0 if the sample is exact.
  internal readonly margin: Int,
}

// Returns none if the sample is no grid or row. Some of its positions must differ.
internal fn Lattice.of(discs: [Disc]) -> Lattice? {
  points = discs.map(disc => disc.position)
  steps = Steps.of(points)

  // Any two points make a row, and any three a grid.
  if points.size < if steps.second is none { 3 } else { 4 } { return none }
  places = try places_of(points, steps)
  var wobble = 0
  for i, place in places { wobble = max(wobble, place.shift_to(points[i]).extent()) }
  (short, long) = (steps.first.length(), (steps.second else steps.first).length())
  if F64(wobble) > min(long / 10.0, short / 4.0) { return none }

  margin = if wobble == 0 { 0 } else { max(wobble, steps.first.extent() / 8) }
  Lattice { steps, places, margin }
}

// Returns none if a place is out of the range of coordinates.
fn places_of(points: [Point], steps: Steps) -> List<Point>? {
  ways = points.map(point => points[0].shift_to(point))
  centering = mean(ways.map(way => way.minus(steps.round(way))))
  var places = List<Point>()
  for way in ways {
    places.push(try points[0].shifted(steps.round(way).plus(centering)))
  }

  places
}
