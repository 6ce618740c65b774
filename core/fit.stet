// Fits an exact lattice of places to some points, whatever their kinds and sizes.

import ./geometry { Point, Polygon, turn }
import ./hull { convex_hull }
import ./steps { Steps, mean }

internal data Fit {
  steps: Steps,
  // Each point's place.
  places: List<Point>,
  // The farthest that a point is from its place, across or down.
  wobble: Size,
  // The convex hull of the places, leaving out a row at the edge that has the only spaces.
  outline: Polygon,
  // The places in that outline that are empty, and beside one that isn't.
  blanks: List<Point>,
}

// Returns none if the points are too far from any grid or row. Some of them must differ.
internal fn Fit.of(points: [Point]) -> Fit? {
  steps = Steps.of(points)

  // Any two points make a row, and any three a grid.
  if points.size < if steps.second is none { 3 } else { 4 } { return none }
  places = try places_of(points, steps)
  var wobble = 0
  for i, place in places { wobble = max(wobble, place.shift_to(points[i]).extent()) }
  (short, long) = (steps.first.length(), (steps.second else steps.first).length())
  if F64(wobble) > min(long / 10.0, short / 4.0) { return none }
  outline = convex_hull(places)
  taken = Set.of(places)
  blanks = places
    .flat_map(place => steps.around().filter_map(way => place.shifted(way)))
    .filter(place => not taken.has(place) and outline.has(place))
  finished = without_unfinished_row(outline, places, blanks)
    else return Fit { steps, places, wobble, outline, blanks }
  Fit { steps, places, wobble, outline: finished, blanks: [] }
}

// Whether it's a grid with one point at each place, so that these clumps are just some of its
// shorter rows. Two rows have to be too long to be clumps, since a small scatter may have one.
internal fn Fit.has_short_rows_as(self, clumps: [List<Size>]) -> Bool {
  taken = Set.of(@places)
  second = @steps.second else return false
  if not @blanks.is_empty() or taken.size < @places.size { return false }
  along = @steps.first
  for clump in clumps.filter(clump => clump.size > 1) {
    row = Set.of(clump.map(i => @places[i]))
    beside = [along, along.reversed()].flat_map(way => row.filter_map(place => place.shifted(way)))
    if beside.any(place => taken.has(place) and not row.has(place)) { return false }
  }

  // Wobbles can lengthen a row at both ends, and bring both it and the next one nearer.
  distance = second.length() - 6.0 * F64(@wobble)
  too_long = along.times((distance / along.length()).to_int_clamped(1, @places.size) + 1)
  long_rows = @places.count(place => {
    is_first = place.shifted(along.reversed()) is not some(before) or not taken.has(before)
    is_first and place.shifted(too_long) is some(end) and taken.has(end)
  })

  long_rows >= 2
}

// Returns the outline of the other rows, if there are blanks and they're all along one edge.
fn without_unfinished_row(outline: Polygon, places: [Point], blanks: [Point]) -> Polygon? {
  corners = outline.corners
  if blanks.is_empty() { return none }
  for i, from in corners {
    to = corners[(i + 1) % corners.size]
    if blanks.any(blank => turn(from, to, blank) != 0) { continue }
    rest = places.filter(place => turn(from, to, place) != 0)
    if rest.any(place => turn(rest[0], rest[rest.size - 1], place) != 0) {
      return convex_hull(rest)
    }
  }

  none
}

// Returns none if a place is out of the range of coordinates.
fn places_of(points: [Point], steps: Steps) -> List<Point>? {
  ways = points.map(point => points[0].shift_to(point))
  centering = mean(ways.map(way => way.minus(steps.round(way))))
  var places = List<Point>()
  for way in ways {
    places.push(try points[0].shifted(steps.round(way).plus(centering)))
  }

  places
}
