// Reads a sample as a grid or a row, even if it was placed by hand: each object has a place on an
// exact lattice, and is only a little way off it.

import ./geometry { Point, Rectangle, Shift }
import ./hull { convex_hull }
import ./object { Disc }
import ./repeats { exact_repeats, repeat_length, repeating_steps }
import ./steps { Steps, mean }

pub type Lattice {
  internal readonly steps: Steps,
  // The steps between objects that can stand in for each other. If the kinds have no order that the
  // sample shows, any object can.
  repeats: Steps,
  has_blanks: Bool,
  // Each sample object's place.
  internal readonly places: List<Point>,
  // How far an object may be from its place, across or down. That's 0 if the sample is exact.
  internal readonly margin: Size,
  // A spot this wide is never within the margin of two places. So it has one object at most, and
  // can be a gap if it lacks that.
  internal readonly widest_spot: Size,
  // How far apart the kinds repeat, as it would be if each object were on its place.
  internal readonly repeat_length: Int,
}

// Returns none if the sample is no grid or row. Some of its positions must differ.
internal fn Lattice.of(discs: [Disc]) -> Lattice? {
  points = discs.map(disc => disc.position)
  var found = try fit(points, Steps.of(points))

  // Wobbles that repeat exactly are meant. Plain matching keeps those that are large enough for it
  // to see, and smaller ones are kept in order like kinds.
  meant = if found.wobble > 0 {
    exact_repeats(discs, convex_hull(points), found.steps)
  } else {
    none
  }

  if meant is some(ways) {
    found = try fit(points, try found.steps.dividing(ways))
    if F64(found.wobble) > found.steps.first.length() * 0.04 { return none }
    if not ways.around().all(way => found.steps.lead_to(way)) { return none }
  }

  Fit { steps, places, wobble } = found
  margin = if wobble == 0 or meant is not none {
    wobble
  } else {
    max(wobble, steps.first.extent() / 8)
  }

  widest_spot = steps.narrowest() - 2 * margin
  if widest_spot < 1 { return none }

  exact = List.filled_by(discs.size, i => Disc { ..discs[i], position: places[i] })
  outline = convex_hull(places)
  taken = Set.of(places)
  blanks = places
    .flat_map(place => steps.around().filter_map(way => place.shifted(way)))
    .filter(place => not taken.has(place) and outline.has(place))
  repeats = meant else repeating_steps(exact, blanks, outline)

  // Nothing would say which places are meant to stay empty.
  if repeats is none and not blanks.is_empty() { return none }
  Lattice {
    steps,
    repeats: repeats else steps,
    has_blanks: not blanks.is_empty(),
    places,
    margin,
    widest_spot,
    repeat_length: repeat_length(exact, outline),
  }
}

internal fn Lattice.is_row(self) -> Bool { @steps.second is none }

// Returns the place that's in a spot, or within the margin of it. `phase` is how far the places on
// that part of the page are from the sample's own.
internal fn Lattice.place_in(self, area: Rectangle, phase: Shift) -> Point? {
  near = @steps.round(@places[0].shift_to(area.center()).minus(phase)).plus(phase)
  within = area.widened(@margin)
  @steps.around()
    .filter_map(way => @places[0].shifted(near.plus(way)))
    .first_where(place => within.has(place))
}

// Where a place's object may be.
internal fn Lattice.ground_of(self, place: Point) -> Rectangle {
  Rectangle { low: place, high: place }.widened(@margin)
}

// Returns the place, and then other points to try for its object, out as far as the margin.
internal fn Lattice.nudges(self, place: Point) -> List<Point> {
  var points = Set.of([place])
  for distance in [@margin / 8, @margin / 4, @margin / 2, @margin] {
    for (x, y) in [(1, 0), (-1, 0), (0, 1), (0, -1), (1, 1), (1, -1), (-1, 1), (-1, -1)] {
      points.add(place.shifted(Shift { x, y }.times(distance)) else continue)
    }
  }

  points.into_list()
}

// Returns the sample objects that could go at a place, or none of them if it's meant to be blank.
internal fn Lattice.sources(self, place: Point, phase: Shift) -> List<Size> {
  all = List<Size>.filled_by(@places.size, i => i)
  in_order = all.filter(i => @repeats.lead_to(@places[i].shift_to(place).minus(phase)))

  // A triangle may show a repeat, and still not the whole of one.
  if in_order.is_empty() and not @has_blanks { all } else { in_order }
}

// `wobble` is the farthest that any point is from its place, across or down.
data Fit { steps: Steps, places: List<Point>, wobble: Size }

// Gives each point a place, unless one would be too far from it.
fn fit(points: [Point], steps: Steps) -> Fit? {
  // Any two points make a row, and any three a grid.
  if points.size < if steps.second is none { 3 } else { 4 } { return none }
  ways = points.map(point => points[0].shift_to(point))
  centering = mean(ways.map(way => way.minus(steps.round(way))))
  var places = List<Point>(), wobble = 0
  for i, way in ways {
    place = try points[0].shifted(steps.round(way).plus(centering))
    places.push(place)
    wobble = max(wobble, place.shift_to(points[i]).extent())
  }

  (short, long) = (steps.first.length(), (steps.second else steps.first).length())
  if F64(wobble) > min(long / 10.0, short / 4.0) { return none }
  Fit { steps, places, wobble }
}
