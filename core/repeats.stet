// Finds how far apart an exact pattern repeats itself.

import ./geometry { Point, Polygon, Rectangle, Shift, turn }
import ./object { Disc }

// Returns the distance within which the sample repeats both across and down, or in the one way that
// it does. That's 0 if it has no exact repeat that can be seen from its middle.
internal fn repeat_length(discs: [Disc], outline: Polygon) -> Int {
  center = Rectangle.around(outline.corners).center()
  middle = discs.min_by(disc => disc.position.squared_distance(center)) else panic("no discs")
  from = middle.position
  places = Set.of(discs.map(disc => (disc.kind, disc.position)))
  var repeats = discs.map(disc => disc.position)
  repeats.retain(to => to != from and is_repeat(from.shift_to(to), places, outline))
  repeats.sort_by(to => from.squared_distance(to))

  first = repeats.first() else return 0
  second = repeats.first_where(to => turn(from, first, to) != 0) else first
  from.squared_distance(second).isqrt()
}

// Whether each object that a shift keeps within the outline, either way, lands on one of its own
// kind. A single pair would do that by chance.
fn is_repeat(shift: Shift, places: Set<(Size, Point)>, outline: Polygon) -> Bool {
  var landings = 0
  for (kind, position) in places {
    for way in [shift, shift.reversed()] {
      moved = position.shifted(way) else continue
      if places.has((kind, moved)) { landings += 1 } else if outline.has(moved) { return false }
    }
  }

  landings > 2
}
