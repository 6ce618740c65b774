// Finds how an exact pattern repeats itself.

import ./geometry { Point, Polygon, Rectangle, Shift, turn }
import ./hull { convex_hull }
import ./object { Disc }
import ./steps { Steps, cross }

// Returns the distance within which the sample repeats both across and down, or in the one way that
// it does. That's 0 if it has no exact repeat that can be seen from its middle.
internal fn repeat_length(discs: [Disc], outline: Polygon) -> Int {
  repeats = repeats_from_middle(discs, outline) else return 0
  repeats.longest()
}

// Returns the steps by which every object of a lattice is exactly repeated, wobble and all, if
// there are as many as the lattice has.
internal fn exact_repeats(discs: [Disc], places: [Point], steps: Steps) -> Steps? {
  repeats = try repeats_from_middle(discs, convex_hull(discs.map(disc => disc.position)))
  if (repeats.second is none) != (steps.second is none) { return none }

  // A thin outline lets a shift pass that takes objects just beside their partners, so this goes by
  // their places.
  by_place = Map.of_pairs(List.filled_by(discs.size, i => (places[i], discs[i].position)))
  for place, position in by_place {
    var partners = 0
    for way in repeats.around()[1..] {
      partner = by_place.get(place.shifted(steps.round(way)) else continue) else continue
      if position.shift_to(partner) != way { return none }
      partners += 1
    }

    if partners == 0 { return none }
  }

  repeats
}

fn repeats_from_middle(discs: [Disc], outline: Polygon) -> Steps? {
  center = Rectangle.around(outline.corners).center()
  middle = discs.min_by(disc => disc.position.squared_distance(center)) else panic("no discs")
  repeats_from(middle.position, discs, outline)
}

fn repeats_from(from: Point, discs: [Disc], outline: Polygon) -> Steps? {
  places = Set.of(discs.map(disc => (disc.kind, disc.position)))
  var repeats = discs.map(disc => disc.position)
  repeats.retain(to => to != from and is_repeat(from.shift_to(to), places, outline))
  repeats.sort_by(to => from.squared_distance(to))

  first = try repeats.first()
  second = repeats.first_where(to => turn(from, first, to) != 0)
  Steps { first: from.shift_to(first), second: second.map(to => from.shift_to(to)) }
}

// Returns the steps by which the discs repeat exactly, if they do so both across and down.
internal fn tiling_steps(discs: [Disc]) -> Steps? {
  outline = convex_hull(discs.map(disc => disc.position))

  // This rules out a scatter without trying the way between each two of its objects.
  if repeats_from(outline.corners[0], discs, outline) is none { return none }
  Steps { first, second } = try repeating_steps(discs, [], outline)
  slanting = try second
  upright = slanting.minus(Steps { first, second: none }.round(slanting))

  // A row that zigzags seems to repeat sideways too, but by less than any of its own steps.
  if upright.length() < first.length() { return none }
  Steps { first, second: upright }
}

// Returns the steps by which a grid or a row repeats its kinds, if it shows that in each direction
// that it has. `blanks` are the empty places among its objects.
internal fn repeating_steps(discs: [Disc], blanks: [Point], outline: Polygon) -> Steps? {
  places = Set.of(discs.map(disc => (disc.kind, disc.position)))
  points = discs.map(disc => disc.position)
  var ways = Set<Shift>()
  for from in points {
    ways.extend(points.filter(to => to != from).map(to => from.shift_to(to)))
  }

  // A few objects in a corner would agree by chance, so a quarter of them have to.
  taken = Set.of(points)
  var repeats = ways.into_list().filter(way => {
    is_repeat(way, places, outline) and count_pairs(way, taken) * 4 >= points.size
  })

  repeats.sort_by(way => way.length())
  first = try repeats.first()
  second = repeats.first_where(way => cross(first, way) != 0.0)
  if second is none and outline.corners.size > 2 { return none }

  // A lone accent or blank isn't repeated just because the objects around it are alike.
  steps = Steps { first, second }
  if not blanks.is_empty() and not recurs(blanks, steps) { return none }
  for _, alike in discs.group_by(disc => disc.kind) {
    if not recurs(alike.map(disc => disc.position), steps) { return none }
  }

  steps
}

// Whether two of the points are one of these steps apart.
fn recurs(points: [Point], steps: Steps) -> Bool {
  set = Set.of(points)
  count_pairs(steps.first, set) > 0 or steps.second is some(way) and count_pairs(way, set) > 0
}

fn count_pairs(way: Shift, points: Set<Point>) -> Int {
  points.count(point => point.shifted(way) is some(moved) and points.has(moved))
}

// Whether each object that a shift keeps within the outline, either way, lands on one of its own
// kind. A single pair would do that by chance.
fn is_repeat(shift: Shift, places: Set<(Size, Point)>, outline: Polygon) -> Bool {
  var landings = 0
  for (kind, position) in places {
    for way in [shift, shift.reversed()] {
      moved = position.shifted(way) else continue
      if places.has((kind, moved)) { landings += 1 } else if outline.has(moved) { return false }
    }
  }

  landings > 2
}
