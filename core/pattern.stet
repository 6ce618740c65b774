// What's learned from the sample before anything grows: its sort, the ground that it covers, and
// its scale.

import ./clumps { Link, shortest_links }
import ./geometry { Point, Polygon, Rectangle, max_coordinate, turn }
import ./hull { convex_hull }
import ./lattice { Lattice }
import ./object { Disc, Radius }
import ./sorts { Reading, Sort }

pub type Pitch = Int where 1 <= it <= max_coordinate

pub data Pattern {
  sort: Sort,
  discs: List<Disc>,
  // Each clump's members, by their indexes in `discs`.
  clumps: List<List<Size>>,
  clump_of: List<Size>,
  // The convex hull. Empty ground inside it was meant to be empty, and nothing is known outside it.
  outline: Polygon,
  // The side of a square that holds about one clump.
  pitch: Pitch,
  // How far around a spot a match looks.
  reach: Int,
  // No two of the objects are this far apart.
  span: Int,
  // The distance between the two closest objects.
  closest: F64,
  // Only a sort that grows by places has one.
  fitted_lattice: Lattice?,
} where (fitted_lattice is none) == (sort.method is :matching)

// Returns none unless the discs have two different positions, since one gives no scale.
pub fn Pattern.of(discs: [Disc]) -> Pattern? {
  claim (result is none) == discs.all(disc => disc.position == discs[0].position)
  claim if result is some(pattern) { pattern.is_outlined_by(discs) }

  if discs.all(disc => disc.position == discs[0].position) { return none }
  points = discs.map(disc => disc.position)
  outline = convex_hull(points)
  Reading { sort, clumps, lattice, repeat_length } = Reading.of(discs, outline)
  var clump_of = List<Size>.filled(discs.size, 0)
  for clump, members in clumps {
    for member in members { clump_of[member] = clump }
  }

  var pitch = pitch_of(outline, clumps.size)

  links = shortest_links(points)
  var reach = reach_of(points, links[links.size - 1], outline, pitch)

  // In a pattern that repeats, what comes next may depend on any part of the last repeat. A wider
  // view is slower and makes perfect matches rarer, so it's only taken where that's out of sight.
  if repeat_length + pitch / 2 > reach { reach = repeat_length + pitch * 3 / 2 }

  if lattice is some(known) { pitch = min(pitch, known.widest_spot) }

  bounds = Rectangle.around(points)
  span = bounds.low.squared_distance(bounds.high).isqrt() + 1
  closest = links[0].length
  Pattern {
    sort,
    discs: copy discs,
    clumps,
    clump_of,
    outline,
    pitch,
    reach,
    span,
    closest,
    fitted_lattice: lattice,
  }
}

// Whether every corner of the outline is one of these discs, so that it takes in no other ground.
pub spec fn Pattern.is_outlined_by(self, discs: [Disc]) -> Bool {
  every corner in @outline.corners {
    any disc in discs { disc.position == corner }
  }
}

internal fn Pattern.lattice(self) -> read Lattice {
  @fitted_lattice else panic("only a sort that grows by places asks for its lattice")
}

internal fn Pattern.has_kind(self, kind: Size) -> Bool { kind < @discs.size }

internal fn Pattern.smallest_radius(self) -> Radius {
  @discs.map(disc => disc.radius).min() else panic("no discs")
}

internal fn Pattern.largest_radius(self) -> Radius {
  @discs.map(disc => disc.radius).max() else panic("no discs")
}

// Whether the sample shows what belongs at a point. Just beyond its outline, that's still known
// where there's no room for another object.
internal fn Pattern.sees(self, point: Point) -> Bool {
  @outline.has(point) or @discs.any(disc => disc.position.distance(point) < @closest)
}

fn pitch_of(outline: Polygon, count: Size) -> Pitch {
  first = outline.corners[0]
  var area = 0.0, length = 0.0
  for i in 1..outline.corners.size {
    area += F64(turn(first, outline.corners[i - 1], outline.corners[i])) / 2.0
    length = max(length, first.distance(outline.corners[i]))
  }

  // A row of objects has no area, so it goes by its length.
  max((area / F64(count)).sqrt(), length / F64(count)).to_int_clamped(1, max_coordinate)
}

// A spot has to see the objects around the sample's widest clearing from its middle, and one row or
// clump from the next. Otherwise it would find nothing to match, and start a patch of its own.
fn reach_of(points: [Point], longest: Link, outline: Polygon, pitch: Pitch) -> Int {
  longest_way = points[longest.from].squared_distance(points[longest.to]).isqrt()
  max(
    pitch * 5 / 2,
    max(longest_way + pitch, widest_clearing(points, outline, pitch) + pitch * 3 / 2),
  )
}

// Estimates how far ground inside the outline can be from every point, by probing it a pitch
// apart.
fn widest_clearing(points: [Point], outline: Polygon, pitch: Pitch) -> Int {
  bounds = Rectangle.around(outline.corners)
  var widest = 0
  for row in 0..=(bounds.high.y - bounds.low.y) / pitch {
    for column in 0..=(bounds.high.x - bounds.low.x) / pitch {
      probe = Point { x: bounds.low.x + column * pitch, y: bounds.low.y + row * pitch }
      if not outline.has(probe) { continue }
      nearest = points.map(point => point.squared_distance(probe)).min() else panic("no points")
      widest = max(widest, nearest.isqrt())
    }
  }

  widest
}
