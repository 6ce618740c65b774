// Reads a sample as a grid or a row, even if it was placed by hand: each object has a place on an
// exact lattice, and is only a little way off it. Clumps have places too, if they repeat exactly.

part clump_lattice, sizes

import ./fit { Fit }
import ./geometry { Point, Rectangle, Shift, max_coordinate }
import ./hull { convex_hull }
import ./object { Disc, Radius }
import ./pattern { Pitch }
import ./repeats { Mark, apparent_repeat, confirmed_repeat, marks_of }
import ./steps { Steps }

pub type Lattice {
  internal readonly steps: Steps,
  // The steps between objects that are interchangeable. If the kinds have no order that the sample
  // shows, they all are.
  repeats: Steps,
  // For each sample object whose radius has an order, the steps by which that repeats.
  size_repeats: Map<Size, Steps> = Map(),
  // Each place is a whole number of strides from just one start. A plain grid has one start, and
  // its stride is its steps. There are more if some places are blank, wobble by design or make a
  // clump.
  starts: List<Point>,
  stride: Steps,
  // Each sample object's place.
  internal readonly places: List<Point>,
  // How far an object may be from its place, across or down. That's 0 if the sample is exact.
  internal readonly leeway: Size,
  // A spot this wide is never within the leeway of two clumps' places. So it has a share in one at
  // most, and can be a gap if it lacks that.
  internal readonly widest_spot: Pitch,
  // How far one of the others may be from a place, and still be taken for that place's object.
  catchment: Size,
  // How far apart the kinds and sizes repeat, as it would be if each object were on its place.
  internal readonly repeat_length: Int,
}

// Returns none if the sample is no grid or row. Some of its positions must differ.
internal fn Lattice.of(discs: [Disc]) -> Lattice? {
  points = discs.map(disc => disc.position)
  fit = try Fit.of(points)
  Fit { steps, places, wobble, outline, blanks } = fit
  kinds = marks_of(places, i => discs[i].kind)
  repeats = confirmed_repeat(kinds, blanks, outline)
  size_repeats = find_size_repeats(discs, fit, kinds_repeat: repeats is not none)
  if wobble > 0 and repeat_of_wobbles(kinds_and_sizes(discs, size_repeats), fit) is some(meant) {
    return with_meant_wobbles(points, fit, meant, Map.of(size_repeats.keys(), i => (i, meant)))
  }

  // Without a repeat, nothing would say which places are meant to stay empty.
  stride = if blanks.is_empty() { steps } else { try repeats }
  leeway = if wobble == 0 { 0 } else { max(wobble, steps.first.extent() / 8) }
  widest = try widest_spot(steps, leeway)
  longest_sizes = size_repeats.map((_, each) => each.longest()).max() else 0
  Lattice {
    steps,
    repeats: repeats else steps,
    size_repeats,
    starts: one_of_each(places, stride),
    stride,
    places,
    leeway,
    widest_spot: widest,
    catchment: widest / 8,
    repeat_length: max(apparent_repeat(kinds, outline)?.longest() else 0, longest_sizes),
  }
}

// Returns the steps by which each object is repeated just as it lies, wobble and all, if there are
// as many as the lattice has.
fn repeat_of_wobbles(marks: [Mark], fit: Fit) -> Steps? {
  repeats = try apparent_repeat(marks, convex_hull(marks.map(mark => mark.position)))
  if (repeats.second is none) != (fit.steps.second is none) { return none }

  // A thin outline lets a shift pass that takes objects just beside their partners, so each one has
  // to bear the repeat out, by its place.
  by_place = Map.of_pairs(List.filled_by(marks.size, i => (fit.places[i], marks[i].position)))
  for place, position in by_place {
    var partners = 0
    for way in repeats.around()[1..] {
      partner = by_place.get(place.shifted(fit.steps.round(way)) else continue) else continue
      if position.shift_to(partner) != way { return none }
      partners += 1
    }

    if partners == 0 { return none }
  }

  repeats
}

// Wobbles that repeat exactly are part of the pattern, so each object is on its place.
fn with_meant_wobbles(
  places: [Point],
  fit: Fit,
  repeats: Steps,
  size_repeats: Map<Size, Steps>,
) -> Lattice? {
  Fit { steps, wobble, .. } = fit

  // Very small ones could be a steady hand's, and then the region's edge mustn't cut them off.
  leeway = if F64(wobble) <= steps.first.length() * 0.03 { 2 * wobble } else { 0 }
  widest = try widest_spot(steps, wobble + leeway)
  Lattice {
    steps,
    repeats,
    size_repeats,
    starts: one_of_each(places, repeats),
    stride: repeats,
    places,
    leeway,
    widest_spot: widest,
    catchment: widest / 8,
    repeat_length: repeats.longest(),
  }
}

// Keeps the first of the places that are a whole number of strides apart.
fn one_of_each(places: [Point], stride: Steps) -> List<Point> {
  var kept = List<Point>()
  for place in places {
    if not kept.any(start => stride.lead_to(start.shift_to(place))) { kept.push(place) }
  }

  kept
}

// `offset` is how far an object may be from a whole number of steps.
fn widest_spot(steps: Steps, offset: Size) -> Pitch? {
  Pitch.of(min(steps.narrowest() - 2 * offset, max_coordinate))
}

// Returns the places that are in a spot, or within the leeway of it. If there are several, they're
// one clump's. `phase` is how far the places on that part of the page are from the sample's own.
internal fn Lattice.places_in(self, area: Rectangle, phase: Shift) -> List<Point> {
  within = area.widened(@leeway)
  ways = @stride.around()
  var found = List<Point>()
  for start in @starts {
    near = @stride.round(start.shift_to(area.center()).minus(phase)).plus(phase)
    for way in ways {
      if start.shifted(near.plus(way)) is some(place) and within.has(place) { found.push(place) }
    }
  }

  found
}

// Returns the place that an object is on or beside, in step with the sample, if it's what belongs
// there.
internal fn Lattice.place_of(self, disc: Disc, sample: [Disc]) -> Point? {
  in_step = Shift { x: 0, y: 0 }
  place = try @places_in(Rectangle.around([disc.position]).widened(@catchment), in_step).first()
  alike = @sources(place, in_step, sample).filter(i => sample[i].kind == disc.kind)
  has_any_size = @radius_at(place, in_step, sample) is none
  if alike.any(i => has_any_size or sample[i].radius == disc.radius) { place } else { none }
}

// Returns the ways to lay the sample over a point that keep it in step.
internal fn Lattice.shifts_over(self, point: Point, phase: Shift) -> List<Shift> {
  Set.of(@places.map(place => @repeats.round(place.shift_to(point).minus(phase)).plus(phase)))
    .into_list()
}

// Where a place's object may be.
internal fn Lattice.ground_of(self, place: Point) -> Rectangle {
  Rectangle { low: place, high: place }.widened(@leeway)
}

// Returns the place, and then other points to try for its object, out as far as the leeway.
internal fn Lattice.nudges(self, place: Point) -> List<Point> {
  var points = Set.of([place])
  for distance in [@leeway / 8, @leeway / 4, @leeway / 2, @leeway] {
    for (x, y) in [(1, 0), (-1, 0), (0, 1), (0, -1), (1, 1), (1, -1), (-1, 1), (-1, -1)] {
      points.add(place.shifted(Shift { x, y }.times(distance)) else continue)
    }
  }

  points.into_list()
}

// Returns the sample objects that could go at a place, or none of them if it's meant to be blank
// or the sample has nothing that suits it.
internal fn Lattice.sources(self, place: Point, phase: Shift, sample: [Disc]) -> List<Size> {
  var in_order = @leading_to(place, phase, @repeats)

  // A triangle may show a repeat, and still not the whole of one.
  if in_order.is_empty() { in_order = @leading_to(place, phase, @stride) }
  radius = @radius_at(place, phase, sample) else return in_order
  of_radius(radius, in_order, sample)
}

// Returns the sample objects whose places are a whole number of these steps from a place.
fn Lattice.leading_to(self, place: Point, phase: Shift, steps: Steps) -> List<Size> {
  List<Size>
    .filled_by(@places.size, i => i)
    .filter(i => steps.lead_to(@places[i].shift_to(place).minus(phase)))
}
