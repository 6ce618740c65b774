// Finds and follows the order of a lattice's radii. It's kept apart from the order of kinds, since
// a sample may show each of them and not where they both repeat.

part of lattice

// Returns the steps by which each object's radius repeats, if it does. Either all the radii repeat
// together, or those of some kinds do. `kinds_repeat` says whether the kinds have an order.
fn find_size_repeats(
  discs: [Disc],
  blanks: [Point],
  outline: Polygon,
  kinds_repeat: Bool,
) -> Map<Size, Steps> {
  all = List<Size>.filled_by(discs.size, i => i)
  varied = all
    .group_by(i => discs[i].kind)
    .values()
    .filter(alike => alike.any(i => discs[i].radius != discs[alike[0]].radius))

  // Then the kinds say all that there is to say.
  if varied.is_empty() and kinds_repeat { return Map() }
  by_size = discs.map(disc => Disc { ..disc, kind: disc.radius })
  if repeating_steps(by_size, blanks, outline) is some(steps) {
    return Map.of(all, i => (i, steps))
  }

  var found = Map<Size, Steps>()
  if not kinds_repeat { return found }
  for alike in varied {
    var marked = discs.map(disc => Disc { ..disc, kind: 0 })
    for i in alike { marked[i].kind = discs[i].radius + 1 }
    steps = repeating_steps(marked, blanks, outline) else continue
    for i in alike { found[i] = steps }
  }

  found
}

// Makes a kind of each size whose order has to be kept.
fn with_sizes_as_kinds(discs: [Disc], size_repeats: Map<Size, Steps>) -> List<Disc> {
  var kinds = Map<(Size, Radius), Size>(), marked = copy discs
  for i, edit disc in marked {
    disc.kind =
      kinds.get_or_insert((disc.kind, if size_repeats.has(i) { disc.radius } else { 0 }), i)
  }

  marked
}

// Returns the radius that belongs at a place, or none if any may go there.
fn Lattice.radius_at(self, place: Point, phase: Shift, sample: [Disc]) -> Radius? {
  for i, steps in @size_repeats {
    if steps.lead_to(@places[i].shift_to(place).minus(phase)) { return sample[i].radius }
  }

  none
}

// Keeps the sources that have a radius, or else finds others of their kinds that do. If the sample
// has none, the place is left as a gap, since anything else would break one of the orders.
fn of_radius(radius: Radius, sources: [Size], sample: [Disc]) -> List<Size> {
  sized = sources.filter(i => sample[i].radius == radius)
  if not sized.is_empty() { return sized }
  List<Size>
    .filled_by(sample.size, i => i)
    .filter(i => sample[i].radius == radius and sources.any(j => sample[j].kind == sample[i].kind))
}
