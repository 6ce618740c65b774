// Finds and follows the order of a lattice's radii. It's kept apart from the order of kinds, since
// a sample may show each of them and not where they both repeat.

part of lattice

// Returns the steps by which each object's radius repeats, if it does. Either all the radii repeat
// together, or those of some kinds do. `kinds_repeat` says whether the kinds have an order.
fn find_size_repeats(discs: [Disc], fit: Fit, kinds_repeat: Bool) -> Map<Size, Steps> {
  all = List<Size>.filled_by(discs.size, i => i)
  varied = all
    .group_by(i => discs[i].kind)
    .values()
    .filter(alike => alike.any(i => discs[i].radius != discs[alike[0]].radius))

  // Then the kinds say all that there is to say.
  if varied.is_empty() and kinds_repeat { return Map() }
  radii = marks_of(fit.places, i => discs[i].radius)
  if confirmed_repeat(radii, fit.blanks, fit.outline) is some(steps) {
    return Map.of(all, i => (i, steps))
  }

  var found = Map<Size, Steps>()
  if not kinds_repeat { return found }
  for alike in varied {
    // The objects of other kinds all have the label none, whatever their radii.
    kind = discs[alike[0]].kind
    own = marks_of(fit.places, i => if discs[i].kind == kind {
      some(discs[i].radius)
    } else {
      none
    })

    steps = confirmed_repeat(own, fit.blanks, fit.outline) else continue
    for i in alike { found[i] = steps }
  }

  found
}

// Marks each object where it lies, by its kind, and by its radius too if that has an order.
fn kinds_and_sizes(discs: [Disc], size_repeats: Map<Size, Steps>) -> List<Mark> {
  marks_of(
    discs.map(disc => disc.position),
    i => (discs[i].kind, if size_repeats.has(i) { some(discs[i].radius) } else { none }),
  )
}

// Returns the radius that belongs at a place, or none if any may go there.
fn Lattice.radius_at(self, place: Point, phase: Shift, sample: [Disc]) -> Radius? {
  for i, steps in @size_repeats {
    if steps.lead_to(@places[i].shift_to(place).minus(phase)) { return sample[i].radius }
  }

  none
}

// Keeps the sources that have a radius, or else finds others of their kinds that do. If the sample
// has none, the place is left as a gap, since anything else would break one of the orders.
fn of_radius(radius: Radius, sources: [Size], sample: [Disc]) -> List<Size> {
  sized = sources.filter(i => sample[i].radius == radius)
  if not sized.is_empty() { return sized }
  List<Size>
    .filled_by(sample.size, i => i)
    .filter(i => sample[i].radius == radius and sources.any(j => sample[j].kind == sample[i].kind))
}
