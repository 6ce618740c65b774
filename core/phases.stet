// Keeps a lattice in step. A phase is how far the places on some part of the page are from the
// sample's own. Each visit passes its phase on, so that the lattice can't drift or lose its order.

part of growth

const sample_phase = Shift { x: 0, y: 0 }

// Returns the phases that are known before anything grows. `agreeing` has the others' own.
fn first_phases(pattern: Pattern, agreeing: Map<Disc, Shift>) -> Map<Spot, Shift> {
  known =
    pattern.discs.map(disc => (disc, sample_phase)) + agreeing.map((disc, phase) => (disc, phase))
  Map.of(known, ((disc, phase)) => (Spot.at(disc.position, pattern.pitch), phase))
}

// Records the phases that a visit has settled. Nothing else changes them. `found` is empty at a
// gap, and `has_filled_place` says whether a place got all that belongs there.
fn Growth.pass_on(edit self, spot: Spot, plan: Plan, found: Match, has_filled_place: Bool) {
  if @pattern.sort.method is :matching { return }
  for image in found.images() + found.left_out {
    @phases[Spot.at(image.disc.position, @pattern.pitch)] = @phase_of(image, plan)
  }

  // An empty spot passes its phase on too, unless that would give it to one of the others.
  if has_filled_place or plan.around.discs.any(disc => plan.around.area.has(disc.position)) {
    return
  }

  if plan.phase is some(phase) { @phases[spot] = phase }
}

// The first object of a new patch is taken to be on its place. So is one that was nudged in a row,
// which has nothing beside it to keep in step with, and so can stretch if its spacing needs that.
fn Growth.phase_of(self, image: Image, plan: Plan) -> Shift {
  position = image.disc.position
  if plan.phase is some(known) and plan.place is some(place) {
    is_stretched = @pattern.sort.hold is :stretches and @stretches(image, known)
    return if is_stretched { known.plus(place.shift_to(position)) } else { known }
  }

  @pattern.lattice().places[image.source].shift_to(position)
}

// Whether an object was nudged, unless that was for the margin, which would bend a row along the
// edge.
fn Growth.stretches(self, image: Image, phase: Shift) -> Bool {
  steps = @pattern.lattice().steps
  original = @pattern.discs[image.source]
  moved = original.position.shift_to(image.disc.position).minus(phase)
  if steps.lead_to(moved) { return false }
  if @page.request.margin is none { return true }
  original.position.shifted(steps.round(moved).plus(phase)) is some(usual)
    and @page.request.fits(Disc { ..original, position: usual })
}

// Returns the phases that a spot could carry on, nearest first, or none if it starts a new patch.
fn Growth.phases_near(self, around: Surroundings, shifts: [Shift]) -> List<Shift> {
  var anchors = around.discs
  if anchors.is_empty() {
    if @phase_beside(Spot.at(around.area.low, @pattern.pitch)) is some(phase) { return [phase] }
    if @bridges(around.area).is_empty() { return [] }
    anchors = @distant_guides(around.area)
  }

  known = anchors.first_items(anchor_count)
    .filter_map(disc => copy @phases.get(Spot.at(disc.position, @pattern.pitch)))
  if not known.is_empty() { return known }

  // Others that don't agree with the sample have no phase, so it's that of the best match with
  // them.
  [shifts.min_by(shift => @lay(around, shift).error()) else return []]
}

// A grid keeps in step through its own gaps, though beyond those beside a row, another may start.
// This looks two spots away, since the one between may still be waiting.
fn Growth.phase_beside(self, spot: Spot) -> Shift? {
  if @pattern.sort.hold is not :rigid { return none }
  beside = spot.neighbors()
  for near in beside[..] + beside.flat_map(next => copy next.neighbors()[..]) {
    if @phases.get(near) is some(phase) and not @unreached.has(near) { return phase }
  }

  none
}
