// Grows a grid, a row or a lattice of clumps by its places. Lining the sample up with objects that
// are each a little off would add up their wobbles, and those would outweigh the few objects that
// show the order of kinds. And the best match among clumps may be one that's out of step, or that
// ends just short of the clump that belongs.
//
// A phase is how far the places on some part of the page are from the sample's own. Each new object
// passes its phase on, so that the lattice can't drift or lose its order.

part of growth

// Returns a plan to fill one of the spot's places, in the first phase that has one open.
fn Growth.plan_for_open_place(self, around: Surroundings, phases: [Shift]) -> Plan? {
  claim if result is some(plan) { plan.around.area == around.area }

  lattice = @pattern.lattice()
  for phase in phases {
    place = @open_place(around.area, phase) else continue
    return Plan {
      around: Surroundings { ..around, wanted: :one_in(lattice.ground_of(place)) },
      shifts: @shifts_onto(place, lattice.sources(place, phase, @pattern.discs)),
      phase,
      place,
    }
  }

  none
}

// There's no place to fill, so one good match will do as well as the best.
fn Growth.plan_between_places(
  self,
  take around: Surroundings,
  take shifts: List<Shift>,
  phase: Shift,
) -> Plan {
  between = Surroundings { ..around, wanted: :nothing }
  good = shifts.first_where(shift => @lay(between, shift).error() <= @page.request.max_error)
  Plan { around: between, shifts: if good is some(shift) { [shift] } else { shifts }, phase }
}

// Returns a place of the spot's that's in the region and lacks an object.
fn Growth.open_place(self, area: Rectangle, phase: Shift) -> Point? {
  lattice = @pattern.lattice()
  places = lattice.places_in(area, phase)
  region = @page.request.region
  for place in places {
    ground = lattice.ground_of(place)

    // Members of a clump may share a center.
    standing = @page.canvas.around(place, 2 * lattice.leeway + 1)
      .count(disc => @pattern.has_kind(disc.kind) and ground.has(disc.position))
    if standing >= places.count(other => other == place) { continue }

    // A hand-placed lattice's places are estimates, so one that's just outside may be meant as
    // inside.
    if region.has(place) or lattice.leeway > 0 and region.touches(ground) { return place }
  }

  none
}

// Returns the phases that a spot could carry on, nearest first, or none if it starts a new patch.
fn Growth.phases_near(self, around: Surroundings, shifts: [Shift]) -> List<Shift> {
  var anchors = around.discs
  if anchors.is_empty() {
    if @phase_beside(Spot.at(around.area.low, @pattern.pitch)) is some(phase) { return [phase] }
    if @bridges(around.area).is_empty() { return [] }
    anchors = @distant_guides(around.area)
  }

  known = anchors.first_items(anchor_count)
    .filter_map(disc => copy @phases.get(Spot.at(disc.position, @pattern.pitch)))
  if not known.is_empty() { return known }

  // Others that don't agree with the sample have no phase, so it's that of the best match with
  // them.
  [shifts.min_by(shift => @lay(around, shift).error()) else return []]
}

// A grid keeps in step through its own gaps, though beyond those beside a row, another may start.
// This looks two spots away, since the one between may still be waiting.
fn Growth.phase_beside(self, spot: Spot) -> Shift? {
  if @pattern.sort.step is not :rigid { return none }
  beside = spot.neighbors()
  for near in beside[..] + beside.flat_map(next => copy next.neighbors()[..]) {
    if @phases.get(near) is some(phase) and not @unreached.has(near) { return phase }
  }

  none
}

// Returns a way to bring each source to the place: as far off it as in the sample, or else nudged
// to where there's room. One with no room is left out unless they all are, since it could still
// make the best match.
fn Growth.shifts_onto(self, place: Point, sources: [Size]) -> List<Shift> {
  lattice = @pattern.lattice()
  shifts = sources.map(source => lattice.places[source].shift_to(place))
  request = @page.request
  may_nudge = request.margin is none or @pattern.sort.at_margin is :nudges
  nudges = if may_nudge { lattice.nudges(place) } else { [] }
  var roomy = @with_nudges(sources, shifts, nudges, disc => request.fits(disc))

  // If only the margin is in the way, these are left out, and so give an edge gap.
  if roomy.is_empty() and request.margin is not none {
    roomy = @with_nudges(sources, shifts, nudges, disc => request.region.has(disc.position))
  }

  if roomy.is_empty() { shifts } else { roomy }
}

// Keeps each source's shift if that brings it to where it fits and has room, or else finds a nudge
// that does.
fn Growth.with_nudges(
  self,
  sources: [Size],
  shifts: [Shift],
  nudges: [Point],
  fits: fn(Disc) -> Bool,
) -> List<Shift> {
  var roomy = List<Shift>()
  for i, source in sources {
    disc = @pattern.discs[source]
    if disc.position.shifted(shifts[i]) is some(usual) and @can_go(disc, usual, fits) {
      roomy.push(shifts[i])
    } else if nudges.first_where(nudged => @can_go(disc, nudged, fits)) is some(nudged) {
      roomy.push(disc.position.shift_to(nudged))
    }
  }

  roomy
}

fn Growth.can_go(self, disc: Disc, position: Point, fits: fn(Disc) -> Bool) -> Bool {
  moved = Disc { ..disc, position }
  fits(moved) and @page.has_room(moved)
}

// The first object of a new patch is taken to be on its place. So is one that was nudged in a row,
// which has nothing beside it to keep in step with, and so can stretch if its spacing needs that.
fn Growth.pass_on(edit self, plan: Plan, found: Match) {
  if @pattern.sort.method is :matching { return }
  lattice = @pattern.lattice()
  for image in found.images() + found.left_out {
    position = image.disc.position
    var passed = lattice.places[image.source].shift_to(position)
    if plan.phase is some(known) and plan.place is some(place) {
      is_stretched = @pattern.sort.step is :stretches and @stretches(image, known)
      passed = if is_stretched { known.plus(place.shift_to(position)) } else { known }
    }

    @phases[Spot.at(position, @pattern.pitch)] = passed
  }
}

// Whether an object was nudged, unless that was for the margin, which would bend a row along the
// edge.
fn Growth.stretches(self, image: Image, phase: Shift) -> Bool {
  steps = @pattern.lattice().steps
  original = @pattern.discs[image.source]
  moved = original.position.shift_to(image.disc.position).minus(phase)
  if steps.lead_to(moved) { return false }
  if @page.request.margin is none { return true }
  original.position.shifted(steps.round(moved).plus(phase)) is some(usual)
    and @page.request.fits(Disc { ..original, position: usual })
}

// An empty spot passes its phase on too, unless that would give it to one of the others.
fn Growth.pass_through(edit self, empty: Spot, plan: Plan) {
  if plan.around.discs.any(disc => plan.around.area.has(disc.position)) { return }
  if plan.phase is some(phase) { @phases[empty] = phase }
}
