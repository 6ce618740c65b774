// Grows a grid, a row or a lattice of clumps by its places. Lining the sample up with objects that
// are each a little off would add up their wobbles, and those would outweigh the few objects that
// show the order of kinds. And the best match among clumps may be one that's out of step, or that
// ends just short of the clump that belongs.
//
// A phase is how far the places on some part of the page are from the sample's own. Each new object
// passes its phase on, so that the lattice can't drift or lose its order.

part of growth

// What to try at a spot, and the phase that it's in and the place to fill if those are known.
data Plan { around: Surroundings, shifts: List<Shift>, phase: Shift? = none, place: Point? = none }

fn Growth.plan(self, area: Rectangle, edit rng: random.Rng) -> Plan {
  claim result.around.area == area

  around = @surroundings(area)
  if @is_shut_out(area) { return Plan { around, shifts: [] } }
  guided = Surroundings { area, discs: @guides(around.discs, area.center(), @pattern.reach) }
  shifts = @shifts_to_try(guided, edit rng)
  lattice = @pattern.lattice else {
    if guided.discs.size == around.discs.size { return Plan { around, shifts } }
    return Plan { around, shifts: @best_guided(guided, shifts) }
  }

  var phases = @phases_near(guided, shifts)
  if phases.is_empty() {
    if not lattice.is_of_clumps { return Plan { around, shifts } }

    // Clumps never start a patch at random, since a boulder or a pond may be all that's between.
    phases.push(Shift { x: 0, y: 0 })
  }

  for phase in phases {
    place = @open_place(area, phase, lattice) else continue
    return Plan {
      around: Surroundings { ..around, wanted: :one_in(lattice.ground_of(place)) },
      shifts: @shifts_onto(place, lattice.sources(place, phase, @pattern.discs), lattice),
      phase,
      place,
    }
  }

  // There's no place to fill, so one good match will do as well as the best.
  between = Surroundings { ..around, wanted: :nothing }
  tries = if lattice.is_of_clumps { lattice.shifts_over(area.center(), phases[0]) } else { shifts }
  good = tries.first_where(shift => @lay(between, shift).error() <= @page.request.max_error)
  Plan {
    around: between,
    shifts: if good is some(shift) { [shift] } else { tries },
    phase: phases[0],
  }
}

// Returns a place of the spot's that's in the region and lacks an object.
fn Growth.open_place(self, area: Rectangle, phase: Shift, lattice: Lattice) -> Point? {
  places = lattice.places_in(area, phase)
  region = @page.request.region
  for place in places {
    ground = lattice.ground_of(place)

    // Members of a clump may share a center.
    standing = @page.canvas.around(place, 2 * lattice.leeway + 1)
      .count(disc => @pattern.has_kind(disc.kind) and ground.has(disc.position))
    if standing >= places.count(other => other == place) { continue }

    // A hand-placed lattice's places are estimates, so one that's just outside may be meant as
    // inside.
    if region.has(place) or lattice.leeway > 0 and region.touches(ground) { return place }
  }

  none
}

// Returns the phases that a spot could carry on, nearest first, or none if it starts a new patch.
fn Growth.phases_near(self, around: Surroundings, shifts: [Shift]) -> List<Shift> {
  var anchors = around.discs
  if anchors.is_empty() {
    if @phase_beside(Spot.at(around.area.low, @pattern.pitch)) is some(phase) { return [phase] }
    if @bridges(around.area).is_empty() { return [] }
    anchors = @distant_guides(around.area)
  }

  known = anchors.first_items(anchor_count)
    .filter_map(disc => copy @phases.get(Spot.at(disc.position, @pattern.pitch)))
  if not known.is_empty() { return known }

  // Others that don't agree with the sample have no phase, so it's that of the best match with
  // them.
  [shifts.min_by(shift => @lay(around, shift).error()) else return []]
}

// A grid keeps in step through its own gaps, though beyond those beside a row, another may start.
// This looks two spots away, since the one between may still be waiting.
fn Growth.phase_beside(self, spot: Spot) -> Shift? {
  if @pattern.lattice is not some(lattice) or lattice.is_row() { return none }
  beside = spot.neighbors()
  for near in beside[..] + beside.flat_map(next => copy next.neighbors()[..]) {
    if @phases.get(near) is some(phase) and not @unreached.has(near) { return phase }
  }

  none
}

// Returns a way to bring each source to the place: as far off it as in the sample, or else nudged
// to where there's room. One with no room is left out unless they all are, since it could still
// make the best match.
fn Growth.shifts_onto(self, place: Point, sources: [Size], lattice: Lattice) -> List<Shift> {
  shifts = sources.map(source => lattice.places[source].shift_to(place))
  request = @page.request
  nudges = if request.margin is not none and lattice.is_exact { [] } else { lattice.nudges(place) }
  var roomy = @with_nudges(sources, shifts, nudges, disc => request.fits(disc))

  // If only the margin is in the way, these are left out, and so give an edge gap.
  if roomy.is_empty() and request.margin is not none {
    roomy = @with_nudges(sources, shifts, nudges, disc => request.region.has(disc.position))
  }

  if roomy.is_empty() { shifts } else { roomy }
}

// Keeps each source's shift if that brings it to where it fits and has room, or else finds a nudge
// that does.
fn Growth.with_nudges(
  self,
  sources: [Size],
  shifts: [Shift],
  nudges: [Point],
  fits: fn(Disc) -> Bool,
) -> List<Shift> {
  var roomy = List<Shift>()
  for i, source in sources {
    disc = @pattern.discs[source]
    if disc.position.shifted(shifts[i]) is some(usual) and @can_go(disc, usual, fits) {
      roomy.push(shifts[i])
    } else if nudges.first_where(nudged => @can_go(disc, nudged, fits)) is some(nudged) {
      roomy.push(disc.position.shift_to(nudged))
    }
  }

  roomy
}

fn Growth.can_go(self, disc: Disc, position: Point, fits: fn(Disc) -> Bool) -> Bool {
  moved = Disc { ..disc, position }
  fits(moved) and @page.has_room(moved)
}

// The first object of a new patch is taken to be on its place. So is one that was nudged in a row,
// which has nothing beside it to keep in step with, and so can stretch if its spacing needs that.
fn Growth.pass_on(edit self, plan: Plan, found: Match) {
  lattice = @pattern.lattice else return
  for image in found.images() + found.left_out {
    position = image.disc.position
    var passed = lattice.places[image.source].shift_to(position)
    if plan.phase is some(known) and plan.place is some(place) {
      is_stretched = lattice.is_row() and @stretches(image, known, lattice)
      passed = if is_stretched { known.plus(place.shift_to(position)) } else { known }
    }

    @phases[Spot.at(position, @pattern.pitch)] = passed
  }
}

// Whether an object was nudged, unless that was for the margin, which would bend a row along the
// edge.
fn Growth.stretches(self, image: Image, phase: Shift, lattice: Lattice) -> Bool {
  original = @pattern.discs[image.source]
  moved = original.position.shift_to(image.disc.position).minus(phase)
  if lattice.steps.lead_to(moved) { return false }
  if @page.request.margin is none { return true }
  original.position.shifted(lattice.steps.round(moved).plus(phase)) is some(usual)
    and @page.request.fits(Disc { ..original, position: usual })
}

// An empty spot passes its phase on too, unless that would give it to one of the others.
fn Growth.pass_through(edit self, empty: Spot, plan: Plan) {
  if plan.around.discs.any(disc => plan.around.area.has(disc.position)) { return }
  if plan.phase is some(phase) { @phases[empty] = phase }
}
