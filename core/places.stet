// Grows a grid, a row or a lattice of clumps by its places. Lining the sample up with objects that
// are each a little off would add up their wobbles, and those would outweigh the few objects that
// show the order of kinds. And the best match among clumps may be one that's out of step, or that
// ends just short of the clump that belongs.

part of growth

// Returns a plan to fill one of the spot's places, in the first phase that has one open.
fn Growth.plan_for_open_place(self, around: Surroundings, phases: [Shift]) -> Plan? {
  claim if result is some(plan) { plan.around.area == around.area }

  lattice = @pattern.lattice()
  for phase in phases {
    place = @open_place(around.area, phase) else continue
    return Plan {
      around: Surroundings { ..around, wanted: :one_in(lattice.ground_of(place)) },
      shifts: @shifts_onto(place, lattice.sources(place, phase, @pattern.discs)),
      phase,
      place,
    }
  }

  none
}

// There's no place to fill, so one good match will do as well as the best.
fn Growth.plan_between_places(
  self,
  take around: Surroundings,
  take shifts: List<Shift>,
  phase: Shift,
) -> Plan {
  between = Surroundings { ..around, wanted: :nothing }
  good = shifts.first_where(shift => @lay(between, shift).error() <= @page.request.max_error)
  Plan { around: between, shifts: if good is some(shift) { [shift] } else { shifts }, phase }
}

// Returns a place of the spot's that's in the region and lacks an object.
fn Growth.open_place(self, area: Rectangle, phase: Shift) -> Point? {
  lattice = @pattern.lattice()
  places = lattice.places_in(area, phase)
  region = @page.request.region
  for place in places {
    ground = lattice.ground_of(place)

    // Members of a clump may share a center.
    standing = @page.canvas.around(place, 2 * lattice.leeway + 1)
      .count(disc => @pattern.has_kind(disc.kind) and ground.has(disc.position))
    if standing >= places.count(other => other == place) { continue }

    // A hand-placed lattice's places are estimates, so one that's just outside may be meant as
    // inside.
    if region.has(place) or lattice.leeway > 0 and region.touches(ground) { return place }
  }

  none
}

// Returns a way to bring each source to the place: as far off it as in the sample, or else nudged
// to where there's room. One with no room is left out unless they all are, since it could still
// make the best match.
fn Growth.shifts_onto(self, place: Point, sources: [Size]) -> List<Shift> {
  lattice = @pattern.lattice()
  shifts = sources.map(source => lattice.places[source].shift_to(place))
  request = @page.request
  may_nudge = request.margin is none or @pattern.sort.at_margin is :nudges
  nudges = if may_nudge { lattice.nudges(place) } else { [] }
  var roomy = @with_nudges(sources, shifts, nudges, disc => request.fits(disc))

  // If only the margin is in the way, these are left out, and so give an edge gap.
  if roomy.is_empty() and request.margin is not none {
    roomy = @with_nudges(sources, shifts, nudges, disc => request.region.has(disc.position))
  }

  if roomy.is_empty() { shifts } else { roomy }
}

// Keeps each source's shift if that brings it to where it fits and has room, or else finds a nudge
// that does.
fn Growth.with_nudges(
  self,
  sources: [Size],
  shifts: [Shift],
  nudges: [Point],
  fits: fn(Disc) -> Bool,
) -> List<Shift> {
  var roomy = List<Shift>()
  for i, source in sources {
    disc = @pattern.discs[source]
    if disc.position.shifted(shifts[i]) is some(usual) and @can_go(disc, usual, fits) {
      roomy.push(shifts[i])
    } else if nudges.first_where(nudged => @can_go(disc, nudged, fits)) is some(nudged) {
      roomy.push(disc.position.shift_to(nudged))
    }
  }

  roomy
}

fn Growth.can_go(self, disc: Disc, position: Point, fits: fn(Disc) -> Bool) -> Bool {
  moved = Disc { ..disc, position }
  fits(moved) and @page.has_room(moved)
}
