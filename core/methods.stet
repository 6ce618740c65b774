// The three methods of growth that sorts.stet names. Each has its own way to plan what to try at a
// spot, and to lay the sample over it.

part of growth

// What to try at a spot, and the phase that it's in and the place to fill if those are known.
data Plan { around: Surroundings, shifts: List<Shift>, phase: Shift? = none, place: Point? = none }

fn Growth.plan(self, area: Rectangle, edit rng: random.Rng) -> Plan {
  claim result.around.area == area

  around = @surroundings(area)
  if @is_shut_out(area) { return Plan { around, shifts: [] } }
  guided = Surroundings { area, discs: @guides(around.discs, area.center(), @pattern.reach) }
  shifts = @shifts_to_try(guided, edit rng)
  match @pattern.sort.method {
    :matching => @plan_by_matching(around, guided, shifts)
    :object_places => @plan_for_object(around, guided, shifts)
    :clump_places => @plan_for_clump(around, guided, shifts)
  }
}

// Lays the sample over a spot, and finds what it has in the region that the page lacks.
fn Growth.lay(self, around: Surroundings, shift: Shift) -> Match {
  match @pattern.sort.method {
    :matching => @lay_by_matching(around, shift)
    :object_places => @lay_for_object(around, shift)
    :clump_places => @lay_for_clump(around, shift)
  }
}

// A match may find part of a spot empty just because the sample ends there. That's no matter in a
// lattice of clumps, where a spot has nothing but its one clump.
fn Growth.cost_of_blindness(self, area: Rectangle, shift: Shift) -> F64 {
  match @pattern.sort.method {
    :matching | :object_places => blindness * unseen_share(@pattern, area, shift)
    :clump_places => 0.0
  }
}

// By matching

// `guided` is the surroundings together with what the margin left out of them.
fn Growth.plan_by_matching(
  self,
  take around: Surroundings,
  guided: Surroundings,
  take shifts: List<Shift>,
) -> Plan {
  if guided.discs.size == around.discs.size { return Plan { around, shifts } }
  Plan { around, shifts: @best_guided(guided, shifts) }
}

fn Growth.lay_by_matching(self, around: Surroundings, shift: Shift) -> Match {
  request = @page.request
  var found = @compared(around, shift, may_be_cut: disc => @others.has(disc))
  if request.margin is none {
    found.crop(disc => request.fits(disc))
  } else {
    @drop_standing(edit found)
    found.leave_out(disc => request.fits(disc), belongs: point => request.region.has(point))
  }

  found
}

// By the places of single objects

fn Growth.plan_for_object(
  self,
  take around: Surroundings,
  guided: Surroundings,
  take shifts: List<Shift>,
) -> Plan {
  // A new patch has no places until its first object is down.
  phases = @phases_near(guided, shifts)
  if phases.is_empty() { return Plan { around, shifts } }
  @plan_for_open_place(around, phases) else @plan_between_places(around, shifts, phases[0])
}

// A place that the region wants can't lose its object in silence by being a little outside. So that
// counts as lack of room, or with a margin as being left out.
fn Growth.lay_for_object(self, around: Surroundings, shift: Shift) -> Match {
  if around.wanted is not :one_in(_) { return @lay_by_matching(around, shift) }
  request = @page.request
  var found = @compared(around, shift, may_be_cut: disc => @others.has(disc))
  if request.margin is none {
    found.drop_crowded(disc => request.fits(disc))
  } else {
    @drop_standing(edit found)
    found.leave_out(disc => request.fits(disc), belongs: _ => true)
  }

  found
}

// By the places of clumps

fn Growth.plan_for_clump(
  self,
  take around: Surroundings,
  guided: Surroundings,
  shifts: [Shift],
) -> Plan {
  // Clumps never start a patch at random, since a boulder or a pond may be all that's between.
  var phases = @phases_near(guided, shifts)
  if phases.is_empty() { phases.push(sample_phase) }
  if @plan_for_open_place(around, phases) is some(plan) { return plan }
  in_step = @pattern.lattice().shifts_over(around.area.center(), phases[0])
  @plan_between_places(around, in_step, phases[0])
}

fn Growth.lay_for_clump(self, around: Surroundings, shift: Shift) -> Match {
  request = @page.request

  // A clump that stands on its place lacks only what the region's edge cut off.
  var found = @compared(around, shift, may_be_cut: _ => true)

  // A place can't lose its clump in silence because something nearby was taken for a member.
  has_open_place = around.wanted is :one_in(_)
  found.is_place_taken = has_open_place and found.missing.is_empty()
  @drop_standing(edit found)
  if request.margin is none {
    found.crop(disc => request.fits(disc))
  } else {
    found.leave_out(
      disc => request.fits(disc),
      belongs: point => has_open_place or request.region.has(point),
    )
  }

  found
}

// What they share

fn Growth.compared(
  self,
  around: Surroundings,
  shift: Shift,
  may_be_cut: fn(Disc) -> Bool,
) -> Match {
  compare(@pattern, around, shift, point => @is_settled(point), may_be_cut)
}

// A member that's out of the spot's sight may be among the others already, and needn't fit.
fn Growth.drop_standing(self, edit found: Match) { found.crop(disc => not @others.has(disc)) }
