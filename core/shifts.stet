// Proposes the shifts to try at a spot. Each is a way to lay the sample over the page, so that it's
// lined up with what's near the spot, or with what's farther off, or starts a new patch.

part of growth

// How many of the objects nearest to a spot are lined up with the sample.
const anchor_count = 4

// The sample is lined up with what's near the spot, or else with what's farther off. If there's
// nothing at all, any of its objects may start a new patch in the spot.
fn Growth.shifts_to_try(self, around: Surroundings, edit rng: random.Rng) -> List<Shift> {
  area = around.area
  if not around.discs.is_empty() { return alignments(@pattern, area, around.discs) }

  // Nothing nearby says that the spot should be empty, so it gets an object if it can.
  bridges = @bridges(area)
  fruitful = bridges.filter(shift => @brings_object(around, shift))
  if not fruitful.is_empty() { return fruitful }
  if not bridges.is_empty() { return bridges }

  for radius in [@pattern.largest_radius(), @pattern.smallest_radius()] {
    fitting = @fitting_starts(around, radius, edit rng)
    if not fitting.is_empty() { return fitting }
  }

  // A start outside the region would be dropped, and the spot settled before there was a patch to
  // say what belongs in it. That does no harm in a spot that only grazes the region.
  start = @page.request.region.random_point(area, edit rng) else area.center()
  @pattern.discs.map(disc => disc.position.shift_to(start))
}

// Returns each way to lay the sample over the spot with one of its objects on one of the nearest of
// the same kind.
fn alignments(pattern: Pattern, area: Rectangle, nearest: [Disc]) -> List<Shift> {
  var shifts = Set<Shift>()
  for anchor in nearest.first_items(anchor_count) {
    for disc in pattern.discs {
      if disc.kind != anchor.kind { continue }
      shift = disc.position.shift_to(anchor.position)
      if pattern.outline.touches(area.shifted(shift.reversed()) else continue) { shifts.add(shift) }
    }
  }

  shifts.into_list()
}

// Returns the ways to lay the sample from a distant object to the spot. There's nothing to compare
// them by, so each has to show the whole spot.
fn Growth.bridges(self, area: Rectangle) -> List<Shift> {
  alignments(@pattern, area, @distant_guides(area))
    .filter(shift => unseen_share(@pattern, area, shift) == 0.0)
}

// With a margin, returns the ways to start a patch with something that fits. They're all at one
// random point where an object of this radius would.
fn Growth.fitting_starts(
  self,
  around: Surroundings,
  radius: Radius,
  edit rng: random.Rng,
) -> List<Shift> {
  margin = @page.request.margin else return []
  start = @page.request.region.random_point(around.area, edit rng, radius + margin) else return []
  @pattern.discs
    .map(disc => disc.position.shift_to(start))
    .filter(shift => @adds_what_is_due(@with_room(@lay(around, shift))))
}

// Whether a shift has an object for the spot, even one that the margin leaves out.
fn Growth.brings_object(self, around: Surroundings, shift: Shift) -> Bool {
  found = @with_room(@lay(around, shift))
  not (found.missing.is_empty() and found.left_out.is_empty())
}

fn Growth.surroundings(self, area: Rectangle) -> Surroundings {
  Surroundings { area, discs: @nearest(area.center(), @pattern.reach) }
}

// Returns the objects within reach that a match takes account of, nearest first.
fn Growth.nearest(self, center: Point, reach: Int) -> List<Disc> {
  var discs = @page.canvas.around(center, reach)
  discs.retain(disc => @heeds(disc))
  discs.sort_by(disc => disc.position.squared_distance(center))
  discs
}

// Returns what the sample can be lined up with, nearest first. That includes what was left out.
fn Growth.guides(self, nearest: [Disc], center: Point, reach: Int) -> List<Disc> {
  omitted = @omissions.around(center, reach)
  if omitted.is_empty() { return copy nearest }
  (nearest + omitted).sorted_by(disc => disc.position.squared_distance(center))
}

fn Growth.distant_guides(self, area: Rectangle) -> List<Disc> {
  @guides(@nearest(area.center(), @pattern.span), area.center(), @pattern.span)
}

// Returns the shifts that would match best if what was left out were there.
fn Growth.best_guided(self, guided: Surroundings, shifts: [Shift]) -> List<Shift> {
  ranked = shifts.map(shift => {
    error = @lay(guided, shift).error()
    refusal = if error <= @page.request.max_error { 0.0 } else { 1.0 }
    (shift, error + refusal + blindness * unseen_share(@pattern, guided.area, shift))
  })

  (_, best) = ranked.min_by(((_, rank)) => rank) else return []
  ranked.filter(((_, rank)) => rank <= best + variety / 2.0).map(((shift, _)) => shift)
}
