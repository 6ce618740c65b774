// Orders the visits to the region's spots.
//
// A spot with nothing nearby would start a patch that's out of step with the rest. So it waits for
// growth to reach it, as around a pond or over a path, and each pass asks less of a waiting spot
// than the one before.

part of growth

// What a waiting spot has to go on. It can carry on from something on the page, or it's too remote
// to be lined up with anything, or it can be lined up but would stay bare.
type Footing = in_step | remote | bare

// Which waiting spots a sweep visits: those that are in step, or remote ones as well.
type Sweep = in_step | new_patches

fn Growth.visit_all(edit self, edit rng: random.Rng) {
  claim @page.follows(old @page)
  claim every point: Point {
    if @page.request.region.contains(point) { @page.accounts_for(point) }
  }

  starts = @page.request.existing.filter(disc => @heeds(disc)).map(disc => disc.position)
  order = growth_order(@page.request.region, @pattern.pitch, starts)
  var waiting = @grow_outward(order, edit rng)

  // Others that agree with the sample mustn't change what grows from it. Without them it would have
  // the two sweeps below, and the second can reach spots that the first had to pass over. So it has
  // two before those others are heeded, but starts no patch, since they could keep that in step.
  if not @unreached.is_empty() {
    @sweep(:in_step, order, edit waiting, edit rng)
    @sweep(:in_step, order, edit waiting, edit rng)
    @unreached = Set()
  }

  @sweep(:in_step, order, edit waiting, edit rng)
  @sweep(:new_patches, order, edit waiting, edit rng)

  // A bare spot comes last, since a new patch might have had an object for it.
  @visit_the_rest(order, edit waiting, edit rng)
}

// Visits each spot that has something nearby by its turn, and returns those that are left waiting.
fn Growth.grow_outward(edit self, order: [Spot], edit rng: random.Rng) -> Set<Spot> {
  claim @page.follows(old @page)
  claim every spot in order { result.has(spot) or @page.is_done(spot) }

  var waiting = Set<Spot>()
  for i, spot in order {
    invariant every seen in order[..i] { waiting.has(seen) or @page.is_done(seen) }

    if @page.has_run_out or @has_anchor(spot) {
      @spread(spot, edit waiting, edit rng)
    } else {
      waiting.add(spot)
    }
  }

  waiting
}

fn Growth.sweep(
  edit self,
  sweep: Sweep,
  order: [Spot],
  edit waiting: Set<Spot>,
  edit rng: random.Rng,
) {
  proved require every spot in order { waiting.has(spot) or @page.is_done(spot) }

  claim @page.follows(old @page)
  claim every spot in order { waiting.has(spot) or @page.is_done(spot) }

  for spot in order {
    invariant every seen in order { waiting.has(seen) or @page.is_done(seen) }

    if @page.has_run_out or not waiting.has(spot) { continue }
    is_ready = match @footing(spot) {
      :in_step => true
      :remote => sweep is :new_patches and @can_start(spot, edit rng)
      :bare => false
    }

    if is_ready {
      waiting.swap_remove(spot)
      @spread(spot, edit waiting, edit rng)
    }
  }
}

fn Growth.visit_the_rest(edit self, order: [Spot], edit waiting: Set<Spot>, edit rng: random.Rng) {
  proved require every spot in order { waiting.has(spot) or @page.is_done(spot) }

  claim @page.follows(old @page)
  claim every spot in order { @page.is_done(spot) }

  for i, spot in order {
    invariant every seen in order { waiting.has(seen) or @page.is_done(seen) }
    invariant every seen in order[..i] { @page.is_done(seen) }

    if waiting.swap_remove(spot) { @spread(spot, edit waiting, edit rng) }
  }
}

// Visits a spot, and then the waiting spots that growth can reach from there.
fn Growth.spread(edit self, first: Spot, edit waiting: Set<Spot>, edit rng: random.Rng) {
  claim @page.follows(old @page) and @page.is_done(first)
  claim every spot in old waiting { waiting.has(spot) or @page.is_done(spot) }

  var queue: List<Spot> = [first], done = 0
  while done < queue.size {
    invariant every i in 0..done { @page.is_done(queue[i]) }
    invariant every spot in old waiting { waiting.has(spot) or queue.has(spot) }

    @visit(queue[done], edit rng)
    for spot in queue[done].neighbors() {
      if waiting.has(spot) and @has_anchor(spot) {
        waiting.swap_remove(spot)
        queue.push(spot)
      }
    }

    done += 1
  }
}

// Whether there's an object near the spot that the sample could be lined up with.
fn Growth.has_anchor(self, spot: Spot) -> Bool {
  center = @area_of(spot).center()
  @page.canvas.around(center, @pattern.reach).any(disc => @heeds(disc))
    or not @omissions.around(center, @pattern.reach).is_empty()
}

fn Growth.footing(self, spot: Spot) -> Footing {
  if @has_anchor(spot) or @phase_beside(spot) is not none { return :in_step }
  around = Surroundings { area: @area_of(spot), discs: [] }
  shifts = @bridges(around.area)
  if shifts.is_empty() { return :remote }
  if shifts.any(shift => @brings_object(around, shift)) { :in_step } else { :bare }
}

// A regular pattern that started in the margin could miss a narrow region altogether. So it waits
// for a spot where it fits, if there is one.
fn Growth.can_start(self, spot: Spot, edit rng: random.Rng) -> Bool {
  if @page.request.margin is none or @pattern.sort.at_margin is :stands_in { return true }
  around = Surroundings { area: @area_of(spot), discs: [] }

  // If this finds a start, the visit has to draw the same numbers to find it again.
  var trial = copy rng
  if not @fitting_starts(around, @pattern.largest_radius(), edit trial).is_empty() { return true }
  rng = trial
  false
}
