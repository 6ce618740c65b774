// Grows the arrangement one spot at a time.

part others, places

import random
import ./balance { Balance }
import ./geometry { Point, Rectangle, Shift }
import ./lattice { Lattice }
import ./matching { Image, Match, Surroundings, compare, unseen_share }
import ./object { Disc, Radius }
import ./omissions { Omissions }
import ./page { Gap, GapReason, Page, Request, are_copies, are_first_copies }
import ./pattern { Pattern }
import ./spots { Spot, growth_order }

// How many of the objects nearest to a spot are lined up with the sample.
const anchor_count = 4

// Matches whose errors are about this close are chosen between by need and by luck.
const variety = 0.05

// A match may find part of a spot empty just because the sample ends there. This much counts
// against it if that's the whole spot. A quarter of it has to outweigh `variety`.
const blindness = 0.25

// How much of its error is forgiven a match that copies the most needed clumps.
const steering = 0.5

// A match comes with why the spot won't get all that belongs there, if it won't. Either that didn't
// fit, or there was no room for what that match had to add or for what a clearly better one did.
type Choice = matched(Match, GapReason?) | unmatched(F64?)

// How much of a spot is in the region.
type Coverage = whole | partial

// What a waiting spot has to go on. It can carry on from something on the page, or it's too remote
// to be lined up with anything, or it can be lined up but would stay bare.
type Footing = in_step | remote | bare

// What a pass over the waiting spots may carry on from. Only the last may start a new patch.
type Sweep = from_sample | in_step | anywhere

type Growth {
  pattern: Pattern,
  page: Page,
  balance: Balance,
  settled: Map<Spot, Coverage>,
  // What was on the page to begin with, apart from the sample.
  others: Set<Disc>,
  // The unvisited spots of those that are just what the sample would add.
  unreached: Set<Spot> = Set(),
  omissions: Omissions,
  // In a lattice, the phase of each spot that has an object, is a gap or is between places.
  phases: Map<Spot, Shift> = Map(),
}
  claim @page.side == @pattern.pitch and @page.outline == @pattern.outline

// `pattern` is that of the request's sample.
pub fn grow(request: Request, pattern: Pattern, edit rng: random.Rng) -> Page {
  proved require pattern.is_outlined_by(request.sample)

  claim identical(result.request, request) and result.pending_gaps.is_empty()
  claim every point: Point {
    if request.region.contains(point) { result.accounts_for(point) }
  }

  // Nothing is recorded but what was just chosen.
  claim before Page.fill(_, _, found, shortfall) {
    last Growth.choose returned :matched(chosen, chosen_shortfall)
      and identical(found, chosen)
      and shortfall == chosen_shortfall
  }

  claim before Page.run_out(_, _, found) {
    last Growth.choose returned :matched(chosen, _) and identical(found, chosen)
  }

  claim before Page.leave_empty(_, _, best_error, reason) {
    last Growth.choose returned :unmatched(lowest)
      and (reason is :edge or identical(best_error, lowest))
  }

  page = Page(request, pattern)
  others = Set.of(request.existing).difference(Set.of(request.sample))
  var growth = Growth {
    pattern,
    page,
    balance: Balance(pattern.clumps.size),
    settled: Map(),
    others,
    omissions: Omissions(pattern.reach),
    phases: Map.of(
      request.sample,
      disc => (Spot.at(disc.position, pattern.pitch), Shift { x: 0, y: 0 }),
    ),
  }

  growth.take_in_others()
  starts = request.existing.filter(disc => growth.heeds(disc)).map(disc => disc.position)
  order = growth_order(request.region, pattern.pitch, starts)

  // A spot with nothing nearby would start a patch that's out of step with the rest. So it waits
  // for growth to reach it, as around a pond or over a path, and only starts one when nothing else
  // is left.
  var waiting = Set<Spot>()
  for i, spot in order {
    invariant identical(growth.page.request, request) and growth.page.side == pattern.pitch
    invariant every seen in order[..i] { waiting.has(seen) or growth.page.is_done(seen) }

    if growth.page.has_run_out or growth.has_anchor(spot) {
      growth.spread(spot, edit waiting, edit rng)
    } else {
      waiting.add(spot)
    }
  }

  // A bare spot comes last, since a new patch may yet have an object for it. The sample first gets
  // both sweeps that it would without the unreached others, but they come before any new patch.
  var sweeps: List<Sweep> = [:in_step, :anywhere]
  if not growth.unreached.is_empty() { sweeps = [:from_sample, :from_sample] + sweeps }
  for sweep in sweeps {
    invariant identical(growth.page.request, request) and growth.page.side == pattern.pitch
    invariant every seen in order { waiting.has(seen) or growth.page.is_done(seen) }

    if sweep is not :from_sample { growth.unreached = Set() }
    for spot in order {
      invariant identical(growth.page.request, request) and growth.page.side == pattern.pitch
      invariant every seen in order { waiting.has(seen) or growth.page.is_done(seen) }

      if growth.page.has_run_out or not waiting.has(spot) { continue }
      footing = growth.footing(spot)
      if footing is :in_step
          or footing is :remote and sweep is :anywhere and growth.can_start(spot, edit rng) {
        waiting.swap_remove(spot)
        growth.spread(spot, edit waiting, edit rng)
      }
    }
  }

  for i, spot in order {
    invariant identical(growth.page.request, request) and growth.page.side == pattern.pitch
    invariant every seen in order { waiting.has(seen) or growth.page.is_done(seen) }
    invariant every seen in order[..i] { growth.page.is_done(seen) }

    if waiting.swap_remove(spot) { growth.spread(spot, edit waiting, edit rng) }
  }

  growth.page.report_pending()

  // A lattice's spots have a share in one clump at most.
  if pattern.lattice is none { growth.page.report_omitted(growth.omissions.positions()) }
  growth.page
}

// Visits a spot, and then the waiting spots that growth can reach from there.
fn Growth.spread(edit self, first: Spot, edit waiting: Set<Spot>, edit rng: random.Rng) {
  claim @page.follows(old @page) and @page.is_done(first)
  claim every spot in old waiting { waiting.has(spot) or @page.is_done(spot) }

  var queue: List<Spot> = [first], done = 0
  while done < queue.size {
    invariant every i in 0..done { @page.is_done(queue[i]) }
    invariant every spot in old waiting { waiting.has(spot) or queue.has(spot) }

    @visit(queue[done], edit rng)
    for spot in queue[done].neighbors() {
      if waiting.has(spot) and @has_anchor(spot) {
        waiting.swap_remove(spot)
        queue.push(spot)
      }
    }

    done += 1
  }
}

// Whether there's an object near the spot that the sample could be lined up with.
fn Growth.has_anchor(self, spot: Spot) -> Bool {
  center = @area_of(spot).center()
  @page.canvas.around(center, @pattern.reach).any(disc => @heeds(disc))
    or not @omissions.around(center, @pattern.reach).is_empty()
}

fn Growth.footing(self, spot: Spot) -> Footing {
  if @has_anchor(spot) or @phase_beside(spot) is not none { return :in_step }
  around = Surroundings { area: @area_of(spot), discs: [] }
  shifts = @bridges(around.area)
  if shifts.is_empty() { return :remote }
  if shifts.any(shift => @brings_object(around, shift)) { :in_step } else { :bare }
}

// A regular pattern that started in the margin could miss a narrow region altogether. So it waits
// for a spot where it fits, if there is one.
fn Growth.can_start(self, spot: Spot, edit rng: random.Rng) -> Bool {
  if @page.request.margin is none or not @pattern.is_regular { return true }
  around = Surroundings { area: @area_of(spot), discs: [] }

  // If this finds a start, the visit has to draw the same numbers to find it again.
  var trial = copy rng
  if not @fitting_starts(around, @pattern.largest_radius(), edit trial).is_empty() { return true }
  rng = trial
  false
}

// Whether a shift has an object for the spot, even one that the margin leaves out.
fn Growth.brings_object(self, around: Surroundings, shift: Shift) -> Bool {
  found = @with_room(@lay(around, shift))
  not (found.missing.is_empty() and found.left_out.is_empty())
}

fn Growth.area_of(self, spot: Spot) -> Rectangle {
  spot.area(@pattern.pitch) else panic("a region's spots are in range")
}

// Settles a spot or makes it a gap, unless it's all the sample's own ground.
fn Growth.visit(edit self, spot: Spot, edit rng: random.Rng) {
  claim @page.follows(old @page) and @page.is_done(spot)

  claim before Growth.choose(_, around, _, _) { spot.area(old @page.side) == around.area }

  // The page records just what was chosen, with its error, as far as the budget goes.
  claim if last Growth.choose returned :matched(found, _) {
    if (old @page).affords(found) {
      are_copies(@page.additions, old @page.additions, found.images(), found.measured_error())
        and identical(@page.gaps, old @page.gaps)
    } else {
      are_first_copies(@page.additions, old @page.additions, found) and @page.has_run_out
    }
  }

  // The budget only runs out by holding an object back.
  claim if @page.has_run_out and not old @page.has_run_out {
    last Growth.choose returned :matched(found, _) and not (old @page).affords(found)
  }

  // After that nothing is added, and the gaps that were found stay as they are.
  claim if old @page.has_run_out {
    @page.has_run_out and identical(@page.additions, old @page.additions)
  }

  claim if @page.has_run_out {
    (old @page.gaps).is_prefix_of(@page.gaps)
      and identical(@page.pending_gaps, old @page.pending_gaps)
  }

  claim if last Growth.choose returned :unmatched(best_error) {
    identical(@page.additions, old @page.additions)
      and ((old @page).is_occupied(spot)
        or spot.area(@page.side) is some(area) and any reason: GapReason {
          identical(
            @page.gaps,
            old @page.gaps
              + [Gap { area, best_error: if reason is :edge { none } else { best_error }, reason }],
          )
        })
  }

  area = @area_of(spot)
  if @pattern.outline.encloses(area) { return }
  if @page.has_run_out {
    @page.leave_unplanted(spot)
    return
  }

  // The budget has no say in what's chosen, so a larger one can only add objects.
  plan = @plan(area, edit rng)
  @unreached.swap_remove(spot)
  match @choose(plan.around, plan.shifts, edit rng) {
    :matched(found, _) if not @page.affords(found) => {
      @page.run_out(spot, found)
      return
    }

    :matched(found, shortfall) => {
      @page.fill(spot, found, shortfall)
      @pass_on(plan, found)
      if shortfall is not none or plan.place is none { @pass_through(spot, plan) }
      for each in found.missing { @balance.record(each.clump) }
      if @pattern.is_regular {
        for image in found.left_out { @omissions.add(image.disc) }
      }

      // What's left out wasn't meant to be absent, so it mustn't count against the spots nearby.
      if shortfall is :edge { return }
    }

    // The match that brought a clump here was good enough, so this is no gap.
    :unmatched(_) if @page.is_occupied(spot) => {}
    :unmatched(best_error) => {
      reason = @reason_for_gap(plan)
      @page.leave_empty(spot, if reason is :edge { none } else { best_error }, reason)
      @pass_through(spot, plan)
      return
    }
  }

  @settled[spot] = if @page.request.region.encloses(area) { :whole } else { :partial }
}

// Lack of room raises the error, so it may be why every match was refused. And if no match has
// anything that fits, the spot would be empty at any limit.
fn Growth.reason_for_gap(self, plan: Plan) -> GapReason {
  claim result is not :budget

  if @is_shut_out(plan.around.area) { return :edge }
  var reason = GapReason.no_match
  for shift in plan.shifts {
    found = @with_room(@lay(plan.around, shift))
    is_blocked = found.missing.is_empty() and (found.is_crowded or not found.left_out.is_empty())
    if not is_blocked { return :no_match }
    reason = if reason is :edge or not found.left_out.is_empty() { :edge } else { :no_room }
  }

  reason
}

// Whether a meadow's spot is so deep in the margin that it's an edge gap whatever matches there.
// A regular pattern is followed through the margin instead, since it says just what belongs where.
fn Growth.is_shut_out(self, area: Rectangle) -> Bool {
  margin = @page.request.margin else return false
  not @pattern.is_regular
    and @page.request.region.shuts_out(area, margin + @pattern.smallest_radius())
}

// Returns one of the best matches that are within the allowed error, or else the lowest error.
fn Growth.choose(self, around: Surroundings, shifts: [Shift], edit rng: random.Rng) -> Choice {
  claim if result is :matched(found, shortfall) {
    found.error() <= @page.request.max_error
      and (found.measured_error() is none) == around.discs.is_empty()
      and (shortfall is not none or not found.is_crowded)
      and (shortfall is :edge) == not found.left_out.is_empty()
      and shortfall is not :no_match | :budget
      and any shift in shifts { identical(found, @with_room(@lay(around, shift))) }
  }

  claim if result is :unmatched(best_error) {
    (best_error is none) == shifts.is_empty() and every shift in shifts {
      is_refused(@with_room(@lay(around, shift)).error(), best_error, @page.request.max_error)
    }
  }

  claim if result is :unmatched(some(lowest)) {
    any shift in shifts { identical(lowest, @with_room(@lay(around, shift)).error()) }
  }

  var best: Match? = none, best_score = F64.infinity(), best_error: F64? = none
  var crowded_error = F64.infinity()

  // If the best match doesn't fit, the best that does may stand in for it, though that would spoil
  // a regular pattern.
  var stand_in: Match? = none, stand_in_score = F64.infinity()
  may_stand_in = @page.request.margin is not none and not @pattern.is_regular
  for i, shift in shifts {
    invariant if best is some(found) {
      found.error() <= @page.request.max_error
        and found.has_neighbors == not around.discs.is_empty()
        and any done in shifts { identical(found, @with_room(@lay(around, done))) }
    }

    invariant if stand_in is some(found) {
      found.error() <= @page.request.max_error
        and found.left_out.is_empty()
        and found.has_neighbors == not around.discs.is_empty()
        and any done in shifts { identical(found, @with_room(@lay(around, done))) }
    }

    invariant if best is none {
      (best_error is none) == (i == 0) and every done in shifts[..i] {
        is_refused(@with_room(@lay(around, done)).error(), best_error, @page.request.max_error)
      }
    }

    invariant if best_error is some(lowest) {
      any done in shifts { identical(lowest, @with_room(@lay(around, done)).error()) }
    }

    laid = @lay(around, shift)
    handicap = rng.float() * variety / 2.0 + @cost_of_blindness(around.area, shift)

    // Looking for room is slow and can only raise the error, so it's skipped for a sure loser.
    is_candidate = may_stand_in and laid.left_out.is_empty() and not laid.missing.is_empty()
    to_beat = if is_candidate { stand_in_score } else { best_score }
    if best is not none and score(laid.error(), 1.0, handicap) >= to_beat { continue }
    laid_error = laid.error()
    found = @with_room(laid)
    error = found.error()

    // A match that's good enough, or perfect but for room, says what belongs here even if it loses.
    if found.is_crowded and (error <= @page.request.max_error or laid_error == 0.0) {
      crowded_error = min(crowded_error, laid_error)
    }

    if best_error is not some(lowest) or error < lowest { best_error = error }
    rank = score(error, @need(found), handicap)
    if not (error <= @page.request.max_error) { continue }
    if is_candidate and rank < stand_in_score and @adds_what_is_due(found) {
      stand_in_score = rank
      stand_in = found
    }

    if best is none or rank < best_score {
      best_score = rank
      best = found
    }
  }

  var found = best else return :unmatched(best_error)
  if not found.left_out.is_empty() { found = stand_in else return :matched(found, :edge) }
  lacks_room = found.is_crowded or crowded_error + variety < found.error()
  :matched(found, if lacks_room { :no_room } else { none })
}

// A spot has nothing of a lattice but one clump, so it's no matter if the sample ends beside that.
fn Growth.cost_of_blindness(self, area: Rectangle, shift: Shift) -> F64 {
  if @pattern.is_lattice_of_clumps() {
    0.0
  } else {
    blindness * unseen_share(@pattern, area, shift)
  }
}

// Whether an error is over the limit, and is no lower than the one that's reported.
spec fn is_refused(error: F64, best_error: F64?, max_error: F64) -> Bool {
  not (error <= max_error) and best_error is some(lowest) and not (error < lowest)
}

// Lays the sample over a spot, and finds what it has in the region that the page lacks.
fn Growth.lay(self, around: Surroundings, shift: Shift) -> Match {
  // A clump that stands on its place lacks only what the region's edge cut off.
  is_of_clumps = @pattern.is_lattice_of_clumps()
  var found = compare(
    @pattern,
    around,
    shift,
    point => @is_settled(point),
    disc => is_of_clumps or @others.has(disc),
  )

  // A place that the region wants can't lose its object in silence by being a little off, or its
  // clump because something nearby was taken for a member.
  is_for_place = around.wanted is :one_in(_)
  if is_for_place and is_of_clumps and found.missing.is_empty() { found.is_crowded = true }
  request = @page.request

  // A member that's out of the spot's sight may be among the others already, and needn't fit.
  if request.margin is not none or is_of_clumps { found.crop(disc => not @others.has(disc)) }
  if request.margin is not none {
    found.leave_out(disc => request.fits(disc), point => is_for_place or request.region.has(point))
  } else if is_for_place and not is_of_clumps {
    found.drop_crowded(disc => request.fits(disc))
  } else {
    found.crop(disc => request.fits(disc))
  }

  found
}

fn Growth.with_room(self, take laid: Match) -> Match {
  var found = laid
  found.drop_crowded(disc => @page.has_room(disc))
  found
}

// Ranks a match, lowest first. Between exact matches, need and luck together only span `variety`,
// so they can't spoil a regular pattern.
fn score(error: F64, need: F64, handicap: F64) -> F64 {
  error * (1.0 - steering * need) - variety * need / 4.0 + handicap
}

fn Growth.need(self, found: Match) -> F64 {
  if found.missing.is_empty() { return 0.0 }
  var total = 0.0
  for each in found.missing { total += @balance.need(each.clump) }
  total / F64(found.missing.size)
}

// Small clumps fit most often. So one that's chosen for fitting mustn't be ahead of its share, or
// they would take over the edge.
fn Growth.adds_what_is_due(self, found: Match) -> Bool {
  not found.missing.is_empty() and @need(found) >= 0.0
}

fn Growth.surroundings(self, area: Rectangle) -> Surroundings {
  Surroundings { area, discs: @nearest(area.center(), @pattern.reach) }
}

// Returns the objects within reach that a match takes account of, nearest first.
fn Growth.nearest(self, center: Point, reach: Int) -> List<Disc> {
  var discs = @page.canvas.around(center, reach)
  discs.retain(disc => @heeds(disc))
  discs.sort_by(disc => disc.position.squared_distance(center))
  discs
}

// Returns what the sample can be lined up with, nearest first. That includes what was left out.
fn Growth.guides(self, nearest: [Disc], center: Point, reach: Int) -> List<Disc> {
  omitted = @omissions.around(center, reach)
  if omitted.is_empty() { return copy nearest }
  (nearest + omitted).sorted_by(disc => disc.position.squared_distance(center))
}

fn Growth.distant_guides(self, area: Rectangle) -> List<Disc> {
  @guides(@nearest(area.center(), @pattern.span), area.center(), @pattern.span)
}

// Returns the shifts that would match best if what was left out were there.
fn Growth.best_guided(self, guided: Surroundings, shifts: [Shift]) -> List<Shift> {
  ranked = shifts.map(shift => {
    error = @lay(guided, shift).error()
    refusal = if error <= @page.request.max_error { 0.0 } else { 1.0 }
    (shift, error + refusal + blindness * unseen_share(@pattern, guided.area, shift))
  })

  (_, best) = ranked.min_by(((_, rank)) => rank) else return []
  ranked.filter(((_, rank)) => rank <= best + variety / 2.0).map(((shift, _)) => shift)
}

// The sample's own ground is settled from the start. Gaps and what's outside the region never are.
fn Growth.is_settled(self, point: Point) -> Bool {
  if @settled.get(Spot.at(point, @pattern.pitch)) is some(coverage) {
    if coverage is :whole or @page.request.region.has(point) { return true }
  }

  @pattern.outline.has(point)
}

// The sample is lined up with what's near the spot, or else with what's farther off. If there's
// nothing at all, any of its objects may start a new patch in the spot.
fn Growth.shifts_to_try(self, around: Surroundings, edit rng: random.Rng) -> List<Shift> {
  area = around.area
  if not around.discs.is_empty() { return alignments(@pattern, area, around.discs) }

  // Nothing nearby says that the spot should be empty, so it gets an object if it can.
  bridges = @bridges(area)
  fruitful = bridges.filter(shift => @brings_object(around, shift))
  if not fruitful.is_empty() { return fruitful }
  if not bridges.is_empty() { return bridges }

  for radius in [@pattern.largest_radius(), @pattern.smallest_radius()] {
    fitting = @fitting_starts(around, radius, edit rng)
    if not fitting.is_empty() { return fitting }
  }

  // A start outside the region would be dropped, and the spot settled before there was a patch to
  // say what belongs in it. That does no harm in a spot that only grazes the region.
  start = @page.request.region.random_point(area, edit rng) else area.center()
  @pattern.discs.map(disc => disc.position.shift_to(start))
}

// With a margin, returns the ways to start a patch with something that fits. They're all at one
// random point where an object of this radius would.
fn Growth.fitting_starts(
  self,
  around: Surroundings,
  radius: Radius,
  edit rng: random.Rng,
) -> List<Shift> {
  margin = @page.request.margin else return []
  start = @page.request.region.random_point(around.area, edit rng, radius + margin) else return []
  @pattern.discs
    .map(disc => disc.position.shift_to(start))
    .filter(shift => @adds_what_is_due(@with_room(@lay(around, shift))))
}

// Returns the ways to lay the sample from a distant object to the spot. There's nothing to compare
// them by, so each has to show the whole spot.
fn Growth.bridges(self, area: Rectangle) -> List<Shift> {
  alignments(@pattern, area, @distant_guides(area))
    .filter(shift => unseen_share(@pattern, area, shift) == 0.0)
}

// Returns each way to lay the sample over the spot with one of its objects on one of the nearest of
// the same kind.
fn alignments(pattern: Pattern, area: Rectangle, nearest: [Disc]) -> List<Shift> {
  var shifts = Set<Shift>()
  for anchor in nearest.first_items(anchor_count) {
    for disc in pattern.discs {
      if disc.kind != anchor.kind { continue }
      shift = disc.position.shift_to(anchor.position)
      if pattern.outline.touches(area.shifted(shift.reversed()) else continue) { shifts.add(shift) }
    }
  }

  shifts.into_list()
}
