// Grows the arrangement one spot at a time.

part gap_reasons, methods, others, places, ranking, shifts

import random
import ./balance { Balance }
import ./geometry { Point, Rectangle, Shift }
import ./lattice { Lattice }
import ./matching { Image, Match, Surroundings, compare, unseen_share }
import ./object { Disc, Radius }
import ./omissions { Omissions }
import ./page { Gap, GapReason, Page, Request, are_copies, are_first_copies }
import ./pattern { Pattern }
import ./spots { Spot, growth_order }

// How much of a spot is in the region.
type Coverage = whole | partial

// What a waiting spot has to go on. It can carry on from something on the page, or it's too remote
// to be lined up with anything, or it can be lined up but would stay bare.
type Footing = in_step | remote | bare

// What a pass over the waiting spots may carry on from. Only the last may start a new patch.
type Sweep = from_sample | in_step | anywhere

type Growth {
  pattern: Pattern,
  page: Page,
  balance: Balance,
  settled: Map<Spot, Coverage>,
  // What was on the page to begin with, apart from the sample.
  others: Set<Disc>,
  // The unvisited spots of those that are just what the sample would add.
  unreached: Set<Spot> = Set(),
  omissions: Omissions,
  // In a lattice, the phase of each spot that has an object, is a gap or is between places.
  phases: Map<Spot, Shift> = Map(),
}
  claim @page.side == @pattern.pitch and @page.outline == @pattern.outline

// `pattern` is that of the request's sample.
pub fn grow(request: Request, pattern: Pattern, edit rng: random.Rng) -> Page {
  proved require pattern.is_outlined_by(request.sample)

  claim identical(result.request, request) and result.pending_gaps.is_empty()
  claim every point: Point {
    if request.region.contains(point) { result.accounts_for(point) }
  }

  // Nothing is recorded but what was just chosen.
  claim before Page.fill(_, _, found, shortfall) {
    last Growth.choose returned :matched(chosen, chosen_shortfall)
      and identical(found, chosen)
      and shortfall == chosen_shortfall
  }

  claim before Page.run_out(_, _, found) {
    last Growth.choose returned :matched(chosen, _) and identical(found, chosen)
  }

  claim before Page.leave_empty(_, _, best_error, reason) {
    last Growth.choose returned :unmatched(lowest)
      and (reason is :edge or identical(best_error, lowest))
  }

  page = Page(request, pattern)
  others = Set.of(request.existing).difference(Set.of(request.sample))
  var growth = Growth {
    pattern,
    page,
    balance: Balance(pattern.clumps.size),
    settled: Map(),
    others,
    omissions: Omissions(pattern.reach),
    phases: Map.of(
      request.sample,
      disc => (Spot.at(disc.position, pattern.pitch), Shift { x: 0, y: 0 }),
    ),
  }

  growth.take_in_others()
  starts = request.existing.filter(disc => growth.heeds(disc)).map(disc => disc.position)
  order = growth_order(request.region, pattern.pitch, starts)

  // A spot with nothing nearby would start a patch that's out of step with the rest. So it waits
  // for growth to reach it, as around a pond or over a path, and only starts one when nothing else
  // is left.
  var waiting = Set<Spot>()
  for i, spot in order {
    invariant identical(growth.page.request, request) and growth.page.side == pattern.pitch
    invariant every seen in order[..i] { waiting.has(seen) or growth.page.is_done(seen) }

    if growth.page.has_run_out or growth.has_anchor(spot) {
      growth.spread(spot, edit waiting, edit rng)
    } else {
      waiting.add(spot)
    }
  }

  // A bare spot comes last, since a new patch may yet have an object for it. The sample first gets
  // both sweeps that it would without the unreached others, but they come before any new patch.
  var sweeps: List<Sweep> = [:in_step, :anywhere]
  if not growth.unreached.is_empty() { sweeps = [:from_sample, :from_sample] + sweeps }
  for sweep in sweeps {
    invariant identical(growth.page.request, request) and growth.page.side == pattern.pitch
    invariant every seen in order { waiting.has(seen) or growth.page.is_done(seen) }

    if sweep is not :from_sample { growth.unreached = Set() }
    for spot in order {
      invariant identical(growth.page.request, request) and growth.page.side == pattern.pitch
      invariant every seen in order { waiting.has(seen) or growth.page.is_done(seen) }

      if growth.page.has_run_out or not waiting.has(spot) { continue }
      footing = growth.footing(spot)
      if footing is :in_step
          or footing is :remote and sweep is :anywhere and growth.can_start(spot, edit rng) {
        waiting.swap_remove(spot)
        growth.spread(spot, edit waiting, edit rng)
      }
    }
  }

  for i, spot in order {
    invariant identical(growth.page.request, request) and growth.page.side == pattern.pitch
    invariant every seen in order { waiting.has(seen) or growth.page.is_done(seen) }
    invariant every seen in order[..i] { growth.page.is_done(seen) }

    if waiting.swap_remove(spot) { growth.spread(spot, edit waiting, edit rng) }
  }

  growth.page.report_pending()

  // A lattice's spots have a share in one clump at most.
  if pattern.sort.method is :matching { growth.page.report_omitted(growth.omissions.positions()) }
  growth.page
}

// Visits a spot, and then the waiting spots that growth can reach from there.
fn Growth.spread(edit self, first: Spot, edit waiting: Set<Spot>, edit rng: random.Rng) {
  claim @page.follows(old @page) and @page.is_done(first)
  claim every spot in old waiting { waiting.has(spot) or @page.is_done(spot) }

  var queue: List<Spot> = [first], done = 0
  while done < queue.size {
    invariant every i in 0..done { @page.is_done(queue[i]) }
    invariant every spot in old waiting { waiting.has(spot) or queue.has(spot) }

    @visit(queue[done], edit rng)
    for spot in queue[done].neighbors() {
      if waiting.has(spot) and @has_anchor(spot) {
        waiting.swap_remove(spot)
        queue.push(spot)
      }
    }

    done += 1
  }
}

// Whether there's an object near the spot that the sample could be lined up with.
fn Growth.has_anchor(self, spot: Spot) -> Bool {
  center = @area_of(spot).center()
  @page.canvas.around(center, @pattern.reach).any(disc => @heeds(disc))
    or not @omissions.around(center, @pattern.reach).is_empty()
}

fn Growth.footing(self, spot: Spot) -> Footing {
  if @has_anchor(spot) or @phase_beside(spot) is not none { return :in_step }
  around = Surroundings { area: @area_of(spot), discs: [] }
  shifts = @bridges(around.area)
  if shifts.is_empty() { return :remote }
  if shifts.any(shift => @brings_object(around, shift)) { :in_step } else { :bare }
}

// A regular pattern that started in the margin could miss a narrow region altogether. So it waits
// for a spot where it fits, if there is one.
fn Growth.can_start(self, spot: Spot, edit rng: random.Rng) -> Bool {
  if @page.request.margin is none or @pattern.sort.at_margin is :stands_in { return true }
  around = Surroundings { area: @area_of(spot), discs: [] }

  // If this finds a start, the visit has to draw the same numbers to find it again.
  var trial = copy rng
  if not @fitting_starts(around, @pattern.largest_radius(), edit trial).is_empty() { return true }
  rng = trial
  false
}

fn Growth.area_of(self, spot: Spot) -> Rectangle {
  spot.area(@pattern.pitch) else panic("a region's spots are in range")
}

// Settles a spot or makes it a gap, unless it's all the sample's own ground.
fn Growth.visit(edit self, spot: Spot, edit rng: random.Rng) {
  claim @page.follows(old @page) and @page.is_done(spot)

  claim before Growth.choose(_, around, _, _) { spot.area(old @page.side) == around.area }

  // The page records just what was chosen, with its error, as far as the budget goes.
  claim if last Growth.choose returned :matched(found, _) {
    if (old @page).affords(found) {
      are_copies(@page.additions, old @page.additions, found.images(), found.measured_error())
        and identical(@page.gaps, old @page.gaps)
    } else {
      are_first_copies(@page.additions, old @page.additions, found) and @page.has_run_out
    }
  }

  // The budget only runs out by holding an object back.
  claim if @page.has_run_out and not old @page.has_run_out {
    last Growth.choose returned :matched(found, _) and not (old @page).affords(found)
  }

  // After that nothing is added, and the gaps that were found stay as they are.
  claim if old @page.has_run_out {
    @page.has_run_out and identical(@page.additions, old @page.additions)
  }

  claim if @page.has_run_out {
    (old @page.gaps).is_prefix_of(@page.gaps)
      and identical(@page.pending_gaps, old @page.pending_gaps)
  }

  claim if last Growth.choose returned :unmatched(best_error) {
    identical(@page.additions, old @page.additions)
      and ((old @page).is_occupied(spot)
        or spot.area(@page.side) is some(area) and any reason: GapReason {
          identical(
            @page.gaps,
            old @page.gaps
              + [Gap { area, best_error: if reason is :edge { none } else { best_error }, reason }],
          )
        })
  }

  area = @area_of(spot)
  if @pattern.outline.encloses(area) { return }
  if @page.has_run_out {
    @page.leave_unplanted(spot)
    return
  }

  // The budget has no say in what's chosen, so a larger one can only add objects.
  plan = @plan(area, edit rng)
  @unreached.swap_remove(spot)
  match @choose(plan.around, plan.shifts, edit rng) {
    :matched(found, _) if not @page.affords(found) => {
      @page.run_out(spot, found)
      return
    }

    :matched(found, shortfall) => {
      @page.fill(spot, found, shortfall)
      @pass_on(plan, found)
      if shortfall is not none or plan.place is none { @pass_through(spot, plan) }
      for each in found.missing { @balance.record(each.clump) }
      if @pattern.sort.at_margin is not :stands_in {
        for image in found.left_out { @omissions.add(image.disc) }
      }

      // What's left out wasn't meant to be absent, so it mustn't count against the spots nearby.
      if shortfall is :edge { return }
    }

    // The match that brought a clump here was good enough, so this is no gap.
    :unmatched(_) if @page.is_occupied(spot) => {}
    :unmatched(best_error) => {
      reason = @reason_for_gap(plan)
      @page.leave_empty(spot, if reason is :edge { none } else { best_error }, reason)
      @pass_through(spot, plan)
      return
    }
  }

  @settled[spot] = if @page.request.region.encloses(area) { :whole } else { :partial }
}

fn Growth.with_room(self, take laid: Match) -> Match {
  var found = laid
  found.drop_crowded(disc => @page.has_room(disc))
  found
}

// The sample's own ground is settled from the start. Gaps and what's outside the region never are.
fn Growth.is_settled(self, point: Point) -> Bool {
  if @settled.get(Spot.at(point, @pattern.pitch)) is some(coverage) {
    if coverage is :whole or @page.request.region.has(point) { return true }
  }

  @pattern.outline.has(point)
}
