// Grows the arrangement one spot at a time. This file has the state, and what one visit does to it.
// The parts have the rest, in the order that a visit needs them:
// - passes.stet says which spot is visited next.
// - shifts.stet proposes ways to lay the sample over it.
// - methods.stet plans which of them to try and lays them, as the sort of sample calls for. For a
//   lattice it has the help of places.stet, phases.stet and others.stet.
// - ranking.stet chooses one of the matches.
// - gap_reasons.stet says why the spot is a gap, if none was good enough.

part gap_reasons, methods, others, passes, phases, places, ranking, shifts

import random
import ./balance { Balance }
import ./geometry { Point, Rectangle, Shift }
import ./lattice { Lattice }
import ./matching { Image, Match, Surroundings, compare, unseen_share }
import ./object { Disc, Radius }
import ./omissions { Omissions }
import ./page { Gap, GapReason, Page, Request, are_copies, are_first_copies }
import ./pattern { Pattern }
import ./region { Region }
import ./spots { Spot, growth_order }

// How much of a spot is in the region.
type Coverage = whole | partial

type Growth {
  pattern: Pattern,
  page: Page,
  balance: Balance,
  settled: Map<Spot, Coverage>,
  // What was on the page to begin with, apart from the sample.
  others: Set<Disc>,
  // The unvisited spots of those that are just what the sample would add.
  unreached: Set<Spot>,
  omissions: Omissions,
  // In a lattice, the phase of each spot that has an object, is a gap or is between places.
  phases: Map<Spot, Shift>,
}
  claim @page.pitch == @pattern.pitch and @page.outline == @pattern.outline

// `pattern` is that of the request's sample.
pub fn grow(request: Request, pattern: Pattern, edit rng: random.Rng) -> Page {
  proved require pattern.is_outlined_by(request.sample)

  claim identical(result.request, request) and result.pending_gaps.is_empty()
  claim every point: Point {
    if request.region.contains(point) { result.accounts_for(point) }
  }

  // Nothing is recorded but what was just chosen.
  claim before Page.fill(_, _, found, shortfall) {
    last Growth.choose returned :matched(chosen, chosen_shortfall)
      and identical(found, chosen)
      and shortfall == chosen_shortfall
  }

  claim before Page.run_out(_, _, found) {
    last Growth.choose returned :matched(chosen, _) and identical(found, chosen)
  }

  claim before Page.leave_empty(_, _, best_error, reason) {
    last Growth.choose returned :unmatched(lowest)
      and (reason is :edge or identical(best_error, lowest))
  }

  var growth = Growth(request, pattern)
  growth.visit_all(edit rng)
  growth.page.report_pending()

  // A lattice's spots have a share in one clump at most.
  if pattern.sort.method is :matching { growth.page.report_omitted(growth.omissions.positions()) }
  growth.page
}

fn Growth.new(request: Request, pattern: Pattern) -> Growth {
  proved require pattern.is_outlined_by(request.sample)

  page = Page(request, pattern)
  others = Set.of(request.existing).difference(Set.of(request.sample))
  agreeing = agreeing_others(others, pattern, page)
  Growth {
    pattern,
    page,
    balance: Balance(pattern.clumps.size),
    settled: Map(),
    others,
    unreached: spots_to_reach(agreeing, pattern, request.region),
    omissions: Omissions(pattern.reach),
    phases: first_phases(pattern, agreeing),
  }
}

fn Growth.area_of(self, spot: Spot) -> Rectangle {
  spot.area(@pattern.pitch) else panic("a region's spots are in range")
}

// Settles a spot or makes it a gap, unless it's all the sample's own ground.
fn Growth.visit(edit self, spot: Spot, edit rng: random.Rng) {
  claim @page.follows(old @page) and @page.is_done(spot)

  claim before Growth.choose(_, around, _, _) { spot.area(old @page.pitch) == around.area }

  // The page records just what was chosen, with its error, as far as the budget goes.
  claim if last Growth.choose returned :matched(found, _) {
    if (old @page).affords(found) {
      are_copies(@page.additions, old @page.additions, found.images(), found.measured_error())
        and identical(@page.gaps, old @page.gaps)
    } else {
      are_first_copies(@page.additions, old @page.additions, found) and @page.has_run_out
    }
  }

  // The budget only runs out by holding an object back.
  claim if @page.has_run_out and not old @page.has_run_out {
    last Growth.choose returned :matched(found, _) and not (old @page).affords(found)
  }

  // After that nothing is added, and the gaps that were found stay as they are.
  claim if old @page.has_run_out {
    @page.has_run_out and identical(@page.additions, old @page.additions)
  }

  claim if @page.has_run_out {
    (old @page.gaps).is_prefix_of(@page.gaps)
      and identical(@page.pending_gaps, old @page.pending_gaps)
  }

  claim if last Growth.choose returned :unmatched(best_error) {
    identical(@page.additions, old @page.additions)
      and ((old @page).is_occupied(spot)
        or spot.area(@page.pitch) is some(area) and any reason: GapReason {
          identical(
            @page.gaps,
            old @page.gaps
              + [Gap { area, best_error: if reason is :edge { none } else { best_error }, reason }],
          )
        })
  }

  area = @area_of(spot)
  if @pattern.outline.encloses(area) { return }
  if @page.has_run_out {
    @page.leave_unplanted(spot)
    return
  }

  // The budget has no say in what's chosen, so a larger one can only add objects.
  plan = @plan(area, edit rng)
  @unreached.swap_remove(spot)
  match @choose(plan.around, plan.shifts, edit rng) {
    :matched(found, _) if not @page.affords(found) => {
      @page.run_out(spot, found)
      return
    }

    :matched(found, shortfall) => {
      @page.fill(spot, found, shortfall)
      has_filled_place = plan.place is not none and shortfall is none
      @pass_on(spot, plan, found, has_filled_place)
      for each in found.missing { @balance.record(each.clump) }
      if @pattern.sort.at_margin is not :stands_in {
        for image in found.left_out { @omissions.add(image.disc) }
      }

      // What's left out wasn't meant to be absent, so it mustn't count against the spots nearby.
      if shortfall is :edge { return }
    }

    // The match that brought a clump here was good enough, so this is no gap.
    :unmatched(_) if @page.is_occupied(spot) => {}
    :unmatched(best_error) => {
      reason = @reason_for_gap(plan)
      @page.leave_empty(spot, if reason is :edge { none } else { best_error }, reason)
      @pass_on(spot, plan, Match {}, has_filled_place: false)
      return
    }
  }

  @settled[spot] = if @page.request.region.encloses(area) { :whole } else { :partial }
}

fn Growth.with_room(self, take laid: Match) -> Match {
  var found = laid
  found.drop_crowded(disc => @page.has_room(disc))
  found
}

// The sample's own ground is settled from the start. Gaps and what's outside the region never are.
fn Growth.is_settled(self, point: Point) -> Bool {
  if @settled.get(Spot.at(point, @pattern.pitch)) is some(coverage) {
    if coverage is :whole or @page.request.region.has(point) { return true }
  }

  @pattern.outline.has(point)
}
