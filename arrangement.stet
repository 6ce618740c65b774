// Extends a small hand-placed arrangement of objects across a larger region, by copying the parts
// of it that match what's already there.
//
//     var rng = random.new(7)
//     meadow = arrangement.extend(sample, Region.rectangle(corner, far_corner), edit rng)
//     for placement in meadow.placements { draw(placement.object) }

pub module

import random
import ./core/geometry
import ./core/growth
import ./core/object as objects { disc_of, discs_of }
import ./core/page as pages { Budget, Margin, Request }
import ./core/pattern { Pattern }
import ./core/plantings { are_whole }
import ./core/region as regions
import ./core/rules { are_spaced, discs_keep_the_rule, is_clump_mate, is_outside_outline }
import ./core/spacing { keeps_spacing }

pub type Coordinate = geometry.Coordinate
pub type Point = geometry.Point
pub type Rectangle = geometry.Rectangle
pub type Region = regions.Region
pub type Radius = objects.Radius
pub type Object<Payload: Owned> = objects.Object<Payload>
pub type Gap = pages.Gap
pub type GapReason = pages.GapReason

// A new object. It's a copy of `sample[source]`, from a match that had this error. That's none if
// there was nothing nearby to compare, as where a new patch starts. A planting is one copy of one
// clump, or what was added to finish one. They're numbered from 0, in the order they were placed.
pub data Placement<Payload: Owned> {
  object: Object<Payload>,
  source: Size,
  error: F64?,
  planting: Size,
}

// What's new. The objects that were already on the page aren't repeated here.
pub data Extension<Payload: Owned> {
  placements: List<Placement<Payload>>,
  gaps: List<Gap>,
  // The sample's clumps, each as its members' indexes in rising order, sorted by first member. A
  // lone object is a clump of one.
  clumps: List<List<Size>>,
}

pub type Problem =
  | sample_too_small
  | max_error_out_of_range
  | margin_out_of_range
  | budget_out_of_range

Problem is Shown {
  fn text(self) -> Text {
    match self {
      :sample_too_small => "the sample needs objects in at least two different positions"
      :max_error_out_of_range => "max_error has to be from 0 to 1"
      :margin_out_of_range => "margin has to be from 0 to a billion"
      :budget_out_of_range => "budget can't be negative"
    }
  }
}

pub const default_max_error = 0.75

// Fills the region with more of the sample, which stays where it is, in the region or not.
//
// `max_error` goes from 0, which only accepts a perfect match, to 1, which accepts any. `others` is
// whatever else is on the page. New objects keep clear of those, and carry on from the ones whose
// kinds are in the sample.
//
// With a `margin`, even of 0, each new object is wholly in the region and at least that far from
// its edge, and a clump is placed whole or not at all. With none, only an object's center has to be
// in.
//
// A `budget` is the most new objects to add. They're the first that the call would add without one,
// and the ground that was still to be planted comes back as gaps. With a margin, a clump that the
// budget would cut is held back whole.
pub fn extend<Payload: Owned + Copy>(
  sample: [Object<Payload>],
  region: Region,
  edit rng: random.Rng,
  max_error: F64 = default_max_error,
  others: [Object<Payload>] = [],
  margin: Int? = none,
  budget: Int? = none,
) -> Extension<Payload> fails Problem uses nothing {
  claim succeeds
    == (0.0 <= max_error <= 1.0
      and (margin is not some(width) or 0 <= width <= 1_000_000_000)
      and (budget is not some(most) or most >= 0)
      and sample.any(object => object.position != sample[0].position))

  // Each new object is a copy of the sample object that it names, is in the region, and reports
  // no error that's over the limit.
  claim if succeeds {
    every placement in result.placements {
      placement.source < sample.size
        and identical(placement.object, Object {
          ..sample[placement.source],
          position: placement.object.position,
        })
        and region.contains(placement.object.position)
        and (placement.error is not some(error) or error <= max_error)
    }
  }

  // With a margin, all of it is in the region, and that far from the edge.
  claim if succeeds and margin is some(width) {
    every placement in result.placements {
      region.contains_disc(placement.object.position, placement.object.radius + width)
    }
  }

  // With a margin, each member of its clump is in its place, in its planting or among the others.
  claim if succeeds and margin is not none {
    every placement in result.placements {
      every clump in result.clumps {
        if clump.has(placement.source) {
          every member in clump {
            (any mate in result.placements {
              mate.planting == placement.planting
                and mate.source == member
                and is_clump_mate(mate.object, member, placement.object, placement.source, sample)
            })
              or any other in others {
                is_clump_mate(other, member, placement.object, placement.source, sample)
              }
          }
        }
      }
    }
  }

  // It isn't among the sample's own objects.
  claim if succeeds {
    every placement in result.placements { is_outside_outline(placement.object.position, sample) }
  }

  // It keeps its distance from every other object, old or new.
  claim if succeeds {
    every i, placement in result.placements {
      (every other in sample { are_spaced(placement.object, other, sample) })
        and (every other in others { are_spaced(placement.object, other, sample) })
        and every j in 0..i {
          are_spaced(placement.object, result.placements[j].object, sample)
        }
    }
  }

  // A gap's error is over the limit, and a gap of any sort has no new object.
  claim if succeeds {
    every gap in result.gaps {
      gap.exceeds(max_error)
        and every placement in result.placements { not gap.area.has(placement.object.position) }
    }
  }

  // Only a margin makes an edge gap, and that reports no error.
  claim if succeeds {
    every gap in result.gaps {
      if gap.reason is :edge { margin is not none and gap.best_error is none }
    }
  }

  // There are never more new objects than the budget.
  claim if succeeds and budget is some(most) { result.placements.size <= most }

  // Only a budget makes a budget gap, and that reports no error. With no margin, none of the budget
  // is then left.
  claim if succeeds {
    every gap in result.gaps {
      if gap.reason is :budget {
        gap.best_error is none
          and budget is some(most)
          and (margin is not none or result.placements.size == most)
      }
    }
  }

  // No part of the region is skipped in silence, even for lack of room, the margin or the budget.
  claim if succeeds {
    last growth.grow returned page and page.pending_gaps.is_empty() and every point: Point {
      if region.contains(point) { page.accounts_for(point) }
    }
  }

  // The caller is told all that the search added and left empty, with the errors that it measured.
  claim if succeeds {
    last growth.grow returned page
      and identical(result.gaps, page.gaps)
      and result.placements.size == page.additions.size
      and every i, addition in page.additions {
        result.placements[i].source == addition.source
          and result.placements[i].object.position == addition.disc.position
          and identical(result.placements[i].error, addition.error)
          and result.placements[i].planting == addition.planting
      }
  }

  if not (0.0 <= max_error <= 1.0) { fail Problem.max_error_out_of_range }
  var checked_margin: Margin? = none
  if margin is some(width) {
    checked_margin = Margin.of(width) else fail Problem.margin_out_of_range
  }

  var checked_budget: Budget? = none
  if budget is some(most) {
    checked_budget = Budget.of(most) else fail Problem.budget_out_of_range
  }

  discs = discs_of(sample, sample)
  pattern = Pattern.of(discs) else fail Problem.sample_too_small
  request = Request {
    sample: discs,
    existing: discs + discs_of(others, sample),
    region,
    max_error,
    margin: checked_margin,
    budget: checked_budget,
  }

  page = growth.grow(request, pattern, edit rng)
  if margin is not none
      and not are_whole(page.additions, pattern.clumps, discs, discs_of(others, sample)) {
    panic("the search only adds whole clumps")
  }

  placements = page.additions.map(addition => Placement {
    object: Object { ..sample[addition.source], position: addition.disc.position },
    source: addition.source,
    error: addition.error,
    planting: addition.planting,
  })

  // The page keeps the spacing rule among discs, and these steps carry it over to the objects.
  prove every a: Object<Payload> {
    every b: Object<Payload> {
      if keeps_spacing(discs_of(sample, sample), disc_of(a, sample), disc_of(b, sample)) {
        are_spaced(a, b, sample)
      }
    }
  } by {
    discs_keep_the_rule(sample, a, b)
  }

  prove every i, placement in placements {
    disc_of(placement.object, sample) == page.additions[i].disc
  }

  // The sample comes first among the existing discs.
  prove every i, other in sample { page.request.existing[i] == disc_of(other, sample) }

  // The others come second.
  prove every i, other in others {
    page.request.existing[sample.size + i] == disc_of(other, sample)
  }

  Extension { placements, gaps: page.gaps, clumps: pattern.clumps }
}
