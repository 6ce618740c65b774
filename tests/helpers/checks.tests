// Checks a result against the rules that must always hold, by slow searches that share nothing with
// the package.

import arrangement { Extension, Placement, extend }
import random
import ./plots { Plot, is_among }
import ./samples { Thing }

pub fn squared_distance(a: Thing, b: Thing) -> Int {
  (a.position.x - b.position.x).pow(2) + (a.position.y - b.position.y).pow(2)
}

fn clearance(a: Thing, b: Thing) -> Int { squared_distance(a, b).isqrt() - a.radius - b.radius }

// Returns the smallest squared distance and the smallest clearance for each pair of kinds.
fn smallest_spacings(sample: [Thing]) -> Map<(Text, Text), (Int, Int)> {
  var smallest = Map<(Text, Text), (Int, Int)>()
  for i, a in sample {
    for b in sample[..i] + sample[i + 1..] {
      (centers, edges) = smallest.get((a.kind, b.kind)) else (Int.max_value(), Int.max_value())
      smallest[(a.kind, b.kind)] =
        (min(centers, squared_distance(a, b)), min(edges, clearance(a, b)))
    }
  }

  smallest
}

// Expects the plantings to be numbered in order, and each to be all or part of one clump, moved.
fn check_plantings(sample: [Thing], grown: Extension<Int>, others: [Thing], must_be_whole: Bool) {
  var count = 0
  for number, planting in grown.placements.group_by(each => each.planting) {
    expect number == count
    count += 1
    first = planting[0]
    clump = grown.clumps.first_where(each => each.has(first.source)) else panic("it has a clump")
    expect Set.of(planting.map(each => each.source)).size == planting.size
    for each in planting {
      expect clump.has(each.source) and movement(each, sample) == movement(first, sample)
    }

    if not must_be_whole { continue }
    (across, down) = movement(first, sample)
    for member in clump {
      Thing { kind, position, radius, .. } = sample[member]
      expect planting.any(each => each.source == member) or others.any(other => {
        (other.kind, other.radius) == (kind, radius)
          and (other.position.x, other.position.y) == (position.x + across, position.y + down)
      })
    }
  }
}

fn movement(placement: Placement<Int>, sample: [Thing]) -> (Int, Int) {
  (from, to) = (sample[placement.source].position, placement.object.position)
  (to.x - from.x, to.y - from.y)
}

pub fn extend_and_check(
  sample: [Thing],
  plot: Plot,
  seed: Int,
  max_error: F64,
  others: [Thing] = [],
  margin: Int? = none,
  budget: Int? = none,
) -> Extension<Int> {
  var rng = random.new(seed)
  grown = extend(sample, plot.region(), edit rng, max_error, others, margin, budget)
  if budget is some(most) { expect grown.placements.size <= most }
  smallest = smallest_spacings(sample)
  var page = sample + others
  for placement in grown.placements {
    object = placement.object
    original = sample[placement.source]
    expect (object.kind, object.radius, object.payload)
      == (original.kind, original.radius, original.payload)
    expect plot.has(object.position)
    if margin is some(width) { expect plot.has_disc(object.position, object.radius + width) }
    if placement.error is some(error) { expect 0.0 <= error <= max_error }
    expect not is_among(object.position, sample.map(each => each.position))
    expect not grown.gaps.any(gap => gap.area.has(object.position))
    for other in page {
      (centers, edges) = smallest.get((object.kind, other.kind)) else (1, 0)
      expect squared_distance(object, other) >= centers and clearance(object, other) >= edges
    }

    page.push(object)
  }

  for i, gap in grown.gaps {
    if gap.best_error is some(error) { expect max_error < error <= 1.0 }
    if gap.reason is :edge { expect margin is not none and gap.best_error is none }
    if gap.reason is :budget { expect budget is not none and gap.best_error is none }
    expect not grown.gaps[..i].any(earlier => earlier.area.has(gap.area.center()))
  }

  check_plantings(sample, grown, others, must_be_whole: margin is not none)
  grown
}
