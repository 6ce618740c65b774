// Tests that a budget stops the growth short, and reports the ground that's left.

import arrangement { Extension }
import ./helpers/checks { extend_and_check }
import ./helpers/clump_lattices { pairs }
import ./helpers/grids { bed, checkerboard, posts }
import ./helpers/plots { box }
import ./helpers/results { has_gap_near }
import ./helpers/samples { meadow, moved_by }

// Expects the first objects of the full result, and a budget gap within 100 of each of the rest.
fn expect_first(count: Size, grown: Extension<Int>, full: Extension<Int>) {
  expect grown.placements == full.placements[..count] and grown.clumps == full.clumps
  for each in full.placements[count..] {
    expect has_gap_near(grown, each.object.position, 100, :budget)
  }
}

test "a checkerboard gets its first objects, and a budget gap at each other place" {
  full = extend_and_check(checkerboard.sample(), bed(), 1, 0.75)
  expect full.placements.size == 601 and full.gaps.is_empty()
  budget = each(0, 100, 600)
  grown = extend_and_check(checkerboard.sample(), bed(), 1, 0.75, budget: budget)
  expect_first(budget, grown, full)
  expect grown.gaps.all(gap => gap.reason is :budget)
  expect grown.clumps == List<List<Size>>.filled_by(20, i => [i])
}

test "a budget that's enough for the checkerboard changes nothing" {
  grown = extend_and_check(checkerboard.sample(), bed(), 1, 0.75, budget: each(601, 1_000_000))
  expect grown == extend_and_check(checkerboard.sample(), bed(), 1, 0.75)
}

test "a row spends its budget at both ends" {
  strip = box(-1050, -15, 1350, 15)
  full = extend_and_check(posts.sample(), strip, 1, 0.75)
  grown = extend_and_check(posts.sample(), strip, 1, 0.75, budget: 5)
  expect grown.placements.map(each => each.object.position.x) == [400, -100, 500, -200, -300]
  expect full.placements.size == 20
  expect_first(5, grown, full)
}

test "the demo's meadow keeps its gaps if the budget is just enough, and stops short if it isn't" {
  sample = moved_by(meadow(), 4900, 3300)
  field = box(0, 0, 10000, 7000)
  full = extend_and_check(sample, field, 1, 0.75)
  expect full.placements.size == 256 and full.gaps.size == 4
  expect extend_and_check(sample, field, 1, 0.75, budget: 256) == full

  grown = extend_and_check(sample, field, 1, 0.75, budget: 99)
  expect grown.placements == full.placements[..99] and grown.placements[98].planting == 42
  expect grown.gaps.any(gap => gap.reason is :budget)
}

test "edge gaps stay as they are if the budget is just enough" {
  plot = box(-1020, -1020, 1620, 1220)
  full = extend_and_check(checkerboard.sample(), plot, 1, 0.0, margin: 6)
  expect full.placements.size == 505 and full.gaps.size == 96
  expect full.gaps.all(gap => gap.reason is :edge)
  expect extend_and_check(checkerboard.sample(), plot, 1, 0.0, margin: 6, budget: 505) == full
  expect_first(
    504,
    extend_and_check(checkerboard.sample(), plot, 1, 0.0, margin: 6, budget: 504),
    full,
  )
}

test "with no margin a budget cuts a pair, and the half that's held back is in a budget gap" {
  plot = box(-600, -600, 1600, 1600)
  full = extend_and_check(pairs(), plot, 1, 0.75)
  budget = each(0..32)
  grown = extend_and_check(pairs(), plot, 1, 0.75, budget: budget)
  expect full.placements.size == 32 and grown.placements == full.placements[..budget]
  for each in full.placements[budget..] {
    expect grown.gaps.any(gap => gap.reason is :budget and gap.area.has(each.object.position))
  }
}

test "with a margin a pair is held back whole, though that leaves one of the budget unspent" {
  plot = box(-600, -600, 1600, 1600)
  full = extend_and_check(pairs(), plot, 1, 0.75, margin: 0)
  budget = each(0..32)
  grown = extend_and_check(pairs(), plot, 1, 0.75, margin: 0, budget: budget)
  expect full.placements.size == 32 and grown.placements == full.placements[..budget / 2 * 2]
  for each in full.placements[budget / 2 * 2..] {
    expect grown.gaps.any(gap => gap.reason is :budget and gap.area.has(each.object.position))
  }
}
