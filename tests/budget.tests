// Tests that a budget gives the first objects of the same call with none, and reports the ground
// that's left.

import arrangement { Extension, Gap, Placement, Point, Rectangle }
import ./helpers/checks { extend_and_check }
import ./helpers/clump_lattices { close_columns, pairs }
import ./helpers/generated { AnyThing, AnyTile, Quarters, SmallRadius, Tens, things_from }
import ./helpers/grids { Wobble, bed, checkerboard, posts }
import ./helpers/plots { Plot, at, box, is_among, square }
import ./helpers/results { has_gap_near }
import ./helpers/samples { Thing, meadow, moved_by, scatter, things }

// Expects the first objects of the full result, and a budget gap within 100 of each of the rest.
fn expect_first(count: Size, grown: Extension<Int>, full: Extension<Int>) {
  expect grown.placements == full.placements[..count] and grown.clumps == full.clumps
  for each in full.placements[count..] {
    expect has_gap_near(grown, each.object.position, 100, :budget)
  }
}

test "a checkerboard gets its first objects, and a budget gap at each other place" {
  full = extend_and_check(checkerboard.sample(), bed(), 1, 0.75)
  expect full.placements.size == 601 and full.gaps.is_empty()
  budget = each(0, 100, 600)
  grown = extend_and_check(checkerboard.sample(), bed(), 1, 0.75, budget: budget)
  expect_first(budget, grown, full)
  expect grown.gaps.all(gap => gap.reason is :budget)
  expect grown.clumps == List<List<Size>>.filled_by(20, i => [i])
}

test "a budget that's enough for the checkerboard changes nothing" {
  grown = extend_and_check(checkerboard.sample(), bed(), 1, 0.75, budget: each(601, 1_000_000))
  expect grown == extend_and_check(checkerboard.sample(), bed(), 1, 0.75)
}

test "a row spends its budget at both ends" {
  strip = box(-1050, -15, 1350, 15)
  full = extend_and_check(posts.sample(), strip, 1, 0.75)
  grown = extend_and_check(posts.sample(), strip, 1, 0.75, budget: 5)
  expect grown.placements.map(each => each.object.position.x) == [400, -100, 500, -200, -300]
  expect full.placements.size == 20
  expect_first(5, grown, full)
}

test "the demo's meadow keeps its gaps if the budget is just enough, and stops short if it isn't" {
  sample = moved_by(meadow(), 4900, 3300)
  field = box(0, 0, 10000, 7000)
  full = extend_and_check(sample, field, 1, 0.75)
  expect full.placements.size == 256 and full.gaps.size == 4
  expect extend_and_check(sample, field, 1, 0.75, budget: 256) == full

  grown = extend_and_check(sample, field, 1, 0.75, budget: 99)
  expect grown.placements == full.placements[..99] and grown.placements[98].planting == 42
  expect grown.gaps.any(gap => gap.reason is :budget)
}

test "edge gaps stay as they are if the budget is just enough" {
  plot = box(-1020, -1020, 1620, 1220)
  full = extend_and_check(checkerboard.sample(), plot, 1, 0.0, margin: 6)
  expect full.placements.size == 505 and full.gaps.size == 96
  expect full.gaps.all(gap => gap.reason is :edge)
  expect extend_and_check(checkerboard.sample(), plot, 1, 0.0, margin: 6, budget: 505) == full
  expect_first(
    504,
    extend_and_check(checkerboard.sample(), plot, 1, 0.0, margin: 6, budget: 504),
    full,
  )
}

test "with no margin a budget cuts a pair, and the half that's held back is in a budget gap" {
  plot = box(-600, -600, 1600, 1600)
  full = extend_and_check(pairs(), plot, 1, 0.75)
  budget = each(0..32)
  grown = extend_and_check(pairs(), plot, 1, 0.75, budget: budget)
  expect full.placements.size == 32 and grown.placements == full.placements[..budget]
  for each in full.placements[budget..] {
    expect grown.gaps.any(gap => gap.reason is :budget and gap.area.has(each.object.position))
  }
}

test "with a margin a pair is held back whole, though that leaves one of the budget unspent" {
  plot = box(-600, -600, 1600, 1600)
  full = extend_and_check(pairs(), plot, 1, 0.75, margin: 0)
  budget = each(0..32)
  grown = extend_and_check(pairs(), plot, 1, 0.75, margin: 0, budget: budget)
  expect full.placements.size == 32 and grown.placements == full.placements[..budget / 2 * 2]
  for each in full.placements[budget / 2 * 2..] {
    expect grown.gaps.any(gap => gap.reason is :budget and gap.area.has(each.object.position))
  }
}

type Percent = Int where 0 <= it <= 110
type Margin = u8 where it <= 60

// Returns the first objects, but not part of a planting if they have to be whole.
fn first_of(full: Extension<Int>, budget: Size, must_be_whole: Bool) -> List<Placement<Int>> {
  next = full.placements.get(budget) else return copy full.placements
  full.placements[..budget].filter(each => not must_be_whole or each.planting != next.planting)
}

fn overlap(a: Gap, b: Gap) -> Bool {
  max(a.area.low.x, b.area.low.x) <= min(a.area.high.x, b.area.high.x)
    and max(a.area.low.y, b.area.low.y) <= min(a.area.high.y, b.area.high.y)
}

// The budget is a share of what the call gives with none. Returns the result, and what it lacks.
fn extend_and_compare(
  sample: [Thing],
  plot: Plot,
  seed: Int,
  allowed: Quarters,
  others: [Thing],
  margin: Margin?,
  share: Percent,
) -> (Extension<Int>, List<Thing>) {
  (max_error, width) = (F64(allowed) / 4.0, margin.map(each => Int(each)))
  full = extend_and_check(sample, plot, seed, max_error, others, width)
  budget = full.placements.size * share / 100
  grown = extend_and_check(sample, plot, seed, max_error, others, width, budget)
  expect grown.placements == first_of(full, budget, must_be_whole: margin is not none)
  expect grown.clumps == full.clumps
  if full.placements.size <= budget { expect grown == full }
  for i, gap in grown.gaps { expect not grown.gaps[..i].any(other => overlap(gap, other)) }

  // A spot that's over the limit is a gap at once, and nothing that comes later changes it.
  refused = grown.gaps.filter(gap => gap.best_error is not none)
  expect refused == full.gaps.filter(gap => gap.best_error is not none).first_items(refused.size)

  (grown, full.placements[grown.placements.size..].map(each => each.object))
}

type Rows = List<AnyThing> where it.size <= 40

test "any budget gives the first objects, for any sample, region and neighbors" (
  rows: Rows,
  others: Rows,
  corners: List<(Tens, Tens)>,
  allowed: Quarters,
  margin: Margin?,
  share: Percent,
  seed: u8,
) {
  set_time_limit(120s)
  sample = things_from(rows)
  if sample.all(object => object.position == sample[0].position) { return }
  plot = Plot { outline: corners.map(((x, y)) => at(x * 25, y * 25)) }
  (grown, lost) =
    extend_and_compare(sample, plot, seed, allowed, things_from(others), margin, share)
  expect grown.gaps.any(gap => gap.reason is :budget) == not lost.is_empty()
}

test "any budget gives a meadow's first objects, and a budget gap near each one that it holds back" (
  is_scatter: Bool,
  allowed: Quarters,
  margin: Margin?,
  share: Percent,
  seed: u8,
) {
  set_time_limit(120s)
  sample = if is_scatter { scatter() } else { meadow() }
  (grown, lost) = extend_and_compare(sample, square(1900), seed, allowed, [], margin, share)
  areas = grown.gaps.filter(gap => gap.reason is :budget).map(gap => gap.area)
  expect areas.is_empty() == lost.is_empty()

  // No clump is 500 wide, and in a scatter each is one object.
  reach = if is_scatter { 0 } else { 500 }
  for object in lost {
    Point { x, y } = object.position
    expect areas.any(area => {
      area.low.x - reach <= x <= area.high.x + reach
        and area.low.y - reach <= y <= area.high.y + reach
    })
  }
}

type Beyond = Int where 0 <= it <= 300

test "in any grid or row within 2%, each object that's held back has a budget gap within a step" (
  kinds: AnyTile,
  wobbles: [[(Wobble, Wobble); 7]; 7]?,
  is_row: Bool,
  beyond: [Beyond; 4],
  boulder: (Tens, Tens, SmallRadius),
  allowed: Quarters,
  margin: Margin?,
  share: Percent,
  seed: u8,
) {
  set_time_limit(120s)
  var grid = kinds.grid()
  if is_row { grid.rows = 1 }
  sample = grid.by_hand((i, k) => wobbles.map(all => all[i][k]) else (0, 0))
  plot =
    box(-beyond[0], -beyond[1], kinds.width * 200 + beyond[2], (grid.rows - 1) * 100 + beyond[3])
  others = things([("boulder", boulder.0 * 50, boulder.1 * 50, u16(boulder.2))])
  (grown, lost) = extend_and_compare(sample, plot, seed, allowed, others, margin, share)
  for object in lost { expect has_gap_near(grown, object.position, 100, :budget) }
}

test "in an exact lattice of clumps, each object that's held back is in a budget gap" (
  beyond: [Beyond; 2],
  margin: Margin?,
  share: Percent,
  seed: u8,
) {
  set_time_limit(120s)
  sample = close_columns(nut: at(0, 12)).sample()
  plot = box(-50, -50, 450 + beyond[0], 650 + beyond[1] / 2)
  (grown, lost) = extend_and_compare(sample, plot, seed, 3, [], margin, share)
  for object in lost {
    expect grown.gaps.any(gap => gap.reason is :budget and gap.area.has(object.position))
  }
}

// The boulder takes one place beside the sample, and the margin takes the top and bottom rows.
test "the gaps that were found before the budget ran out keep their reasons" {
  sample = checkerboard.sample()
  plot = box(-50, -110, 3050, 410)
  boulder = things([("boulder", 600, 100, 30)])
  max_error = each(0.0, 0.75)
  full = extend_and_check(sample, plot, 1, max_error, boulder, margin: 0)
  grown = extend_and_check(sample, plot, 1, max_error, boulder, margin: 0, budget: 50)
  early = full.gaps.filter(gap => gap.area.high.x < 1000)
  expect early.any(gap => gap.reason is :no_room) and early.any(gap => gap.reason is :edge)
  expect grown.gaps.filter(gap => gap.area.high.x < 1000) == early
  expect grown.gaps.all(gap => gap.area.low.x < 2200 or gap.reason is :budget)
}

test "a budget stops a distant patch too" {
  sample = checkerboard.sample()
  plot = box(9000, 9000, 9999, 9999)
  (grown, lost) = extend_and_compare(sample, plot, 1, 3, [], each(none, some(0)), each(0, 1, 50))
  expect not lost.is_empty()
    and lost.all(object => has_gap_near(grown, object.position, 100, :budget))
}

test "no budget gap is wholly outside the region, or among the sample's own objects" {
  grown = extend_and_check(meadow(), square(1500), each(1, 2), 0.75, budget: each(0..20))
  centers = meadow().map(object => object.position)
  for gap in grown.gaps {
    Rectangle { low, high } = gap.area
    expect max(low.x, low.y) <= 1500 and min(high.x, high.y) >= -1500
    corners = box(low.x, low.y, high.x, high.y).outline
    expect not corners.all(corner => is_among(corner, centers))
  }
}

// Without its first bolt the sample is no lattice, and its spots are wide. Then at a budget of 4,
// one that hasn't had its turn has one pair's nut, and lacks another's.
test "an edge gap isn't laid over a budget gap" {
  sample = moved_by(close_columns(nut: at(0, 30)).sample(), 0, 60)
  grown = extend_and_check(
    sample[each(0, 1)..],
    box(-30, -50, 470, 900),
    1,
    0.75,
    margin: 30,
    budget: each(0..8),
  )
  for i, gap in grown.gaps { expect not grown.gaps[..i].any(other => overlap(gap, other)) }
}
