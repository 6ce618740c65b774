// Tests that no part of the region is skipped in silence.

import arrangement { Extension }
import ./helpers/checks { extend_and_check, squared_distance }
import ./helpers/grids { Grid, posts, small_checkerboard }
import ./helpers/plots { Plot, at, box, square }
import ./helpers/results { is_in_gap, new_objects }
import ./helpers/samples { Thing, meadow, scatter, things }

// Expects each point of the plot to be in a gap or within `reach` of an object, or `gap_reach`
// beside a gap, where the nearest objects would have been. For the same reason, it may be twice as
// far by an edge.
fn expect_no_bare_ground(
  sample: [Thing],
  plot: Plot,
  grown: Extension<Int>,
  reach: Int,
  gap_reach: Int,
) {
  page = sample + new_objects(grown)
  for x in -3500..=3500 by 140 {
    for y in -3500..=3500 by 140 {
      if not plot.has(at(x, y)) or is_in_gap(at(x, y), grown) { continue }
      around = box(x - reach / 2, y - reach / 2, x + reach / 2, y + reach / 2)
      is_by_gap = around.outline.any(corner => is_in_gap(corner, grown))
      usual = if is_by_gap { gap_reach } else { reach }
      limit = if around.outline.all(corner => plot.has(corner)) { usual } else { 2 * usual }
      probe = Thing { ..sample[0], position: at(x, y) }
      expect page.any(object => squared_distance(probe, object) < limit * limit)
    }
  }
}

// The hole cuts one arm off.
fn crescent() -> Plot {
  Plot {
    outline: [at(-3500, -3500), at(3500, -2500), at(500, 0), at(3500, 3000), at(-3000, 3500)],
    holes: [[at(1000, 500), at(1600, 500), at(1100, 4000), at(400, 4000)]],
  }
}

// A spot that matched an empty part of the sample is bare too, so the reach is about two spots, or
// as far as a match sees. In a checkerboard, it's the middle of a square.
test "all the ground is near an object or in a gap, whatever the shape and the limit" {
  set_time_limit(120s)
  board = Grid { ..small_checkerboard, across: 400, down: 400 }.sample()
  (sample, reach, gap_reach) =
    each((meadow(), 900, 1650), (scatter(), 800, 1250), (board, 300, 300))
  plot = each(square(3500), crescent())
  grown = extend_and_check(sample, plot, each(1..=5), each(0.0, 0.2, 0.75, 1.0))
  expect_no_bare_ground(sample, plot, grown, reach, gap_reach)
}

// Nothing belongs between a grid's places, so margin_exact_patterns.tests goes by those instead.
test "all the ground that a margin leaves bare is near an object or in a gap" {
  set_time_limit(120s)
  (sample, reach, gap_reach) = each((meadow(), 900, 1650), (scatter(), 800, 1250))
  plot = each(square(3500), crescent())
  grown =
    extend_and_check(sample, plot, each(1..=3), each(0.0, 0.2, 0.75), margin: each(0, 300, 2000))
  expect_no_bare_ground(sample, plot, grown, reach, gap_reach)
}

// No error can be measured there, so even the loosest limit doesn't help.
test "the ground beside a row is reported, with no error" {
  row = Grid { ..posts, sizes: [[10]] }.sample()
  plot = box(-400, -150, 700, 149)
  grown = extend_and_check(row, plot, each(1, 2), 1.0)
  expect grown.gaps.all(gap => gap.best_error is none and gap.reason is :no_match)
  for x in -400..=700 by 10 {
    expect is_in_gap(at(x, -100), grown) and is_in_gap(at(x, 100), grown)
  }
}

// About thirty spots are counted, and some of them match empty ground.
test "a scatter has gaps for lack of room under a boulder, even at the loosest limit" {
  boulder = things([("boulder", 3000, 0, 1500)])
  grown = extend_and_check(scatter(), square(5000), each(1..=5), 1.0, boulder)
  under = grown.gaps.filter(gap => box(2000, -1000, 4000, 1000).has(gap.area.center()))
  expect under.count(gap => gap.reason is :no_room) >= 10
}

test "no part of the region is left bare without a gap to say so" {
  grown = extend_and_check(scatter(), square(4000), 1, each(0.0, 0.2, 0.75))
  page = scatter() + new_objects(grown)
  for x in -3500..=3500 by 250 {
    for y in -3500..=3500 by 250 {
      probe = things([("probe", x, y, 0)])[0]
      marks = page + things(
        grown.gaps.map(gap => ("gap"[..], gap.area.center().x, gap.area.center().y, u16(0)))
      )
      expect marks.any(mark => squared_distance(probe, mark) < 700 * 700)
    }
  }
}
