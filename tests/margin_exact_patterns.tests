// Tests that a margin stops an exact pattern short, and otherwise leaves it as it is.

import arrangement { Extension }
import ./helpers/checks { extend_and_check }
import ./helpers/clump_lattices { ClumpLattice, close_columns, square_of }
import ./helpers/generated { AnyTile }
import ./helpers/grids { Grid, checkerboard, posts, stripes }
import ./helpers/plots { Plot, at, box }
import ./helpers/results { has_gap_near, objects_of }
import ./helpers/samples { Thing, things, without_payloads }

fn expect_grid_cut_short(
  grid: Grid,
  plot: Plot,
  margin: Int,
  max_error: F64,
  seed: Int,
) -> Extension<Int> {
  sample = without_payloads(grid.sample())
  rest = grid.rest_of(plot, sample).map(object => List.filled(1, object))
  expect_just_what_fits(sample, rest, plot, margin, max_error, seed)
}

fn expect_clumps_cut_short(
  lattice: ClumpLattice,
  plot: Plot,
  margin: Int,
  max_error: F64,
  seed: Int,
) -> Extension<Int> {
  expect_just_what_fits(lattice.sample(), lattice.clumps_in(plot), plot, margin, max_error, seed)
}

// `rest` has the clumps that belong in the plot, apart from the sample's. Expects just those that
// fit, and an edge gap within a step of each object that's in the plot and was left out.
fn expect_just_what_fits(
  sample: [Thing],
  rest: [List<Thing>],
  plot: Plot,
  margin: Int,
  max_error: F64,
  seed: Int,
) -> Extension<Int> {
  grown = extend_and_check(sample, plot, seed, max_error, margin: margin)
  var expected = Set<Thing>()
  for clump in rest {
    if clump.all(object => plot.has_disc(object.position, object.radius + margin)) {
      expected.extend(clump)
    } else {
      for object in clump {
        expect not plot.has(object.position) or has_gap_near(grown, object.position, 100, :edge)
      }
    }
  }

  expect objects_of(grown) == expected
  grown
}

test "a row fills a strip that's just wide enough, and gives edge gaps in a narrower one" {
  (half, count) = each((15, 20), (14, 0))
  grown = expect_grid_cut_short(posts, box(-1050, -half, 1350, half), 0, 0.75, 1)
  expect grown.placements.size == count
}

test "a row keeps its places and its order beyond a long neck that's too narrow for it" {
  row = Grid { ..stripes, rows: 1 }
  plot = Plot { ..box(-50, -40, 2450, 40), holes: [box(750, 5, 1750, 90).outline] }
  _ = expect_grid_cut_short(row, plot, 0, each(0.0, 0.75), each(1, 2))
}

test "an object that had only what was left out to go by reports no error" {
  grown = expect_grid_cut_short(checkerboard, box(450, -700, 2450, 900), 700, 0.0, 1)
  expect grown.placements[0].error is none and grown.gaps.all(gap => gap.reason is :edge)
}

// A row of clumps isn't grown by its places, so a spot may have a share in two.
test "a place that loses its object has an edge gap, even if its spot has another object" {
  row = ClumpLattice { ..close_columns(nut: at(30, 0)), rows: 1 }
  plot = box(-50, -20, 500 + 10 * each(0..50), 20)
  grown = expect_clumps_cut_short(row, plot, 5, 0.75, 1)
  for i in 6..13 {
    if plot.has(at(i * 80, 0)) and not plot.has(at(i * 80 + 37, 0)) {
      expect grown.gaps.any(gap => gap.reason is :edge and gap.area.has(at(i * 80, 0)))
    }
  }
}

test "a lattice of close columns of clumps stops short, wherever the edge is" {
  set_time_limit(120s)
  plot = box(-50, -50, 600 + 20 * each(0..20), 650)
  grown = expect_clumps_cut_short(close_columns(nut: at(0, 12)), plot, 15, 0.75, 1)
  expect grown.gaps.all(gap => gap.reason is :edge)
}

type Margin = Int where 0 <= it <= 300
type Place = Int where -300 <= it <= 1100

// A slanting edge, and a post to keep clear of.
fn field(edges: [Place; 4], post: (Place, Place)) -> Plot {
  (x, y) = post
  Plot {
    outline: [
      at(-250, -250),
      at(900 + edges[0] / 4, edges[1] / 4 - 250),
      at(900 + edges[2] / 4, 900),
      at(-250, 700 + edges[3] / 4),
    ],
    holes: [[at(x, y), at(x + 3, y), at(x, y + 3)]],
  }
}

test "any exact grid stops short of any edge, with edge gaps alone" (
  kinds: AnyTile,
  edges: [Place; 4],
  post: (Place, Place),
  margin: Margin,
  seed: u8,
) {
  set_time_limit(120s)
  grown = expect_grid_cut_short(kinds.grid(), field(edges, post), margin, 0.75, seed)
  expect grown.gaps.all(gap => gap.reason is :edge)
}

test "a checkerboard stops short of any edge at a limit of 0, with edge gaps alone" (
  edges: [Place; 4],
  post: (Place, Place),
  margin: Margin,
  seed: u8,
) {
  set_time_limit(120s)
  grown = expect_grid_cut_short(checkerboard, field(edges, post), margin, 0.0, seed)
  expect grown.gaps.all(gap => gap.reason is :edge)
}

type Offset = Int where 8 <= it <= 25

// One nut can be lined up with the other, which would shift a clump to where it fits.
test "any exact lattice of clumps stops short of any edge, with edge gaps alone" (
  offsets: [Offset; 3],
  edges: [Place; 4],
  post: (Place, Place),
  margin: Margin,
  seed: u8,
) {
  set_time_limit(120s)
  clump =
    things([("bolt", 0, 0, 4), ("nut", offsets[0], 0, 2), ("nut", -offsets[1], offsets[2], 2)])
  (count, max_error) = each((3, 0.75), (5, 0.0))
  lattice = square_of(clump, 140, count)
  grown = expect_clumps_cut_short(lattice, field(edges, post), margin, max_error, seed)
  expect grown.gaps.all(gap => gap.reason is :edge)
}

test "an exact grid isn't nudged to fit a margin, even if every other column is a little off" {
  sample = Grid { tile: [["dot"]], columns: 5, rows: 5 }.by_hand((i, _) => (i % 2 * 3, 0))
  grown = extend_and_check(sample, box(-50, -50, 917, 450), each(1, 2), 0.75, margin: 0)
  expect grown.placements.size == 20 and has_gap_near(grown, at(903, 200), 100, :edge)
}
