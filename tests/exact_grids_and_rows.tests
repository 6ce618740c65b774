// Tests that an exact grid or row carries on as it began, however long its repeat is.

import ./helpers/checks { extend_and_check }
import ./helpers/clump_lattices { ClumpLattice }
import ./helpers/generated { AnyTile, Kind, names_of }
import ./helpers/grids { Grid, Tile, accents, posts, small_checkerboard, stripes }
import ./helpers/plots { Plot, at, box }
import ./helpers/results { objects_of }
import ./helpers/samples { Thing, things, without_payloads }

// Its objects have a radius of 10, and are listed row by row.
fn small_grid(tile: Tile, columns: Size, rows: Size, origin: u8 = 0) -> Grid {
  Grid { tile, columns, rows, sizes: [[10]], origin: at(origin, origin), listing: :by_rows }
}

fn expect_carried_on(grid: Grid, plot: Plot, seed: Int) {
  grown = extend_and_check(grid.sample(), plot, seed, 0.75)
  grid.expect_filled(plot, grid.sample(), grown)
  expect grown.gaps.all(gap => gap.reason is :no_match)
}

test "a border of two tulips and a fern keeps its order" {
  expect_carried_on(small_grid(stripes.tile, 7, 1), box(-1500, -20, 1900, 20), each(1, 2))
}

test "a grid keeps an accent at every other place of every other row" {
  expect_carried_on(small_grid(accents.tile, 5, 5), box(-600, -600, 1000, 1000), each(1, 2))
}

test "any tile that's repeated across and down carries on" (kinds: AnyTile, origin: u8, seed: u8) {
  set_time_limit(120s)
  Grid { tile, columns, rows, .. } = kinds.grid()
  expect_carried_on(small_grid(tile, columns, rows, origin), box(-300, -300, 1000, 1000), seed)
}

test "any run of kinds that's repeated along a row carries on" (
  kinds: [Kind; 6],
  origin: u8,
  seed: u8,
) {
  set_time_limit(120s)
  length = each(2..=6)
  row = small_grid([names_of(kinds[..length])], 2 * length + 1, 1, origin)
  expect_carried_on(row, box(-1500, origin, 1900, origin), seed)
}

// These are nearly plain lattices, but their wobbles are part of the pattern.
test "an exact pattern whose every other column is a little off carries on exactly" {
  set_time_limit(120s)
  (across, down) = each((1, 0), (0, -1), (3, 3), (4, 4), (0, 5), (6, 6), (8, 8), (-10, -12))
  grid = small_grid([["dot"]], each(5, 6), 5)
  plot = box(-450, -450, 850, 850)
  sample = staggered(without_payloads(grid.sample()), across, down)
  grown = extend_and_check(sample, plot, each(1, 2), 0.75).placements.map(each => each.object)
  expect Set.of(sample + grown) == Set.of(staggered(grid.objects_in(plot), across, down))
}

test "an exact pattern carries on exactly when its repeat is no whole number of steps" {
  sample = List.filled_by(30, n => Thing {
    kind: "dot",
    position: at(n % 6 / 2 * 201 + n % 2 * 98, n / 6 * 100),
    radius: 10,
    payload: 0,
  })

  grown = extend_and_check(sample, box(-50, -50, 8190, 450), each(1, 2), 0.75)
  expect grown.placements.size == 82 * 5 - 30 and grown.gaps.is_empty()
  expect grown.placements.all(each => each.object.position.x % 201 is 0 | 98)
}

fn staggered(objects: [Thing], across: Int, down: Int) -> List<Thing> {
  objects.map(object => {
    odd = (object.position.x / 100).floor_mod(2)
    Thing {
      ..object,
      position: at(object.position.x + odd * across, object.position.y + odd * down),
    }
  })
}

// The corner is almost a whole step from the last column and from the last row.
test "a lattice gets no stray in the region's corner" {
  expect_carried_on(small_grid([["dot"]], 3, 3, origin: 1), box(-300, -300, 1000, 1000), 28)
}

test "a checkerboard carries on in every direction, without a flaw" {
  plot = box(-700, -700, 1200, 1200)
  grown = extend_and_check(small_checkerboard.sample(), plot, each(1, 2, 3), 0.75)
  expect grown.gaps.is_empty() and grown.placements.size == 20 * 20 - 20
  small_checkerboard.expect_filled(plot, small_checkerboard.sample(), grown)
}

test "a row carries on along a strip" {
  grown = extend_and_check(Grid { ..posts, sizes: [[10]] }.sample(), box(0, -10, 900, 10), 1, 0.75)
  expect grown.placements.map(placement => placement.object.position)
    == List.filled_by(6, i => at(400 + i * 100, 0))
}

type Step = Int where 60 <= it <= 140
type Slant = Int where -30 <= it <= 30

test "a lattice of any proportions and slant carries on without a hole" (
  across: Step,
  down: Step,
  slant: Slant,
  seed: u8,
) {
  clump = things([("dot", 0, 0, 10)])
  lattice = ClumpLattice {
    clump,
    across: at(across, 0),
    down: at(slant, down),
    columns: 5,
    rows: 5,
  }

  plot = box(-200, -200, 700, 700)
  expect objects_of(extend_and_check(lattice.sample(), plot, seed, 0.75)) == lattice.rest_of(plot)
}
