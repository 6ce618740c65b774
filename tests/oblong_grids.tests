// Tests that a grid whose rows are far apart keeps in step.

import ./helpers/checks { extend_and_check }
import ./helpers/generated { Kind, names_of }
import ./helpers/grids { Grid, Tile, accents }
import ./helpers/plots { box }
import ./helpers/samples { things }

test "an oblong grid keeps its order beyond a boulder that blocks the whole bed" {
  grid = Grid { ..accents, columns: 7, rows: 7, down: 300, listing: :by_rows }
  sample = grid.sample()
  plot = box(-50, -3750, 650, 1950)
  grown = extend_and_check(sample, plot, each(1..=5), 0.75, things([("boulder", 300, -1500, 1200)]))
  expect grid.expect_kept(plot, sample, grown).all(place => -2700 <= place.y <= -300)
}

type Down = Int where 100 <= it <= 300
type Girth = u16 where it <= 1200

test "any oblong grid keeps its order and reports its losses, beyond any boulder" (
  kinds: [[Kind; 3]; 3],
  down: Down,
  girth: Girth,
  seed: u8,
) {
  set_time_limit(120s)
  tile = kinds[..].map(row => names_of(row))
  grid = Grid { tile, columns: 7, rows: 7, down, listing: :by_rows }
  sample = grid.sample()
  plot = box(-50, -39 * down / 2, 650, 13 * down / 2)
  boulder = things([("boulder", 300, -100 - Int(girth), girth)])
  grown = extend_and_check(sample, plot, seed, each(0.0, 0.75), boulder)
  _ = grid.expect_kept(plot, sample, grown)
}

test "rows that are far apart stay straight and in step" {
  tile: Tile = [["tulip"], ["fern"]]
  grid = Grid {
    tile,
    columns: 7,
    rows: 3,
    sizes: [[10]],
    across: 250,
    down: 700,
    listing: :by_rows,
  }

  plot = box(-4000, -4200, 5750, 5600)
  grown = extend_and_check(grid.sample(), plot, 1, 0.75)
  expect grown.placements.size == 40 * 15 - 21
  grid.expect_filled(plot, grid.sample(), grown)
}
