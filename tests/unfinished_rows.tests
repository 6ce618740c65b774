// Tests oblong grids, and that a grid is still one when a row or a column at its edge is
// unfinished.

import arrangement { Extension, Point }
import ./helpers/checks { extend_and_check }
import ./helpers/generated { AnyTile, Kind, names_of }
import ./helpers/grids { Grid, Wobble, accents }
import ./helpers/plots { Plot, box }
import ./helpers/samples { Thing, cells, numbered, things }

// Expects one object of the right kind at each place, or a gap, and returns the places with none.
fn expect_kept(grid: Grid, plot: Plot, sample: [Thing], grown: Extension<Int>) -> List<Point> {
  grid.expect_in_order(grown)
  grid.expect_one_to_a_place(sample, grown)
  grid.expect_losses_shown(plot, sample, grown)
}

test "a short last row is no clump, and doesn't shuffle the kinds" {
  set_time_limit(120s)
  count = each(30..=36)
  grid = Grid { ..accents, down: 150 }
  sample =
    numbered(List.filled_by(count, n => grid.object_at(n % 6, n / 6, (n % 5 - 2, n % 3 - 1))))
  plot = box(-1050, -1100, 1650, 1700)
  grown = extend_and_check(sample, plot, each(1..=20), 0.75)
  bare = expect_kept(grid, plot, sample, grown)
  expect grown.clumps.size == count and grown.placements.size + bare.size == 513 - count
  expect bare.is_empty() or count is 32 | 33
}

type Down = Int where 100 <= it <= 300
type Side = top | bottom | left | right

// The full rows have two whole repeats and the start of a third, and are too long to be clumps.
// `is_placed` says which objects the unfinished one has, wherever they are along it.
test "any grid keeps its order and reports its losses, with any unfinished row or column" (
  kinds: AnyTile,
  down: Down,
  wobbles: [[(Wobble, Wobble); 9]; 9]?,
  side: Side,
  is_placed: [Bool; 7],
  seed: u8,
) {
  set_time_limit(120s)
  grid = Grid { ..kinds.grid(), down }
  (columns, rows) = (max(grid.columns, 5), grid.rows)
  var placed = cells(columns, rows, :by_rows)
  for n in 0..if side is :top | :bottom { columns } else { rows } {
    if not is_placed[n] { continue }
    placed.push(match side {
      :top => (n, -1)
      :bottom => (n, rows)
      :left => (-1, n)
      :right => (columns, n)
    })
  }

  sample =
    placed.map(((i, k)) => grid.object_at(i, k, wobbles.map(all => all[i + 1][k + 1]) else (0, 0)))
  plot = box(-450, -7 * down / 2, 1050, 19 * down / 2)
  grown = extend_and_check(sample, plot, seed, 0.75)
  expect grown.clumps.size == sample.size
  expect expect_kept(grid, plot, sample, grown).size <= 20
}

test "an oblong grid keeps its order beyond a boulder that blocks the whole bed" {
  grid = Grid { ..accents, columns: 7, rows: 7, down: 300, listing: :by_rows }
  sample = grid.sample()
  plot = box(-50, -3750, 650, 1950)
  grown = extend_and_check(sample, plot, each(1..=5), 0.75, things([("boulder", 300, -1500, 1200)]))
  expect expect_kept(grid, plot, sample, grown).all(place => -2700 <= place.y <= -300)
}

type Girth = u16 where it <= 1200

test "any oblong grid keeps its order and reports its losses, beyond any boulder" (
  kinds: [[Kind; 3]; 3],
  down: Down,
  girth: Girth,
  seed: u8,
) {
  set_time_limit(120s)
  tile = kinds[..].map(row => names_of(row))
  grid = Grid { tile, columns: 7, rows: 7, down, listing: :by_rows }
  sample = grid.sample()
  plot = box(-50, -39 * down / 2, 650, 13 * down / 2)
  boulder = things([("boulder", 300, -100 - Int(girth), girth)])
  grown = extend_and_check(sample, plot, seed, each(0.0, 0.75), boulder)
  _ = expect_kept(grid, plot, sample, grown)
}
