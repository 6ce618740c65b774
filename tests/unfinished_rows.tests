// Tests that a grid is still one when a row or a column at its edge is unfinished.

import ./helpers/checks { extend_and_check }
import ./helpers/generated { AnyTile }
import ./helpers/grids { Grid, Wobble, accents }
import ./helpers/plots { box }
import ./helpers/samples { cells, numbered }

test "a short last row is no clump, and doesn't shuffle the kinds" {
  set_time_limit(120s)
  count = each(30..=36)
  grid = Grid { ..accents, down: 150 }
  sample =
    numbered(List.filled_by(count, n => grid.object_at(n % 6, n / 6, (n % 5 - 2, n % 3 - 1))))
  plot = box(-1050, -1100, 1650, 1700)
  grown = extend_and_check(sample, plot, each(1..=20), 0.75)
  bare = grid.expect_kept(plot, sample, grown)
  expect grown.clumps.size == count and grown.placements.size + bare.size == 513 - count
  expect bare.is_empty() or count is 32 | 33
}

type Down = Int where 100 <= it <= 300
type Side = top | bottom | left | right

// The full rows have two whole repeats and the start of a third, and are too long to be clumps.
// `is_placed` says which objects the unfinished one has, wherever they are along it.
test "any grid keeps its order and reports its losses, with any unfinished row or column" (
  kinds: AnyTile,
  down: Down,
  wobbles: [[(Wobble, Wobble); 9]; 9]?,
  side: Side,
  is_placed: [Bool; 7],
  seed: u8,
) {
  set_time_limit(120s)
  grid = Grid { ..kinds.grid(), down }
  (columns, rows) = (max(grid.columns, 5), grid.rows)
  var placed = cells(columns, rows, :by_rows)
  for n in 0..if side is :top | :bottom { columns } else { rows } {
    if not is_placed[n] { continue }
    placed.push(match side {
      :top => (n, -1)
      :bottom => (n, rows)
      :left => (-1, n)
      :right => (columns, n)
    })
  }

  sample =
    placed.map(((i, k)) => grid.object_at(i, k, wobbles.map(all => all[i + 1][k + 1]) else (0, 0)))
  plot = box(-450, -7 * down / 2, 1050, 19 * down / 2)
  grown = extend_and_check(sample, plot, seed, 0.75)
  expect grown.clumps.size == sample.size
  expect grid.expect_kept(plot, sample, grown).size <= 20
}
