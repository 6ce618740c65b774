// Tests that a margin nudges a hand-placed grid or row, and otherwise stops it short.

import ./helpers/checks { extend_and_check }
import ./helpers/generated { AnyTile }
import ./helpers/grids { Grid, Wobble, checkerboard, posts }
import ./helpers/plots { Plot, at, box }
import ./helpers/results { has_gap_near }

// The last column is 14 from the edge and needs 15, and the sample's spacing lets it move by 1.
test "a hand-placed grid is nudged to fit a margin" {
  sample = checkerboard.with_one_moved(1)
  plot = box(-50, -50, 914, 350)
  grown = extend_and_check(sample, plot, each(1, 2), 0.75, margin: 0)
  expect checkerboard.expect_losses_shown(plot, sample, grown)
    .all(place => place.x == 900 and has_gap_near(grown, place, 100, :edge))
  expect grown.placements.any(each => each.object.position.x == 899)
}

test "a hand-placed row doesn't bend to follow a slanting edge" {
  sample = Grid { ..posts, columns: 5 }.by_hand((i, _) => (0, [0, 1, 0, -1, 0][i]))
  plot = Plot { outline: [at(-50, -60), at(3450, 10), at(3450, 100), at(-50, 100)] }
  grown = extend_and_check(sample, plot, each(1, 2), 0.75, margin: 0)
  expect grown.placements.size >= 18
  expect grown.placements.all(each => each.object.position.y <= 12)
}

type Beyond = Int where 0 <= it <= 300
type Margin = u8 where it <= 120

test "any square grid within 2% keeps its order under a margin, with an edge gap at each place that's too near the edge" (
  kinds: AnyTile,
  wobbles: [[(Wobble, Wobble); 7]; 7],
  beyond: [Beyond; 4],
  margin: Margin,
  seed: u8,
) {
  set_time_limit(120s)
  grid = kinds.grid()
  sample = grid.by_hand((i, k) => if i + k == 0 { (0, 0) } else { wobbles[i][k] })
  plot = box(-beyond[0], -beyond[1], kinds.width * 200 + beyond[2], kinds.height * 200 + beyond[3])
  grown = extend_and_check(sample, plot, seed, each(0.0, 0.3, 0.75), margin: Int(margin))
  grid.expect_in_order(grown)

  // A nudge and the error in the step can each bring a place in by up to 12.
  for place in grid.expect_losses_shown(plot, sample, grown) {
    expect plot.has_disc(place, max(15 + Int(margin) - 24, 0))
      or has_gap_near(grown, place, 100, :edge)
  }
}
