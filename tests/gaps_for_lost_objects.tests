// Tests that a grid never loses an object without a gap to say where.

import ./helpers/checks { extend_and_check }
import ./helpers/generated { AnyTile }
import ./helpers/grids { Grid, Wobble, accents, bed, checkerboard, posts, stripes }
import ./helpers/plots { Plot, at, box }
import ./helpers/results { has_gap_near, is_near }
import ./helpers/samples { things }

test "a checkerboard with one tulip moved has an object or a gap at each place" {
  set_time_limit(120s)
  sample = checkerboard.with_one_moved(1)
  grown = extend_and_check(sample, bed(), each(1..=20), each(0.3, 0.75, 1.0))
  _ = checkerboard.expect_losses_shown(bed(), sample, grown)
}

test "a gap shows where a boulder takes an object's place, at any limit" {
  sample = checkerboard.with_one_moved(each(0, 1))
  plot = box(-50, -50, 950, 350)
  boulder = things([("boulder", 700, 100, 30)])
  grown = extend_and_check(sample, plot, 1, each(0.3, 0.75, 1.0), boulder)
  expect checkerboard.expect_losses_shown(plot, sample, grown) == [at(700, 100)]
  expect grown.gaps.all(gap => gap.reason is :no_room and is_near(gap, at(700, 100), 100))
}

// The sample's ferns are never under 204 apart, though the grid repeats at 200.
test "a gap shows where the sample's own spacing leaves no room" {
  grid = Grid { ..accents, tile: [["tulip", "tulip"], ["tulip", "fern"]] }
  sample = grid.by_hand((i, k) => if i * k % 2 == 1 { (2 * i - 4, 2 * k - 4) } else { (0, 0) })
  grown = extend_and_check(sample, bed(), 1, 0.75)
  lacking = grid.expect_losses_shown(bed(), sample, grown)
  expect not lacking.is_empty()
  for gap in grown.gaps {
    expect gap.reason is :no_room and lacking.any(place => is_near(gap, place, 100))
  }
}

// Most objects are off to the right and down, so the places seem to be too.
test "a place on the region's very edge has its object or a gap" {
  sample = checkerboard.by_hand((i, k) => ((i * i + k) % 3, (i + k * k) % 3))
  plot = box(0, 0, 1000, 600)
  _ = checkerboard.expect_losses_shown(
    plot,
    sample,
    extend_and_check(sample, plot, each(1, 2), 0.75),
  )
}

test "what grows beyond the gaps of a strict limit is in its place" {
  sample = stripes.by_hand((i, k) => ((i * i + k) % 5 - 2, (i + k * k) % 5 - 2))
  _ = stripes.expect_losses_shown(bed(), sample, extend_and_check(sample, bed(), each(1, 2), 0.0))
}

test "a grid keeps in step beyond a boulder that blocks the whole bed" {
  sample = checkerboard.with_one_moved(each(0, 1))
  plot = box(-2050, -50, 450, 350)
  boulder = things([("boulder", -900, 150, 800)])
  grown = extend_and_check(sample, plot, each(1, 2), each(0.3, 0.75, 1.0), boulder)
  expect checkerboard.expect_losses_shown(plot, sample, grown)
    .all(place => -1700 <= place.x <= -100)
}

// The spots of one column are all between places, and the last column is beyond them.
test "a small grid keeps in step to the region's far corner at a limit of 0" {
  grid = Grid { tile: [["tulip"]], columns: 3, rows: 3 }
  sample = grid.by_hand((i, k) => ([0, -1, 1][i], if (i, k) == (0, 2) { -2 } else { 0 }))
  plot = box(-200, 0, 200, 351)
  _ = grid.expect_losses_shown(plot, sample, extend_and_check(sample, plot, 89, 0.0))
}

// The last column is 14 from the edge and needs 15, and the sample's spacing lets it move by 1.
test "a hand-placed grid is nudged to fit a margin" {
  sample = checkerboard.with_one_moved(1)
  plot = box(-50, -50, 914, 350)
  grown = extend_and_check(sample, plot, each(1, 2), 0.75, margin: 0)
  expect checkerboard.expect_losses_shown(plot, sample, grown)
    .all(place => place.x == 900 and has_gap_near(grown, place, 100, :edge))
  expect grown.placements.any(each => each.object.position.x == 899)
}

test "an exact grid isn't nudged to fit a margin, even if every other column is a little off" {
  sample = Grid { tile: [["dot"]], columns: 5, rows: 5 }.by_hand((i, _) => (i % 2 * 3, 0))
  grown = extend_and_check(sample, box(-50, -50, 917, 450), each(1, 2), 0.75, margin: 0)
  expect grown.placements.size == 20 and has_gap_near(grown, at(903, 200), 100, :edge)
}

test "a hand-placed row doesn't bend to follow a slanting edge" {
  sample = Grid { ..posts, columns: 5 }.by_hand((i, _) => (0, [0, 1, 0, -1, 0][i]))
  plot = Plot { outline: [at(-50, -60), at(3450, 10), at(3450, 100), at(-50, 100)] }
  grown = extend_and_check(sample, plot, each(1, 2), 0.75, margin: 0)
  expect grown.placements.size >= 18
  expect grown.placements.all(each => each.object.position.y <= 12)
}

type Beyond = Int where 0 <= it <= 300
type Place = Int where -300 <= it <= 900
type Girth = u8 where it <= 120

// An edge is on a column of places as often as it's between two. The first object stays on its
// place, since if they all moved alike, the sample would be an exact grid with other places.
test "any square grid within 2% has an object or a gap at each place, at any limit" (
  kinds: AnyTile,
  wobbles: [[(Wobble, Wobble); 7]; 7],
  edges: [(Beyond, Bool); 4],
  boulders: [(Place, Place, Girth); 2],
  seed: u8,
) {
  set_time_limit(120s)
  grid = kinds.grid()
  sample = grid.by_hand((i, k) => if i + k == 0 { (0, 0) } else { wobbles[i][k] })
  beyond = edges.map(((far, is_on_places)) => if is_on_places { far / 100 * 100 } else { far })
  plot = box(-beyond[0], -beyond[1], kinds.width * 200 + beyond[2], kinds.height * 200 + beyond[3])
  others = things(boulders.map(((x, y, radius)) => ("boulder"[..], x, y, u16(radius))))
  grown = extend_and_check(sample, plot, seed, each(0.0, 0.1, 0.3, 0.75, 1.0), others)
  _ = grid.expect_losses_shown(plot, sample, grown)
}

test "any square grid within 2% keeps its order under a margin, with an edge gap at each place that's too near the edge" (
  kinds: AnyTile,
  wobbles: [[(Wobble, Wobble); 7]; 7],
  beyond: [Beyond; 4],
  margin: Girth,
  seed: u8,
) {
  set_time_limit(120s)
  grid = kinds.grid()
  sample = grid.by_hand((i, k) => if i + k == 0 { (0, 0) } else { wobbles[i][k] })
  plot = box(-beyond[0], -beyond[1], kinds.width * 200 + beyond[2], kinds.height * 200 + beyond[3])
  grown = extend_and_check(sample, plot, seed, each(0.0, 0.3, 0.75), margin: Int(margin))
  grid.expect_in_order(grown)

  // A nudge and the error in the step can each bring a place in by up to 12.
  for place in grid.expect_losses_shown(plot, sample, grown) {
    expect plot.has_disc(place, max(15 + Int(margin) - 24, 0))
      or has_gap_near(grown, place, 100, :edge)
  }
}
