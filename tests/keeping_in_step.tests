// Tests that growth carries on from what's on the page. An exact checkerboard shows any seam, since
// there's only one right answer.

import arrangement { Point }
import ./helpers/checks { extend_and_check }
import ./helpers/grids { Grid, checkerboard, expect_checkerboard, small_checkerboard }
import ./helpers/plots { Plot, at, box }
import ./helpers/results { new_objects }
import ./helpers/samples { without_payloads }

// The others are out of step with the sample, and at the far end from the region's first corner.
test "growth starts beside the others, and keeps in step with them" {
  origin = at(9037, 9061)
  others = Grid { ..small_checkerboard, origin }.sample()
  placed = expect_checkerboard(box(8000, 9000, 9036, 9400), origin, each(1, 2), others)
  expect placed[..4].all(point => point.x == 8937)
}

test "a region that's a little way from the sample keeps in step with it" {
  _ = expect_checkerboard(box(-900, -700, each(-10, -50, -100), 1000), at(0, 0), each(1, 2))
}

test "the far side of a pond keeps in step with the near side" {
  pond = box(550, -450, 1250, 750)
  plot = Plot { ..box(0, -800, 1800, 1100), holes: [pond.outline] }
  _ = expect_checkerboard(plot, at(0, 0), each(1, 2))
}

type Beyond = Int where 0 <= it <= 700

test "a checkerboard fills any rectangle around it, wherever the edges fall" (
  beyond: [Beyond; 4],
  seed: u8,
) {
  set_time_limit(120s)
  plot = box(-beyond[0], -beyond[1], 400 + beyond[2], 300 + beyond[3])
  _ = expect_checkerboard(plot, at(0, 0), seed)
}

test "the far side of a narrow path keeps in step with the near side" {
  path = box(580, -2000, 639, 2000)
  plot = Plot { ..box(0, -300, 1400, 600), holes: [path.outline] }
  _ = expect_checkerboard(plot, at(0, 0), each(1, 2))
}

type Place = Int where 450 <= it <= 800
type Width = Int where 1 <= it <= 190
type Lean = Int where -400 <= it <= 400

test "a checkerboard keeps in step across any path that's under two steps wide" (
  left: Place,
  width: Width,
  lean: Lean,
  seed: u8,
) {
  set_time_limit(120s)
  path: List<Point> = [
    at(left - lean, -2000),
    at(left - lean + width, -2000),
    at(left + lean + width, 2000),
    at(left + lean, 2000),
  ]

  _ = expect_checkerboard(Plot { ..box(0, -300, 1400, 600), holes: [path] }, at(0, 0), seed)
}

test "a checkerboard keeps in step in any region that's under two steps away" (
  width: Width,
  beyond: [Beyond; 2],
  seed: u8,
) {
  set_time_limit(120s)
  _ = expect_checkerboard(box(-900, -beyond[0], -width, 300 + beyond[1]), at(0, 0), seed)
}

test "a checkerboard keeps in step to the tip of a long triangle" {
  plot = Plot { outline: [at(-2000, -100), at(3600, -200), at(-1650, 650)] }
  (sample, seed) = (Grid { ..checkerboard, listing: :by_rows }.sample(), each(1..=5))
  grown = extend_and_check(sample, plot, seed, 0.75)
  expect grown.placements.size == 194 and grown.gaps.is_empty()
  checkerboard.expect_filled(plot, sample, grown)

  fitted = extend_and_check(sample, plot, seed, 0.75, margin: 0)
  expect fitted.placements.size == 175 and fitted.gaps.all(gap => gap.reason is :edge)
  expect Set.of(checkerboard.objects_in(plot))
    .has_all(Set.of(without_payloads(new_objects(fitted))))
}

test "a checkerboard keeps in step through a passage that has no place in it" {
  set_time_limit(120s)
  plot = Plot {
    outline: [
      at(-1050, -1050),
      at(750, -1050),
      at(750, 110),
      at(1750, 110),
      at(1750, -1050),
      at(2750, -1050),
      at(2750, 1250),
      at(1750, 1250),
      at(1750, 190),
      at(750, 190),
      at(750, 1250),
      at(-1050, 1250),
    ],
  }

  sample = Grid { ..checkerboard, listing: :by_rows }.sample()
  grown = extend_and_check(sample, plot, each(1..=5), 0.75)
  expect grown.placements.size == 624 and grown.gaps.is_empty()
  checkerboard.expect_filled(plot, sample, grown)
}
