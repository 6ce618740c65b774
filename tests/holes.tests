// Tests that a grid never loses an object without a gap to say where.

import arrangement { Extension, Point }
import ./helpers/beds { Tile, Wobble, bed, by_hand, checkers, right_kind, with_one_moved }
import ./helpers/checks { extend_and_check }
import ./helpers/generated { AnyTile }
import ./helpers/plots { Plot, at, box }
import ./helpers/results { has_gap_near, is_near }
import ./helpers/samples { Thing, things }

// Returns the plot's places that lack an object of the right kind within 50 across and down.
fn holes(sample: [Thing], tile: Tile, plot: Plot, grown: Extension<Int>) -> List<Point> {
  page = sample + grown.placements.map(each => each.object)
  var lacking = List<Point>()
  for x in -2000..=2000 by 100 {
    for y in -2000..=2000 by 100 {
      if not plot.has(at(x, y)) { continue }
      ground = box(x - 50, y - 50, x + 50, y + 50)
      kind = right_kind(tile, at(x, y))
      if not page.any(object => object.kind == kind and ground.has(object.position)) {
        lacking.push(at(x, y))
      }
    }
  }

  lacking
}

// Expects a gap within a step of each hole, and returns the holes.
pub fn expect_holes_shown(
  sample: [Thing],
  tile: Tile,
  plot: Plot,
  grown: Extension<Int>,
) -> List<Point> {
  lacking = holes(sample, tile, plot, grown)
  for place in lacking { expect has_gap_near(grown, place, 100) }

  lacking
}

test "a checkerboard with one tulip moved has an object or a gap at each place" {
  set_time_limit(120s)
  sample = with_one_moved(checkers, 5, 4, 1)
  grown = extend_and_check(sample, bed(), each(1..=20), each(0.3, 0.75, 1.0))
  _ = expect_holes_shown(sample, checkers, bed(), grown)
}

test "a gap shows where a boulder takes an object's place, at any limit" {
  sample = with_one_moved(checkers, 5, 4, each(0, 1))
  plot = box(-50, -50, 950, 350)
  boulder = things([("boulder", 700, 100, 30)])
  grown = extend_and_check(sample, plot, 1, each(0.3, 0.75, 1.0), boulder)
  expect expect_holes_shown(sample, checkers, plot, grown) == [at(700, 100)]
  expect grown.gaps.all(gap => gap.reason is :no_room and is_near(gap, at(700, 100), 100))
}

// The sample's ferns are never under 204 apart, though the grid repeats at 200.
test "a gap shows where the sample's own spacing leaves no room" {
  tile: Tile = [["tulip", "tulip"], ["tulip", "fern"]]
  sample =
    by_hand(tile, 5, 5, (i, k) => if i * k % 2 == 1 { (2 * i - 4, 2 * k - 4) } else { (0, 0) })
  grown = extend_and_check(sample, bed(), 1, 0.75)
  lacking = expect_holes_shown(sample, tile, bed(), grown)
  expect not lacking.is_empty()
  for gap in grown.gaps {
    expect gap.reason is :no_room and lacking.any(place => is_near(gap, place, 100))
  }
}

// Most objects are off to the right and down, so the places seem to be too.
test "a place on the region's very edge has its object or a gap" {
  sample = by_hand(checkers, 5, 4, (i, k) => ((i * i + k) % 3, (i + k * k) % 3))
  plot = box(0, 0, 1000, 600)
  _ = expect_holes_shown(sample, checkers, plot, extend_and_check(sample, plot, each(1, 2), 0.75))
}

test "what grows beyond the gaps of a strict limit is in its place" {
  tile: Tile = [["tulip", "tulip", "fern"]]
  sample = by_hand(tile, 7, 3, (i, k) => ((i * i + k) % 5 - 2, (i + k * k) % 5 - 2))
  _ = expect_holes_shown(sample, tile, bed(), extend_and_check(sample, bed(), each(1, 2), 0.0))
}

test "a grid keeps in step beyond a boulder that blocks the whole bed" {
  sample = with_one_moved(checkers, 5, 4, each(0, 1))
  plot = box(-2050, -50, 450, 350)
  boulder = things([("boulder", -900, 150, 800)])
  grown = extend_and_check(sample, plot, each(1, 2), each(0.3, 0.75, 1.0), boulder)
  expect expect_holes_shown(sample, checkers, plot, grown).all(place => -1700 <= place.x <= -100)
}

// The spots of one column are all between places, and the last column is beyond them.
test "a small grid keeps in step to the region's far corner at a limit of 0" {
  tile: Tile = [["tulip"]]
  sample = by_hand(tile, 3, 3, (i, k) => ([0, -1, 1][i], if (i, k) == (0, 2) { -2 } else { 0 }))
  plot = box(-200, 0, 200, 351)
  _ = expect_holes_shown(sample, tile, plot, extend_and_check(sample, plot, 89, 0.0))
}

// The last column is 14 from the edge and needs 15, and the sample's spacing lets it move by 1.
test "a hand-placed grid is nudged to fit a margin" {
  sample = with_one_moved(checkers, 5, 4, 1)
  plot = box(-50, -50, 914, 350)
  grown = extend_and_check(sample, plot, each(1, 2), 0.75, margin: 0)
  expect holes(sample, checkers, plot, grown)
    .all(place => place.x == 900 and has_gap_near(grown, place, 100, :edge))
  expect grown.placements.any(each => each.object.position.x == 899)
}

test "an exact grid isn't nudged to fit a margin, even if every other column is a little off" {
  sample = by_hand([["dot"]], 5, 5, (i, _) => (i % 2 * 3, 0))
  grown = extend_and_check(sample, box(-50, -50, 917, 450), each(1, 2), 0.75, margin: 0)
  expect grown.placements.size == 20 and has_gap_near(grown, at(903, 200), 100, :edge)
}

test "a hand-placed row doesn't bend to follow a slanting edge" {
  sample = by_hand([["post"]], 5, 1, (i, _) => (0, [0, 1, 0, -1, 0][i]))
  plot = Plot { outline: [at(-50, -60), at(3450, 10), at(3450, 100), at(-50, 100)] }
  grown = extend_and_check(sample, plot, each(1, 2), 0.75, margin: 0)
  expect grown.placements.size >= 18
  expect grown.placements.all(each => each.object.position.y <= 12)
}

type Beyond = Int where 0 <= it <= 300
type Place = Int where -300 <= it <= 900
type Girth = u8 where it <= 120

// An edge is on a column of places as often as it's between two. The first object stays on its
// place, since if they all moved alike, the sample would be an exact grid with other places.
test "any square grid within 2% has an object or a gap at each place, at any limit" (
  kinds: AnyTile,
  wobbles: [[(Wobble, Wobble); 7]; 7],
  edges: [(Beyond, Bool); 4],
  boulders: [(Place, Place, Girth); 2],
  seed: u8,
) {
  set_time_limit(120s)
  (tile, width, height) = (kinds.names(), kinds.width, kinds.height)
  sample = by_hand(tile, 2 * width + 1, 2 * height + 1, (i, k) => if i + k == 0 {
    (0, 0)
  } else {
    wobbles[i][k]
  })

  beyond = edges.map(((far, is_on_places)) => if is_on_places { far / 100 * 100 } else { far })
  plot = box(-beyond[0], -beyond[1], width * 200 + beyond[2], height * 200 + beyond[3])
  others = things(boulders.map(((x, y, radius)) => ("boulder"[..], x, y, u16(radius))))
  grown = extend_and_check(sample, plot, seed, each(0.0, 0.1, 0.3, 0.75, 1.0), others)
  _ = expect_holes_shown(sample, tile, plot, grown)
}

test "any square grid within 2% keeps its order under a margin, with an edge gap at each place that's too near the edge" (
  kinds: AnyTile,
  wobbles: [[(Wobble, Wobble); 7]; 7],
  beyond: [Beyond; 4],
  margin: Girth,
  seed: u8,
) {
  set_time_limit(120s)
  (tile, width, height) = (kinds.names(), kinds.width, kinds.height)
  sample = by_hand(tile, 2 * width + 1, 2 * height + 1, (i, k) => if i + k == 0 {
    (0, 0)
  } else {
    wobbles[i][k]
  })

  plot = box(-beyond[0], -beyond[1], width * 200 + beyond[2], height * 200 + beyond[3])
  grown = extend_and_check(sample, plot, seed, each(0.0, 0.3, 0.75), margin: Int(margin))
  expect grown.placements.all(each => each.object.kind == right_kind(tile, each.object.position))

  // A nudge and the error in the step can each bring a place in by up to 12.
  for place in expect_holes_shown(sample, tile, plot, grown) {
    expect plot.has_disc(place, max(15 + Int(margin) - 24, 0))
      or has_gap_near(grown, place, 100, :edge)
  }
}
