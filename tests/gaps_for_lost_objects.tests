// Tests that a regular pattern never loses an object without a gap to say where.

import ./helpers/checks { extend_and_check }
import ./helpers/clump_lattices { square_of }
import ./helpers/generated { AnyTile }
import ./helpers/grids { Grid, Wobble, accents, bed, checkerboard, small_checkerboard, stripes }
import ./helpers/plots { at, box }
import ./helpers/results { is_in_gap, is_near, new_objects }
import ./helpers/samples { Thing, things }

test "a checkerboard with one tulip moved has an object or a gap at each place" {
  set_time_limit(120s)
  sample = checkerboard.with_one_moved(1)
  grown = extend_and_check(sample, bed(), each(1..=20), each(0.3, 0.75, 1.0))
  _ = checkerboard.expect_losses_shown(bed(), sample, grown)
}

test "a gap shows where a boulder takes an object's place, at any limit" {
  sample = checkerboard.with_one_moved(each(0, 1))
  plot = box(-50, -50, 950, 350)
  boulder = things([("boulder", 700, 100, 30)])
  grown = extend_and_check(sample, plot, 1, each(0.3, 0.75, 1.0), boulder)
  expect checkerboard.expect_losses_shown(plot, sample, grown) == [at(700, 100)]
  expect grown.gaps.all(gap => gap.reason is :no_room and is_near(gap, at(700, 100), 100))
}

// The sample's ferns are never under 204 apart, though the grid repeats at 200.
test "a gap shows where the sample's own spacing leaves no room" {
  grid = Grid { ..accents, tile: [["tulip", "tulip"], ["tulip", "fern"]] }
  sample = grid.by_hand((i, k) => if i * k % 2 == 1 { (2 * i - 4, 2 * k - 4) } else { (0, 0) })
  grown = extend_and_check(sample, bed(), 1, 0.75)
  lacking = grid.expect_losses_shown(bed(), sample, grown)
  expect not lacking.is_empty()
  for gap in grown.gaps {
    expect gap.reason is :no_room and lacking.any(place => is_near(gap, place, 100))
  }
}

// Most objects are off to the right and down, so the places seem to be too.
test "a place on the region's very edge has its object or a gap" {
  sample = checkerboard.by_hand((i, k) => ((i * i + k) % 3, (i + k * k) % 3))
  plot = box(0, 0, 1000, 600)
  _ = checkerboard.expect_losses_shown(
    plot,
    sample,
    extend_and_check(sample, plot, each(1, 2), 0.75),
  )
}

test "what grows beyond the gaps of a strict limit is in its place" {
  sample = stripes.by_hand((i, k) => ((i * i + k) % 5 - 2, (i + k * k) % 5 - 2))
  _ = stripes.expect_losses_shown(bed(), sample, extend_and_check(sample, bed(), each(1, 2), 0.0))
}

test "a grid keeps in step beyond a boulder that blocks the whole bed" {
  sample = checkerboard.with_one_moved(each(0, 1))
  plot = box(-2050, -50, 450, 350)
  boulder = things([("boulder", -900, 150, 800)])
  grown = extend_and_check(sample, plot, each(1, 2), each(0.3, 0.75, 1.0), boulder)
  expect checkerboard.expect_losses_shown(plot, sample, grown)
    .all(place => -1700 <= place.x <= -100)
}

// The spots of one column are all between places, and the last column is beyond them.
test "a small grid keeps in step to the region's far corner at a limit of 0" {
  grid = Grid { tile: [["tulip"]], columns: 3, rows: 3 }
  sample = grid.by_hand((i, k) => ([0, -1, 1][i], if (i, k) == (0, 2) { -2 } else { 0 }))
  plot = box(-200, 0, 200, 351)
  _ = grid.expect_losses_shown(plot, sample, extend_and_check(sample, plot, 89, 0.0))
}

type Beyond = Int where 0 <= it <= 300
type Place = Int where -300 <= it <= 900
type Girth = u8 where it <= 120

// An edge is on a column of places as often as it's between two. The first object stays on its
// place, since if they all moved alike, the sample would be an exact grid with other places.
test "any square grid within 2% has an object or a gap at each place, at any limit" (
  kinds: AnyTile,
  wobbles: [[(Wobble, Wobble); 7]; 7],
  edges: [(Beyond, Bool); 4],
  boulders: [(Place, Place, Girth); 2],
  seed: u8,
) {
  set_time_limit(120s)
  grid = kinds.grid()
  sample = grid.by_hand((i, k) => if i + k == 0 { (0, 0) } else { wobbles[i][k] })
  beyond = edges.map(((far, is_on_places)) => if is_on_places { far / 100 * 100 } else { far })
  plot = box(-beyond[0], -beyond[1], kinds.width * 200 + beyond[2], kinds.height * 200 + beyond[3])
  others = things(boulders.map(((x, y, radius)) => ("boulder"[..], x, y, u16(radius))))
  grown = extend_and_check(sample, plot, seed, each(0.0, 0.1, 0.3, 0.75, 1.0), others)
  _ = grid.expect_losses_shown(plot, sample, grown)
}

type InPlot = Int where -500 <= it <= 900
type Small = u8 where it <= 60

test "where a boulder takes an object's place, there's a gap" (
  boulders: [(InPlot, InPlot, Small); 3],
  seed: u8,
) {
  set_time_limit(120s)
  sample = small_checkerboard.sample()
  others = things(boulders.map(((x, y, radius)) => ("boulder"[..], x, y, u16(radius))))
  grown = extend_and_check(sample, box(-500, -500, 900, 900), seed, 0.1, others)
  page = sample + new_objects(grown)
  for x in -500..=900 by 100 {
    for y in -500..=900 by 100 {
      expect page.any(object => object.position == at(x, y)) or is_in_gap(at(x, y), grown)
    }
  }
}

test "a gap shows where a clump has no room" {
  sample = square_of(things([("bolt", 0, 0, 10), ("nut", 80, 0, 5)]), 400, 3).sample()
  plot = box(-100, -100, 2100, 1300)
  boulder = Thing { kind: "boulder", position: at(1600, 400), radius: 30, payload: 0 }
  grown = extend_and_check(sample, plot, each(1..=5), each(0.1, 0.3, 0.75, 1.0), [boulder])
  expect grown.gaps.any(gap => gap.reason is :no_room and gap.area.has(boulder.position))
}
