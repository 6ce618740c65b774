// Tests that a grid or a row that's placed by hand keeps its order of kinds.

import ./helpers/checks { extend_and_check }
import ./helpers/generated { AnyTile, Kind, names_of }
import ./helpers/grids { Grid, Wobble, accents, bed, stripes }
import ./helpers/plots { Plot, box }
import ./helpers/results { new_objects }
import ./helpers/samples { Thing, things }

const border = Grid { ..stripes, rows: 1 }

fn share_of_wrong_kinds(sample: [Thing], grid: Grid) -> F64 {
  var grown = List<Thing>()
  for seed in 1..=20 {
    grown += extend_and_check(sample, bed(), seed, 0.75).placements.map(each => each.object)
  }

  F64(grown.count(object => not grid.has_kind_of(object))) / F64(grown.size)
}

// Whether a row reads as the run over and over, from one end of the strip to the other.
fn is_in_order(sample: [Thing], run: [Text], seed: Int) -> Bool {
  grown = extend_and_check(sample, box(-1550, -40, 1950, 40), seed, 0.75)
  row = (sample + new_objects(grown)).sorted_by(object => object.position.x)
  kinds = row.map(object => object.kind)
  row[0].position.x < -1430
    and row[row.size - 1].position.x > 1830
    and List
      .filled_by(run.size, start => start)
      .any(start => kinds == List.filled_by(kinds.size, i => run[(start + i) % run.size]))
}

test "stripes keep their order when one tulip is a hundredth of a step off" {
  set_time_limit(120s)
  sample = stripes.with_one_moved(1)
  expect share_of_wrong_kinds(sample, stripes) <= 0.02
}

test "stripes with no tulip moved are flawless" {
  set_time_limit(120s)
  sample = stripes.sample()
  grown = extend_and_check(sample, bed(), each(1..=20), 0.75)
  expect grown.placements.size == 600 and grown.gaps.is_empty()
  stripes.expect_in_order(grown)
}

test "accents keep their order when every object is a little off" {
  set_time_limit(120s)
  grid = Grid { ..accents, tile: [["fern", "tulip"], ["tulip", "tulip"]] }
  sample = grid.by_hand((i, k) => ((i * i + 2 * k) % 5 - 2, (i + 2 * k * k) % 5 - 2))
  expect share_of_wrong_kinds(sample, grid) <= 0.02
}

test "a border of two tulips and a fern that's placed by hand keeps its order" {
  sample = things([
    ("tulip", 0, 0, 15),
    ("tulip", 101, 1, 15),
    ("fern", 199, -1, 15),
    ("tulip", 302, 0, 15),
    ("tulip", 400, 2, 15),
    ("fern", 499, 0, 15),
    ("tulip", 601, -1, 15),
  ])

  seeds = List.filled_by(20, i => i + 1)
  expect seeds.count(seed => is_in_order(sample, border.tile[0], seed)) >= 18
}

// The only two ferns are 304 apart, though the tulips repeat at 300.
test "a row stretches if its spacing needs that" {
  sample = border.by_hand((i, _) => ([0, 0, -2, 0, 0, 2, 0][i], 0))
  expect is_in_order(sample, border.tile[0], each(1..=5))
}

test "a row that zigzags keeps its order" {
  sample = Grid { ..border, tile: [["tulip", "fern"]] }.by_hand((i, _) => (0, i % 2))
  expect is_in_order(sample, ["tulip", "fern"], each(1..=5))
}

test "new objects are as far off their places as the ones they copy, where there's room" {
  sample = stripes.with_one_moved(2)
  grown = extend_and_check(sample, bed(), 1, 0.75).placements
  expect grown.any(each => each.source == 10 and each.object.position.x.floor_mod(100) == 2)
  expect grown.count(each => each.object.position.x % 100 != 0) < grown.size / 5
}

test "the order carries on from an earlier call's objects, and across a path" {
  set_time_limit(120s)
  sample = stripes.by_hand((i, k) => ((i * i + k) % 5 - 2, (i + k * k) % 5 - 2))
  seed = each(1, 2)
  first = extend_and_check(sample, box(-50, -250, 1450, 450), seed, 0.75)
  later = Plot { ..box(1451, -250, 3050, 450), holes: [box(2050, -900, 2250, 900).outline] }
  grown = extend_and_check(sample, later, seed, 0.75, new_objects(first))
  expect grown.placements.size == 14 * 7
  stripes.expect_in_order(grown)
}

test "any tile of kinds keeps its order, however its objects wobble" (
  kinds: AnyTile,
  wobbles: [[(Wobble, Wobble); 7]; 7],
  seed: u8,
) {
  set_time_limit(120s)
  grid = kinds.grid()
  sample = grid.by_hand((i, k) => wobbles[i][k])
  grown = extend_and_check(sample, box(-450, -450, 1050, 1050), seed, 0.75)
  expect sample.size + grown.placements.size >= 15 * 15 * 9 / 10
  grid.expect_in_order(grown)
}

test "any run of kinds keeps its order along a row, however its objects wobble" (
  kinds: [Kind; 6],
  wobbles: [(Wobble, Wobble); 13],
  seed: u8,
) {
  set_time_limit(120s)
  run = names_of(kinds[..each(2..=6)])
  row = Grid { tile: [run], columns: 2 * run.size + 1, rows: 1 }
  expect is_in_order(row.by_hand((i, _) => wobbles[i]), run, seed)
}
