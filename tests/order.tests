// Tests that a grid or a row that's placed by hand keeps its order of kinds.

import ./helpers/beds { Tile, Wobble, bed, by_hand, right_kind, with_one_moved }
import ./helpers/checks { extend_and_check }
import ./helpers/generated { AnyTile, Kind, names_of }
import ./helpers/plots { Plot, box }
import ./helpers/samples { Thing, things }

const two_tulips_and_a_fern: Tile = [["tulip", "tulip", "fern"]]

fn share_of_wrong_kinds(sample: [Thing], tile: Tile) -> F64 {
  var grown = List<Thing>()
  for seed in 1..=20 {
    grown += extend_and_check(sample, bed(), seed, 0.75).placements.map(each => each.object)
  }

  F64(grown.count(object => object.kind != right_kind(tile, object.position))) / F64(grown.size)
}

// Whether a row reads as the run over and over, from one end of the strip to the other.
fn is_in_order(sample: [Thing], run: [Text], seed: Int) -> Bool {
  grown = extend_and_check(sample, box(-1550, -40, 1950, 40), seed, 0.75)
  row = (sample + grown.placements.map(each => each.object)).sorted_by(object => object.position.x)
  kinds = row.map(object => object.kind)
  row[0].position.x < -1430
    and row[row.size - 1].position.x > 1830
    and List
      .filled_by(run.size, start => start)
      .any(start => kinds == List.filled_by(kinds.size, i => run[(start + i) % run.size]))
}

test "stripes keep their order when one tulip is a hundredth of a step off" {
  set_time_limit(120s)
  sample = with_one_moved(two_tulips_and_a_fern, 7, 3, 1)
  expect share_of_wrong_kinds(sample, two_tulips_and_a_fern) <= 0.02
}

test "stripes with no tulip moved are flawless" {
  set_time_limit(120s)
  sample = with_one_moved(two_tulips_and_a_fern, 7, 3, 0)
  grown = extend_and_check(sample, bed(), each(1..=20), 0.75)
  expect grown.placements.size == 600 and grown.gaps.is_empty()
  for placement in grown.placements {
    expect placement.object.kind == right_kind(two_tulips_and_a_fern, placement.object.position)
  }
}

test "accents keep their order when every object is a little off" {
  set_time_limit(120s)
  tile: Tile = [["fern", "tulip"], ["tulip", "tulip"]]
  sample = by_hand(tile, 5, 5, (i, k) => ((i * i + 2 * k) % 5 - 2, (i + 2 * k * k) % 5 - 2))
  expect share_of_wrong_kinds(sample, tile) <= 0.02
}

test "a border of two tulips and a fern that's placed by hand keeps its order" {
  sample = things([
    ("tulip", 0, 0, 15),
    ("tulip", 101, 1, 15),
    ("fern", 199, -1, 15),
    ("tulip", 302, 0, 15),
    ("tulip", 400, 2, 15),
    ("fern", 499, 0, 15),
    ("tulip", 601, -1, 15),
  ])

  seeds = List.filled_by(20, i => i + 1)
  expect seeds.count(seed => is_in_order(sample, two_tulips_and_a_fern[0], seed)) >= 18
}

// The only two ferns are 304 apart, though the tulips repeat at 300.
test "a row stretches if its spacing needs that" {
  sample = by_hand(two_tulips_and_a_fern, 7, 1, (i, _) => ([0, 0, -2, 0, 0, 2, 0][i], 0))
  expect is_in_order(sample, two_tulips_and_a_fern[0], each(1..=5))
}

test "a row that zigzags keeps its order" {
  sample = by_hand([["tulip", "fern"]], 7, 1, (i, _) => (0, i % 2))
  expect is_in_order(sample, ["tulip", "fern"], each(1..=5))
}

test "new objects are as far off their places as the ones they copy, where there's room" {
  sample = with_one_moved(two_tulips_and_a_fern, 7, 3, 2)
  grown = extend_and_check(sample, bed(), 1, 0.75).placements
  expect grown.any(each => each.source == 10 and each.object.position.x.floor_mod(100) == 2)
  expect grown.count(each => each.object.position.x % 100 != 0) < grown.size / 5
}

test "the order carries on from an earlier call's objects, and across a path" {
  set_time_limit(120s)
  sample =
    by_hand(two_tulips_and_a_fern, 7, 3, (i, k) => ((i * i + k) % 5 - 2, (i + k * k) % 5 - 2))
  seed = each(1, 2)
  first = extend_and_check(sample, box(-50, -250, 1450, 450), seed, 0.75)
  later = Plot { ..box(1451, -250, 3050, 450), holes: [box(2050, -900, 2250, 900).outline] }
  grown = extend_and_check(sample, later, seed, 0.75, first.placements.map(each => each.object))
  expect grown.placements.size == 14 * 7
  for placement in grown.placements {
    expect placement.object.kind == right_kind(two_tulips_and_a_fern, placement.object.position)
  }
}

// Each sample has two whole repeats, and the start of a third.
test "any tile of kinds keeps its order, however its objects wobble" (
  kinds: AnyTile,
  wobbles: [[(Wobble, Wobble); 7]; 7],
  seed: u8,
) {
  set_time_limit(120s)
  (tile, width, height) = (kinds.names(), kinds.width, kinds.height)
  sample = by_hand(tile, 2 * width + 1, 2 * height + 1, (i, k) => wobbles[i][k])
  grown = extend_and_check(sample, box(-450, -450, 1050, 1050), seed, 0.75)
  expect sample.size + grown.placements.size >= 15 * 15 * 9 / 10
  for placement in grown.placements {
    expect placement.object.kind == right_kind(tile, placement.object.position)
  }
}

test "any run of kinds keeps its order along a row, however its objects wobble" (
  kinds: [Kind; 6],
  wobbles: [(Wobble, Wobble); 13],
  seed: u8,
) {
  set_time_limit(120s)
  run = names_of(kinds[..each(2..=6)])
  expect is_in_order(by_hand([run], 2 * run.size + 1, 1, (i, _) => wobbles[i]), run, seed)
}
