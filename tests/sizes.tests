// Tests that a grid or a row keeps the order of radii that repeat exactly.

import arrangement { Extension }
import ./helpers/beds { Tile, Wobble, accents, bed, right_kind }
import ./helpers/checks { extend_and_check }
import ./helpers/generated { AnyTile, Kind, Length, names_of }
import ./helpers/plots { at, box }
import ./helpers/samples { Thing }
import ./holes { expect_holes_shown }

// Rows of radii, which repeat across and down.
type Sizes = List<List<u8>>

const beads: Tile = [["bead"]]

// Returns the radius that belongs at an object's place.
fn right_size(sizes: Sizes, object: Thing) -> Int {
  row = sizes[(object.position.y + 50).floor_div(100).floor_mod(sizes.size)]
  row[(object.position.x + 50).floor_div(100).floor_mod(row.size)]
}

// Lists a sample row by row. `moved` says how far object n is from its place.
fn sized(
  tile: Tile,
  sizes: Sizes,
  columns: Size,
  rows: Size,
  moved: fn(Int) -> (Int, Int),
) -> List<Thing> {
  List.filled_by(columns * rows, n => {
    (across, down) = moved(n)
    position = at(n % columns * 100 + across, n / columns * 100 + down)
    object = Thing { kind: right_kind(tile, position), position, radius: 0, payload: n }
    Thing { ..object, radius: right_size(sizes, object) }
  })
}

fn expect_in_order(tile: Tile, sizes: Sizes, grown: Extension<Int>) {
  for object in grown.placements.map(each => each.object) {
    expect object.kind == right_kind(tile, object.position)
    expect object.radius == right_size(sizes, object)
  }
}

fn is_on_places(grown: Extension<Int>) -> Bool {
  grown.placements.all(
    each => each.object.position.x % 100 == 0 and each.object.position.y % 100 == 0
  )
}

test "beads go on large, small, small" {
  sizes: Sizes = [[30, 10, 10]]
  sample = sized(beads, sizes, 9, 1, _ => (0, 0))
  grown = extend_and_check(sample, box(-1050, -40, 2650, 40), each(1..=20), each(0.75, 0.0))
  expect grown.placements.size == 28 and is_on_places(grown)
  expect_in_order(beads, sizes, grown)
}

test "a grid keeps a large bead at every other place of every other row" {
  set_time_limit(120s)
  sizes: Sizes = [[30, 10], [10, 10]]
  grown = extend_and_check(sized(beads, sizes, 5, 5, _ => (0, 0)), bed(), each(1..=20), 0.75)
  expect grown.placements.size == 596 and is_on_places(grown) and grown.gaps.is_empty()
  expect_in_order(beads, sizes, grown)
}

test "so does one that's placed by hand" {
  set_time_limit(120s)
  sizes: Sizes = [[30, 10], [10, 10]]
  sample = sized(beads, sizes, 6, 5, n => (n % 5 - 2, n % 3 - 1))
  grown = extend_and_check(sample, bed(), each(1..=20), 0.75)
  expect grown.placements.size + expect_holes_shown(sample, beads, bed(), grown).size == 591
  expect_in_order(beads, sizes, grown)
}

test "radii that don't repeat are mixed, and leave the kinds in order" {
  set_time_limit(120s)
  sample = sized(accents, [[0]], 5, 5, _ => (0, 0))
    .map(object => Thing { ..object, radius: 10 + object.payload.pow(2) % 11 })
  grown = extend_and_check(sample, bed(), each(1..=20), 0.75)
  expect grown.placements.size == 596 and is_on_places(grown) and grown.gaps.is_empty()
  expect grown.placements.all(each => each.object.kind == right_kind(accents, each.object.position))
  expect Set.of(grown.placements.map(each => each.object.radius)).size == 6
}

type Girth = Int where 1 <= it <= 3
type Run = Int where 1 <= it <= 6

// Each sample has two whole repeats of each tile, and the start of a third.
test "any tile of sizes keeps its order beside any tile of kinds, however the objects wobble" (
  kinds: AnyTile,
  girths: [[Girth; 3]; 3],
  shape: (Length, Length),
  wobbles: [(Wobble, Wobble); 49]?,
  margin: u8?,
  seed: u8,
) {
  set_time_limit(120s)
  (across, down) = shape
  (tile, width, height) = (kinds.names(), kinds.width, kinds.height)
  sizes = girths[..down].map(row => row[..across].map(girth => u8(girth * 10)))
  (columns, rows) = (2 * max(width, across) + 1, 2 * max(height, down) + 1)
  sample = sized(tile, sizes, columns, rows, n => wobbles.map(all => all[n]) else (0, 0))
  plot = box(-450, -450, 1050, 1050)
  grown = extend_and_check(sample, plot, seed, 0.75, margin: margin.map(each => Int(each) / 4))
  expect_in_order(tile, sizes, grown)
  lacking = expect_holes_shown(sample, tile, plot, grown)
  expect lacking.size <= grown.placements.size
  if wobbles is none and margin is none and shape == (width, height) { expect lacking.is_empty() }
}

test "any run of sizes keeps its order beside any run of kinds, however the objects wobble" (
  kinds: [Kind; 6],
  girths: [Girth; 6],
  lengths: (Run, Run),
  wobbles: [(Wobble, Wobble); 13]?,
  seed: u8,
) {
  set_time_limit(120s)
  tile: Tile = [names_of(kinds[..lengths.0])]
  sizes: Sizes = [girths[..lengths.1].map(girth => u8(girth * 10))]
  count = 2 * max(lengths.0, lengths.1) + 1
  sample = sized(tile, sizes, count, 1, n => wobbles.map(all => all[n]) else (0, 0))
  plot = box(-550, -40, 1850, 40)
  grown = extend_and_check(sample, plot, seed, 0.75)
  expect_in_order(tile, sizes, grown)
  lacking = expect_holes_shown(sample, tile, plot, grown)

  // Runs of different lengths may call for neighbors that the sample's spacing rules out.
  if lengths.0 == lengths.1 { expect lacking.is_empty() }
}

// The tulips are large and small by turns, and the ferns' radii are anything.
test "any radii leave the kinds in order, and the sizes of another kind that do repeat" (
  girths: [u8; 45],
  wobbles: [(Wobble, Wobble); 45]?,
  seed: u8,
) {
  set_time_limit(120s)
  sizes: Sizes = [[30, 0, 10, 0]]
  var sample = sized(accents, sizes, 9, 5, n => wobbles.map(all => all[n]) else (0, 0))
  for n, edit object in sample {
    if object.kind == "fern" { object.radius = 10 + girths[n] % 11 }
  }

  grown = extend_and_check(sample, box(-450, -450, 1250, 850), seed, 0.75)
  expect grown.placements.size >= 88
  for object in grown.placements.map(each => each.object) {
    expect object.kind == right_kind(accents, object.position)
    expect object.kind == "fern" or object.radius == right_size(sizes, object)
  }
}

// The fern comes every fourth place and the large size every third, but no fern is large.
test "a place is a gap if the sample has nothing of both its kind and its size" {
  tile: Tile = [["tulip", "tulip", "tulip", "fern"]]
  sizes: Sizes = [[10, 10, 30]]
  sample = sized(tile, sizes, 9, 1, _ => (0, 0))
  plot = box(-50, -40, 1550, 40)
  grown = extend_and_check(sample, plot, 1, 0.75)
  expect_in_order(tile, sizes, grown)
  expect expect_holes_shown(sample, tile, plot, grown) == [at(1100, 0)]
}

test "the sizes carry on from a bead in its place, and from a patch that's out of step" {
  sizes: Sizes = [[30, 10], [10, 10]]
  sample = sized(beads, sizes, 5, 5, _ => (0, 0))
  (across, count) = each((9000, 1), (9100, 25))
  moved = sample.map(object => Thing {
    ..object,
    position: at(object.position.x + across, object.position.y),
  })

  others = if count == 1 { moved[1..2] } else { moved[..] }
  grown = extend_and_check(sample, box(8550, -450, 10050, 850), 1, 0.75, others)
  expect grown.placements.size == 15 * 13 - count
  expect_in_order(beads, if count == 1 { sizes } else { [[10, 30], [10, 10]] }, grown)
}
