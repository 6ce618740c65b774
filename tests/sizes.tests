// Tests that a grid or a row keeps the order of radii that repeat exactly.

import arrangement { Extension }
import ./beds { Tile, accents, bed, right_kind }
import ./checks { extend_and_check }
import ./holes { expect_holes_shown }
import ./plots { at, box }
import ./samples { Thing }

// Rows of radii, which repeat across and down.
type Sizes = List<List<u8>>

const beads: Tile = [["bead"]]

// Returns the radius that belongs at an object's place.
fn right_size(sizes: Sizes, object: Thing) -> Int {
  row = sizes[(object.position.y + 50).floor_div(100).floor_mod(sizes.size)]
  row[(object.position.x + 50).floor_div(100).floor_mod(row.size)]
}

// Lists a sample row by row. `moved` says how far object n is from its place.
fn sized(
  tile: Tile,
  sizes: Sizes,
  columns: Size,
  rows: Size,
  moved: fn(Int) -> (Int, Int),
) -> List<Thing> {
  List.filled_by(columns * rows, n => {
    (across, down) = moved(n)
    position = at(n % columns * 100 + across, n / columns * 100 + down)
    object = Thing { kind: right_kind(tile, position), position, radius: 0, payload: n }
    Thing { ..object, radius: right_size(sizes, object) }
  })
}

fn expect_in_order(tile: Tile, sizes: Sizes, grown: Extension<Int>) {
  for object in grown.placements.map(each => each.object) {
    expect object.kind == right_kind(tile, object.position)
    expect object.radius == right_size(sizes, object)
  }
}

fn is_on_places(grown: Extension<Int>) -> Bool {
  grown.placements.all(
    each => each.object.position.x % 100 == 0 and each.object.position.y % 100 == 0
  )
}

test "beads go on large, small, small" {
  sizes: Sizes = [[30, 10, 10]]
  sample = sized(beads, sizes, 9, 1, _ => (0, 0))
  grown = extend_and_check(sample, box(-1050, -40, 2650, 40), each(1..=20), each(0.75, 0.0))
  expect grown.placements.size == 28 and is_on_places(grown)
  expect_in_order(beads, sizes, grown)
}

test "a grid keeps a large bead at every other place of every other row" {
  set_time_limit(120s)
  sizes: Sizes = [[30, 10], [10, 10]]
  grown = extend_and_check(sized(beads, sizes, 5, 5, _ => (0, 0)), bed(), each(1..=20), 0.75)
  expect grown.placements.size == 596 and is_on_places(grown) and grown.gaps.is_empty()
  expect_in_order(beads, sizes, grown)
}

test "so does one that's placed by hand" {
  set_time_limit(120s)
  sizes: Sizes = [[30, 10], [10, 10]]
  sample = sized(beads, sizes, 6, 5, n => (n % 5 - 2, n % 3 - 1))
  grown = extend_and_check(sample, bed(), each(1..=20), 0.75)
  expect grown.placements.size + expect_holes_shown(sample, beads, bed(), grown).size == 591
  expect_in_order(beads, sizes, grown)
}

test "radii that don't repeat are mixed, and leave the kinds in order" {
  set_time_limit(120s)
  sample = sized(accents, [[0]], 5, 5, _ => (0, 0))
    .map(object => Thing { ..object, radius: 10 + object.payload.pow(2) % 11 })
  grown = extend_and_check(sample, bed(), each(1..=20), 0.75)
  expect grown.placements.size == 596 and is_on_places(grown) and grown.gaps.is_empty()
  expect grown.placements.all(each => each.object.kind == right_kind(accents, each.object.position))
  expect Set.of(grown.placements.map(each => each.object.radius)).size == 6
}
