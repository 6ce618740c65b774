// Tests that an exact pattern carries on as it began, however long its repeat is.

import ./helpers/checks { extend_and_check }
import ./helpers/generated { AnyTile, Kind, names_of }
import ./helpers/plots { Plot, at, box }
import ./helpers/samples { Thing }

// Returns what a tile of kinds, 100 apart and repeated from `origin`, has in the plot.
fn tiling(tile: [List<Text>], origin: u8, plot: Plot) -> List<Thing> {
  var objects = List<Thing>()
  for row in -20..20 {
    for column in -20..20 {
      position = at(origin + column * 100, origin + row * 100)
      kind = tile[row.floor_mod(tile.size)][column.floor_mod(tile[0].size)]
      if plot.has(position) {
        objects.push(Thing { kind, position, radius: 10, payload: 0 })
      }
    }
  }

  objects
}

// The sample is the part of the tiling that's in `shown`, and the plot has to get all the rest.
fn expect_tiling(tile: [List<Text>], origin: u8, shown: Plot, plot: Plot, seed: Int) {
  sample = tiling(tile, origin, shown)
  grown = extend_and_check(sample, plot, seed, 0.75)
  expect Set.of(sample + grown.placements.map(each => each.object))
    == Set.of(tiling(tile, origin, plot))
  expect grown.gaps.all(gap => gap.reason is :no_match)
}

test "a border of two tulips and a fern keeps its order" {
  tile: List<List<Text>> = [["tulip", "tulip", "fern"]]
  expect_tiling(tile, 0, box(0, 0, 600, 0), box(-1500, -20, 1900, 20), each(1, 2))
}

test "a grid keeps an accent at every other place of every other row" {
  tile: List<List<Text>> = [["star", "dot"], ["dot", "dot"]]
  expect_tiling(tile, 0, box(0, 0, 400, 400), box(-600, -600, 1000, 1000), each(1, 2))
}

// Each sample has two whole repeats, and the start of a third.
test "any tile that's repeated across and down carries on" (kinds: AnyTile, origin: u8, seed: u8) {
  set_time_limit(120s)
  (tile, width, height) = (kinds.names(), kinds.width, kinds.height)
  shown = box(origin, origin, origin + width * 200, origin + height * 200)
  expect_tiling(tile, origin, shown, box(-300, -300, 1000, 1000), seed)
}

test "any run of kinds that's repeated along a row carries on" (
  kinds: [Kind; 6],
  origin: u8,
  seed: u8,
) {
  set_time_limit(120s)
  length = each(2..=6)
  tile: List<List<Text>> = [names_of(kinds[..length])]
  shown = box(origin, origin, origin + length * 200, origin)
  expect_tiling(tile, origin, shown, box(-1500, origin, 1900, origin), seed)
}

// These are nearly plain lattices, but their wobbles are part of the pattern.
test "an exact pattern whose every other column is a little off carries on exactly" {
  set_time_limit(120s)
  (across, down) = each((1, 0), (0, -1), (3, 3), (4, 4), (0, 5), (6, 6), (8, 8), (-10, -12))
  tile: List<List<Text>> = [["dot"]]
  plot = box(-450, -450, 850, 850)
  sample = staggered(tiling(tile, 0, box(0, 0, each(400, 500), 400)), across, down)
  grown = extend_and_check(sample, plot, each(1, 2), 0.75).placements.map(each => each.object)
  expect Set.of(sample + grown) == Set.of(staggered(tiling(tile, 0, plot), across, down))
}

test "an exact pattern carries on exactly when its repeat is no whole number of steps" {
  sample = List.filled_by(30, n => Thing {
    kind: "dot",
    position: at(n % 6 / 2 * 201 + n % 2 * 98, n / 6 * 100),
    radius: 10,
    payload: 0,
  })

  grown = extend_and_check(sample, box(-50, -50, 8190, 450), each(1, 2), 0.75)
  expect grown.placements.size == 82 * 5 - 30 and grown.gaps.is_empty()
  expect grown.placements.all(each => each.object.position.x % 201 is 0 | 98)
}

fn staggered(objects: [Thing], across: Int, down: Int) -> List<Thing> {
  objects.map(object => {
    odd = (object.position.x / 100).floor_mod(2)
    Thing {
      ..object,
      position: at(object.position.x + odd * across, object.position.y + odd * down),
    }
  })
}

// The corner is almost a whole step from the last column and from the last row.
test "a lattice gets no stray in the region's corner" {
  tile: List<List<Text>> = [["dot"]]
  expect_tiling(tile, 1, box(1, 1, 201, 201), box(-300, -300, 1000, 1000), 28)
}
