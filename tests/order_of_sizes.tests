// Tests that a grid or a row keeps the order of radii that repeat exactly.

import arrangement { Extension }
import ./helpers/checks { extend_and_check }
import ./helpers/generated { AnyTile, Kind, Length, names_of }
import ./helpers/grids { Grid, Sizes, Tile, Wobble, accents, bed }
import ./helpers/plots { at, box }
import ./helpers/results { new_objects }
import ./helpers/samples { Thing, moved_by }

const beads = Grid {
  tile: [["bead"]],
  sizes: [[30, 10], [10, 10]],
  columns: 5,
  rows: 5,
  listing: :by_rows,
}

// `wobbles` has how far each object is from its place, in the order that they're listed.
fn wobbled<n>(grid: Grid, wobbles: [(Wobble, Wobble); n]?) -> List<Thing> {
  grid.by_hand((i, k) => wobbles.map(all => all[k * grid.columns + i]) else (0, 0))
}

fn is_on_places(grown: Extension<Int>) -> Bool {
  grown.placements.all(
    each => each.object.position.x % 100 == 0 and each.object.position.y % 100 == 0
  )
}

test "beads go on large, small, small" {
  row = Grid { ..beads, sizes: [[30, 10, 10]], columns: 9, rows: 1 }
  grown = extend_and_check(row.sample(), box(-1050, -40, 2650, 40), each(1..=20), each(0.75, 0.0))
  expect grown.placements.size == 28 and is_on_places(grown)
  row.expect_in_order(grown)
}

test "a grid keeps a large bead at every other place of every other row" {
  set_time_limit(120s)
  grown = extend_and_check(beads.sample(), bed(), each(1..=20), 0.75)
  expect grown.placements.size == 596 and is_on_places(grown) and grown.gaps.is_empty()
  beads.expect_in_order(grown)
}

test "so does one that's placed by hand" {
  set_time_limit(120s)
  sample = Grid { ..beads, columns: 6 }.by_hand((i, k) => ((6 * k + i) % 5 - 2, i % 3 - 1))
  grown = extend_and_check(sample, bed(), each(1..=20), 0.75)
  expect grown.placements.size + beads.expect_losses_shown(bed(), sample, grown).size == 591
  beads.expect_in_order(grown)
}

test "radii that don't repeat are mixed, and leave the kinds in order" {
  set_time_limit(120s)
  sample = Grid { ..accents, listing: :by_rows }.sample()
    .map(object => Thing { ..object, radius: 10 + object.payload.pow(2) % 11 })
  grown = extend_and_check(sample, bed(), each(1..=20), 0.75)
  expect grown.placements.size == 596 and is_on_places(grown) and grown.gaps.is_empty()
  expect grown.placements.all(each => accents.has_kind_of(each.object))
  expect Set.of(grown.placements.map(each => each.object.radius)).size == 6
}

type Girth = Int where 1 <= it <= 3
type Run = Int where 1 <= it <= 6

// Each sample has two whole repeats of each tile, and the start of a third.
test "any tile of sizes keeps its order beside any tile of kinds, however the objects wobble" (
  kinds: AnyTile,
  girths: [[Girth; 3]; 3],
  shape: (Length, Length),
  wobbles: [(Wobble, Wobble); 49]?,
  margin: u8?,
  seed: u8,
) {
  set_time_limit(120s)
  (across, down) = shape
  sizes = girths[..down].map(row => row[..across].map(girth => u8(girth * 10)))
  (columns, rows) = (2 * max(kinds.width, across) + 1, 2 * max(kinds.height, down) + 1)
  grid = Grid { ..kinds.grid(), sizes, columns, rows, listing: :by_rows }
  sample = wobbled(grid, wobbles)
  plot = box(-450, -450, 1050, 1050)
  grown = extend_and_check(sample, plot, seed, 0.75, margin: margin.map(each => Int(each) / 4))
  grid.expect_in_order(grown)
  lacking = grid.expect_losses_shown(plot, sample, grown)
  expect lacking.size <= grown.placements.size
  if wobbles is none and margin is none and shape == (kinds.width, kinds.height) {
    expect lacking.is_empty()
  }
}

test "any run of sizes keeps its order beside any run of kinds, however the objects wobble" (
  kinds: [Kind; 6],
  girths: [Girth; 6],
  lengths: (Run, Run),
  wobbles: [(Wobble, Wobble); 13]?,
  seed: u8,
) {
  set_time_limit(120s)
  tile: Tile = [names_of(kinds[..lengths.0])]
  sizes: Sizes = [girths[..lengths.1].map(girth => u8(girth * 10))]
  grid = Grid { tile, sizes, columns: 2 * max(lengths.0, lengths.1) + 1, rows: 1 }
  sample = wobbled(grid, wobbles)
  plot = box(-550, -40, 1850, 40)
  grown = extend_and_check(sample, plot, seed, 0.75)
  grid.expect_in_order(grown)
  lacking = grid.expect_losses_shown(plot, sample, grown)

  // Runs of different lengths may call for neighbors that the sample's spacing rules out.
  if lengths.0 == lengths.1 { expect lacking.is_empty() }
}

// The tulips are large and small by turns, and the ferns' radii are anything.
test "any radii leave the kinds in order, and the sizes of another kind that do repeat" (
  girths: [u8; 45],
  wobbles: [(Wobble, Wobble); 45]?,
  seed: u8,
) {
  set_time_limit(120s)
  grid = Grid { ..accents, sizes: [[30, 0, 10, 0]], columns: 9, listing: :by_rows }
  var sample = wobbled(grid, wobbles)
  for n, edit object in sample {
    if object.kind == "fern" { object.radius = 10 + girths[n] % 11 }
  }

  grown = extend_and_check(sample, box(-450, -450, 1250, 850), seed, 0.75)
  expect grown.placements.size >= 88
  for object in new_objects(grown) {
    expect grid.has_kind_of(object)
    expect object.kind == "fern" or object.radius == grid.object_near(object.position).radius
  }
}

// The fern comes every fourth place and the large size every third, but no fern is large.
test "a place is a gap if the sample has nothing of both its kind and its size" {
  tile: Tile = [["tulip", "tulip", "tulip", "fern"]]
  grid = Grid { tile, sizes: [[10, 10, 30]], columns: 9, rows: 1 }
  sample = grid.sample()
  plot = box(-50, -40, 1550, 40)
  grown = extend_and_check(sample, plot, 1, 0.75)
  grid.expect_in_order(grown)
  expect grid.expect_losses_shown(plot, sample, grown) == [at(1100, 0)]
}

test "the sizes carry on from a bead in its place, and from a patch that's out of step" {
  sample = beads.sample()
  (across, count) = each((9000, 1), (9100, 25))
  moved = moved_by(sample, across, 0)
  others = if count == 1 { moved[1..2] } else { moved[..] }
  grown = extend_and_check(sample, box(8550, -450, 10050, 850), 1, 0.75, others)
  expect grown.placements.size == 15 * 13 - count
  Grid { ..beads, origin: at(across, 0) }.expect_in_order(grown)
}
