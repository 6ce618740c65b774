import ./tests/helpers/checks { extend_and_check }
import ./tests/helpers/clump_lattices { ClumpLattice }
import ./tests/helpers/grids { Grid, Tile, posts, small_checkerboard }
import ./tests/helpers/plots { at, box }
import ./tests/helpers/results { objects_of }
import ./tests/helpers/samples { things }

test "a checkerboard carries on in every direction, without a flaw" {
  plot = box(-700, -700, 1200, 1200)
  grown = extend_and_check(small_checkerboard.sample(), plot, each(1, 2, 3), 0.75)
  expect grown.gaps.is_empty() and grown.placements.size == 20 * 20 - 20
  small_checkerboard.expect_filled(plot, small_checkerboard.sample(), grown)
}

type Step = Int where 60 <= it <= 140
type Slant = Int where -30 <= it <= 30

test "a lattice of any proportions and slant carries on without a hole" (
  across: Step,
  down: Step,
  slant: Slant,
  seed: u8,
) {
  clump = things([("dot", 0, 0, 10)])
  lattice = ClumpLattice {
    clump,
    across: at(across, 0),
    down: at(slant, down),
    columns: 5,
    rows: 5,
  }

  plot = box(-200, -200, 700, 700)
  expect objects_of(extend_and_check(lattice.sample(), plot, seed, 0.75)) == lattice.rest_of(plot)
}

test "rows that are far apart stay straight and in step" {
  tile: Tile = [["tulip"], ["fern"]]
  grid = Grid {
    tile,
    columns: 7,
    rows: 3,
    sizes: [[10]],
    across: 250,
    down: 700,
    listing: :by_rows,
  }

  plot = box(-4000, -4200, 5750, 5600)
  grown = extend_and_check(grid.sample(), plot, 1, 0.75)
  expect grown.placements.size == 40 * 15 - 21
  grid.expect_filled(plot, grid.sample(), grown)
}

test "a row carries on along a strip" {
  grown = extend_and_check(Grid { ..posts, sizes: [[10]] }.sample(), box(0, -10, 900, 10), 1, 0.75)
  expect grown.placements.map(placement => placement.object.position)
    == List.filled_by(6, i => at(400 + i * 100, 0))
}

test "a region far from the sample starts a patch of its own" {
  grown = extend_and_check(small_checkerboard.sample(), box(9000, 9000, 9999, 9999), 1, 0.75)
  expect grown.gaps.is_empty() and grown.placements.size == 100
}

test "a sample with no scale, or an error that isn't from 0 to 1, is refused" {
  var rng = random.new(1)
  region = Region.rectangle(at(0, 0), at(500, 500))
  expect extend(List<Object<Int>>(), region, edit rng) fails :sample_too_small
  expect extend(
    things([("a", 1, 1, 10), ("b", 1, 1, 10)]),
    region,
    edit rng,
  ) fails :sample_too_small
  max_error = each(-0.1, 1.1, 0.0 / 0.0)
  expect extend(
    small_checkerboard.sample(),
    region,
    edit rng,
    max_error,
  ) fails :max_error_out_of_range
}

test "a margin that isn't from 0 to a billion is refused" {
  var rng = random.new(1)
  region = Region.rectangle(at(0, 0), at(500, 500))
  margin = each(-1, 1_000_000_001, Int.min_value(), Int.max_value())
  expect extend(
    small_checkerboard.sample(),
    region,
    edit rng,
    margin: margin,
  ) fails :margin_out_of_range
  expect extend(small_checkerboard.sample(), region, edit rng, margin: 1_000_000_000).placements
    .is_empty()
}

test "a negative budget is refused, and any other is taken" {
  var rng = random.new(1)
  region = Region.rectangle(at(0, 0), at(500, 500))
  budget = each(-1, Int.min_value())
  expect extend(
    small_checkerboard.sample(),
    region,
    edit rng,
    budget: budget,
  ) fails :budget_out_of_range
  expect extend(
    small_checkerboard.sample(),
    region,
    edit rng,
    budget: Int.max_value(),
  ).placements.size == 16
}
