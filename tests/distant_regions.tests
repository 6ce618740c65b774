// Tests regions that are too far from the sample to carry on from it. They start a patch of their
// own, unless the sample is a lattice of clumps.

import arrangement { Coordinate }
import ./helpers/checks { extend_and_check }
import ./helpers/clump_lattices { ClumpLattice, bolts }
import ./helpers/grids { Grid, expect_checkerboard, posts, small_checkerboard }
import ./helpers/plots { Plot, at, box }
import ./helpers/results { has_gap_near, objects_of }
import ./helpers/samples { Thing, cells, meadow, moved_by }

// The patch may start anywhere, but one tulip says where all the rest belong.
fn expect_whole_patch(plot: Plot, seed: Int) {
  grown = extend_and_check(small_checkerboard.sample(), plot, seed, 0.75)
  tulip = grown.placements.first_where(each => each.object.kind == "tulip")
    else panic("the plot is empty")
  _ = expect_checkerboard(plot, tulip.object.position, seed)
}

// Expects posts 100 apart, with no room for another at either end.
fn expect_whole_fence(top: Coordinate, width: Int, seed: Int) {
  row = Grid { ..posts, sizes: [[10]] }.sample()
  grown = extend_and_check(row, box(5000, top, 6999, top + width), seed, 0.75)
  across = grown.placements.map(each => each.object.position.x).sorted()
  expect across.size == 20 and across == List.filled_by(20, i => across[0] + i * 100)
}

test "a distant checkerboard has its corner" {
  expect_whole_patch(box(6457, 6061, 6944, 6915), each(0..20))
}

test "a row is copied along a distant line" { expect_whole_fence(5000, 0, each(0..5)) }

type Place = Int where 5000 <= it <= 5999
type Extent = Int where 200 <= it <= 700

test "a checkerboard is whole in any distant rectangle, diamond or triangle" (
  x: Place,
  y: Place,
  width: Extent,
  height: Extent,
  seed: u8,
) {
  set_time_limit(120s)
  plot = each(
    box(x, y, x + width, y + height),
    Plot { outline: [at(x - width, y), at(x, y - height), at(x + width, y), at(x, y + height)] },
    Plot { outline: [at(x, y), at(x + 300 + width, y), at(x + 300 + width, y + 300 + height)] },
  )

  expect_whole_patch(plot, seed)
}

type Thin = Int where 0 <= it <= 60

test "a row is whole along any distant strip" (top: Place, width: Thin, seed: u8) {
  set_time_limit(120s)
  expect_whole_fence(top, width, seed)
}

type Distance = Int where 200 <= it <= 800

// The sample can be laid over the near edge of some of these, and only just.
test "a checkerboard is whole at any distance, whether or not it's in step" (
  distance: Distance,
  y: Extent,
  seed: u8,
) {
  set_time_limit(120s)
  expect_whole_patch(box(-distance - 500, y - 700, -distance, y - 100), seed)
}

// The posts need 10 and the margin 40, on each side and at each end.
test "with a margin, a row finds any distant strip that it fits in" (
  top: Place,
  spare: Thin,
  seed: u8,
) {
  set_time_limit(120s)
  row = Grid { ..posts, sizes: [[10]] }.sample()
  plot = box(4950, top, 7049, top + 100 + each(0, spare))
  grown = extend_and_check(row, plot, seed, 0.75, margin: 40)
  across = grown.placements.map(each => each.object.position.x).sorted()
  expect across == List.filled_by(20, i => across[0] + i * 100)
}

test "with a margin, a distant checkerboard is whole as far as it fits" (
  x: Place,
  y: Place,
  width: Extent,
  margin: Extent,
  seed: u8,
) {
  set_time_limit(120s)
  inset = margin - 190
  plot = box(x - inset, y - inset, x + width + inset, y + 300 + inset)
  grown = extend_and_check(small_checkerboard.sample(), plot, seed, 0.75, margin: inset - 10)
  first = grown.placements[0].object.position
  var fitting = 0
  for column in -20..20 {
    for row in -20..20 {
      place = at(first.x + column * 100, first.y + row * 100)
      if plot.has_disc(place, inset) {
        fitting += 1
      } else if plot.has(place) {
        expect has_gap_near(grown, place, 100, :edge)
      }
    }
  }

  expect grown.placements.size == fitting and grown.gaps.all(gap => gap.reason is :edge)
}

// The meadow's smallest clump is a pebble of radius 50.
test "a distant strip gets a meadow's smallest clumps if they fit, and edge gaps if none does" {
  seed = each(1..=5)
  wide = extend_and_check(meadow(), box(9000, 9000, 19000, 9110), seed, 0.75, margin: 0)
  expect not wide.placements.is_empty()
  narrow = extend_and_check(meadow(), box(9000, 9000, 19000, 9099), seed, 0.75, margin: 0)
  expect narrow.placements.is_empty() and narrow.gaps.all(gap => gap.reason is :edge)
  for x in 9000..=19000 by 100 { expect narrow.gaps.any(gap => gap.area.has(at(x, 9050))) }
}

test "a region far from the sample starts a patch of its own" {
  grown = extend_and_check(small_checkerboard.sample(), box(9000, 9000, 9999, 9999), 1, 0.75)
  expect grown.gaps.is_empty() and grown.placements.size == 100
}

// Returns a square of clumps, from column 40 and row 100.
fn distant_clumps(lattice: ClumpLattice, count: Size) -> List<Thing> {
  cells(count, count, :by_rows).flat_map(((i, k)) => lattice.clump_at(40 + i, 100 + k))
}

test "a distant lattice of clumps stands on the sample's own places" {
  grown = extend_and_check(bolts().sample(), box(19750, 19900, 22250, 20900), each(1..=5), 0.75)
  expect grown.placements.size == 50 and grown.gaps.is_empty()
  expect objects_of(grown) == Set.of(distant_clumps(bolts(), 5))
}

test "a distant region between the places of clumps gets nothing, and no gap" {
  grown = extend_and_check(bolts().sample(), box(20100, 20020, 20400, 20180), each(1..=5), 0.75)
  expect grown.placements.is_empty() and grown.gaps.is_empty()
}

test "a distant lattice of clumps carries on from others that are off the sample's places" {
  moved = ClumpLattice { ..bolts(), clump: moved_by(bolts().clump, 70, 50) }
  others = distant_clumps(moved, 3)
  plot = box(19750, 19900, 22250, 20900)
  grown = extend_and_check(bolts().sample(), plot, each(1..=5), 0.75, others)
  expect grown.placements.size == 32 and grown.gaps.is_empty()
  expect objects_of(grown) == Set.of(distant_clumps(moved, 5)).difference(Set.of(others))
}
