// Tests regions that are too far from the sample to carry on from it, and start a patch of their
// own.

import arrangement { Coordinate }
import ./checks { extend_and_check }
import ./plots { Plot, at, box }
import ./samples { checkerboard, things }
import ./seams { expect_checkerboard }

// The patch may start anywhere, but one tile says where all the rest belong.
fn expect_whole_patch(plot: Plot, seed: Int) {
  grown = extend_and_check(checkerboard(at(0, 0)), plot, seed, 0.75)
  tile =
    grown.placements.first_where(each => each.object.kind == "tile") else panic("the plot is empty")
  _ = expect_checkerboard(plot, tile.object.position, seed)
}

// Expects posts 100 apart, with no room for another at either end.
fn expect_whole_fence(top: Coordinate, width: Int, seed: Int) {
  row = things(List.filled_by(4, i => ("post"[..], i * 100, 0, u16(10))))
  grown = extend_and_check(row, box(5000, top, 6999, top + width), seed, 0.75)
  across = grown.placements.map(each => each.object.position.x).sorted()
  expect across.size == 20 and across == List.filled_by(20, i => across[0] + i * 100)
}

test "a distant checkerboard has its corner" {
  expect_whole_patch(box(6457, 6061, 6944, 6915), each(0..20))
}

test "a row is copied along a distant line" { expect_whole_fence(5000, 0, each(0..5)) }

type Place = Int where 5000 <= it <= 5999
type Length = Int where 200 <= it <= 700

test "a checkerboard is whole in any distant rectangle, diamond or triangle" (
  x: Place,
  y: Place,
  width: Length,
  height: Length,
  seed: u8,
) {
  set_time_limit(120s)
  plot = each(
    box(x, y, x + width, y + height),
    Plot { outline: [at(x - width, y), at(x, y - height), at(x + width, y), at(x, y + height)] },
    Plot { outline: [at(x, y), at(x + 300 + width, y), at(x + 300 + width, y + 300 + height)] },
  )

  expect_whole_patch(plot, seed)
}

type Thin = Int where 0 <= it <= 60

test "a row is whole along any distant strip" (top: Place, width: Thin, seed: u8) {
  set_time_limit(120s)
  expect_whole_fence(top, width, seed)
}

type Distance = Int where 200 <= it <= 800

// The sample can be laid over the near edge of some of these, and only just.
test "a checkerboard is whole at any distance, whether or not it's in step" (
  distance: Distance,
  y: Length,
  seed: u8,
) {
  set_time_limit(120s)
  expect_whole_patch(box(-distance - 500, y - 700, -distance, y - 100), seed)
}
