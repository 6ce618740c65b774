// Tests the errors that a caller is told.

import arrangement { extend }
import random
import ./checks { extend_and_check }
import ./plots { at, box, square }
import ./samples { checkerboard, meadow, random_scatter, scatter, things }

// Four studs surround the place for a tile, and each is smaller than the sample's by the same
// amount. The sample's spots are 77 wide, and a partner is wholly unlike at three quarters of that.
test "an object and a gap both report an error that can be worked out by hand" {
  radius = each(10, 7, 1)
  expected = F64(10 - radius) / (77.0 * 0.75)
  studs = things(
    [(-100, 0), (100, 0), (0, -100), (0, 100)].map(
      ((x, y)) => ("stud"[..], 9000 + x, 9000 + y, u16(radius))
    )
  )

  plot = box(9000, 9000, 9000, 9000)
  filled = extend_and_check(checkerboard(at(0, 0)), plot, 1, 0.2, studs)
  expect filled.placements is [tile] and (tile.error - expected).abs() < 1e-9
  if radius == 10 { return }
  refused = extend_and_check(checkerboard(at(0, 0)), plot, 1, expected - 0.01, studs)
  expect refused.gaps.all(gap => gap.reason is :no_match)
  expect refused.gaps is [gap] and gap.best_error is some(error) and (error - expected).abs() < 1e-9
}

// Each spot is cleared out of a finished page and grown again by itself, so that nothing but the
// limit changes from one call to the next.
test "a gap's error is exactly the limit at which it would be filled" {
  sample = each(meadow(), scatter())
  page = extend_and_check(sample, square(2500), 1, 0.75).placements.map(each => each.object)
  var placed = 0
  for strict in extend_and_check(sample, square(2000), 1, 0.0).gaps {
    area = strict.area
    plot = box(area.low.x, area.low.y, area.high.x, area.high.y)
    others = page.filter(object => not plot.has(object.position))
    [gap] = extend_and_check(sample, plot, 1, 0.0, others).gaps else continue
    lowest = gap.best_error else continue
    expect extend_and_check(sample, plot, 2, lowest - 1e-12, others).gaps == [gap]
    filled = extend_and_check(sample, plot, 3, lowest, others)
    expect filled.gaps.is_empty() and filled.placements.all(each => each.error == lowest)
    placed += filled.placements.size
  }

  expect placed >= 10
}

test "the limit is 0.75 unless the caller gives one" {
  var rng = random.new(1)
  sample = random_scatter(10, 1)
  grown = extend(sample, square(3000).region(), edit rng)
  expect grown == extend_and_check(sample, square(3000), 1, 0.75)
  expect grown != extend_and_check(sample, square(3000), 1, 0.8)
}
