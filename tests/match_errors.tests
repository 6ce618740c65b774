// Tests the errors that a caller is told, and the limit on them.

import arrangement { Placement, extend }
import random
import ./helpers/checks { extend_and_check }
import ./helpers/grids { bed, checkerboard, posts, small_checkerboard }
import ./helpers/plots { at, box, square }
import ./helpers/samples { Thing, distance, meadow, random_scatter, scatter, things }

// Four ferns surround the place for a tulip, and each is smaller than the sample's by the same
// amount. The sample's spots are 77 wide, and a partner is wholly unlike at three quarters of that.
test "an object and a gap both report an error that can be worked out by hand" {
  radius = each(10, 7, 1)
  expected = F64(10 - radius) / (77.0 * 0.75)
  ferns = things(
    [(-100, 0), (100, 0), (0, -100), (0, 100)].map(
      ((x, y)) => ("fern"[..], 9000 + x, 9000 + y, u16(radius))
    )
  )

  plot = box(9000, 9000, 9000, 9000)
  filled = extend_and_check(small_checkerboard.sample(), plot, 1, 0.2, ferns)
  expect filled.placements is [tulip]
    and tulip.error is some(measured)
    and (measured - expected).abs() < 1e-9
  if radius == 10 { return }
  refused = extend_and_check(small_checkerboard.sample(), plot, 1, expected - 0.01, ferns)
  expect refused.gaps.all(gap => gap.reason is :no_match)
  expect refused.gaps is [gap] and gap.best_error is some(error) and (error - expected).abs() < 1e-9
}

// Each spot is cleared out of a finished page and grown again by itself, so that nothing but the
// limit changes from one call to the next.
test "a gap's error is exactly the limit at which it would be filled" {
  sample = each(meadow(), scatter())
  page = extend_and_check(sample, square(2500), 1, 0.75).placements.map(each => each.object)
  var placed = 0
  for strict in extend_and_check(sample, square(2000), 1, 0.0).gaps {
    area = strict.area
    plot = box(area.low.x, area.low.y, area.high.x, area.high.y)
    others = page.filter(object => not plot.has(object.position))
    [gap] = extend_and_check(sample, plot, 1, 0.0, others).gaps else continue
    lowest = gap.best_error else continue
    expect extend_and_check(sample, plot, 2, lowest - 1e-12, others).gaps == [gap]
    filled = extend_and_check(sample, plot, 3, lowest, others)
    expect filled.gaps.is_empty() and filled.placements.all(each => each.error == lowest)
    placed += filled.placements.size
  }

  expect placed >= 10
}

test "the limit is 0.75 unless the caller gives one" {
  var rng = random.new(1)
  sample = random_scatter(10, 1)
  grown = extend(sample, square(3000).region(), edit rng)
  expect grown == extend_and_check(sample, square(3000), 1, 0.75)
  expect grown != extend_and_check(sample, square(3000), 1, 0.8)
}

test "an exact checkerboard's objects each report a measured error of 0" {
  grown = extend_and_check(checkerboard.sample(), bed(), 1, 0.0)
  expect grown.placements.size == 601 and grown.gaps.is_empty()
  expect grown.placements.all(each => each.error == 0.0)
}

test "the first post of a distant fence reports no error, and the rest a measured one" {
  fence = extend_and_check(posts.sample(), box(5000, 5000, 6999, 5000), 1, 0.75).placements
  across = fence.map(each => each.object.position.x).sorted()
  expect across == List.filled_by(20, i => across[0] + i * 100)
  expect fence[0].error is none and fence[1..].all(each => each.error is not none)
}

// The region is out of a match's sight, but the sample can be laid over both.
test "an object that's lined up from afar reports no error" {
  grown = extend_and_check(small_checkerboard.sample(), box(690, 90, 710, 110), each(1, 2), 0.75)
  expect grown.placements is [fern] and fern.object.position == at(700, 100) and fern.error is none
}

// Whether the page has an object that's just where the sample has a neighbor of the one copied.
fn has_exact_partner(placement: Placement<Int>, sample: [Thing], page: [Thing]) -> Bool {
  (copied, original) = (placement.object.position, sample[placement.source].position)
  sample.any(neighbor => page.any(other => {
    other.kind == neighbor.kind
      and other.position.x - copied.x == neighbor.position.x - original.x
      and other.position.y - copied.y == neighbor.position.y - original.y
  }))
}

type Place = Int where -6000 <= it <= 3000

// No match in these samples sees as far as 2,500. One that places an object sees all within 400.
test "an object reports an error just when it had something to be compared with" (
  x: Place,
  y: Place,
  seed: u8,
) {
  set_time_limit(120s)
  sample = each(meadow(), scatter())
  grown = extend_and_check(sample, box(x, y, x + 4000, y + 3000), seed, each(0.0, 0.2, 1.0))
  var page = copy sample, measured = copy sample
  for placement in grown.placements {
    object = placement.object
    if placement.error is some(error) {
      expect page.any(other => distance(object, other) < 2500.0)
      expect error > 0.0 or has_exact_partner(placement, sample, page)
      measured.push(object)
    } else {
      expect measured.all(other => distance(object, other) > 400.0)
    }

    page.push(object)
  }
}

test "a stricter limit leaves more gaps and fewer objects" {
  strict = extend_and_check(meadow(), square(4000), 1, 0.1)
  loose = extend_and_check(meadow(), square(4000), 1, 1.0)
  expect strict.gaps.size > 100 and strict.placements.size < loose.placements.size
  expect loose.gaps.all(gap => gap.best_error is none)
}
