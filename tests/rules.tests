// Tests the rules in NOTES.md from outside, by slow searches that share nothing with the package.

import arrangement { Coordinate, Extension, Point, Region, extend }
import random
import ./samples { Thing, meadow, scatter, square, things }

fn squared_distance(a: Thing, b: Thing) -> Int {
  (a.position.x - b.position.x).pow(2) + (a.position.y - b.position.y).pow(2)
}

fn clearance(a: Thing, b: Thing) -> Int { squared_distance(a, b).isqrt() - a.radius - b.radius }

// Returns the smallest squared distance and the smallest clearance for each pair of kinds.
fn smallest_spacings(sample: [Thing]) -> Map<(Text, Text), (Int, Int)> {
  var smallest = Map<(Text, Text), (Int, Int)>()
  for i, a in sample {
    for b in sample[..i] + sample[i + 1..] {
      (centers, edges) = smallest.get((a.kind, b.kind)) else (Int.max_value(), Int.max_value())
      smallest[(a.kind, b.kind)] =
        (min(centers, squared_distance(a, b)), min(edges, clearance(a, b)))
    }
  }

  smallest
}

fn extend_and_check(
  sample: [Thing],
  region: Region,
  seed: Int,
  max_error: F64,
  others: [Thing] = [],
) -> Extension<Int> {
  var rng = random.new(seed)
  grown = extend(sample, region, edit rng, max_error, others)
  smallest = smallest_spacings(sample)
  var page = sample + others
  for placement in grown.placements {
    object = placement.object
    original = sample[placement.source]
    expect (object.kind, object.radius, object.payload)
      == (original.kind, original.radius, original.payload)
    expect region.has(object.position) and 0.0 <= placement.error <= max_error
    expect not grown.gaps.any(gap => gap.area.has(object.position))
    for other in page {
      (centers, edges) = smallest.get((object.kind, other.kind)) else (1, 0)
      expect squared_distance(object, other) >= centers and clearance(object, other) >= edges
    }

    page.push(object)
  }

  for gap in grown.gaps {
    if gap.best_error is some(error) { expect max_error < error <= 1.0 }
  }

  grown
}

type Kind = ant | bee | cat
type Place = Int where -10 <= it <= 10
type Girth = u8 where it <= 30
type Quarters = Int where 0 <= it <= 4
type Row = (Kind, Place, Place, Girth)

fn things_from(rows: [Row]) -> List<Thing> {
  things(rows.map(((kind, x, y, radius)) => (kind.name, x * 10, y * 10, u16(radius))))
}

test "the rules hold for any sample, region and neighbors" (
  rows: List<Row>,
  others: List<Row>,
  corners: List<(Place, Place)>,
  allowed: Quarters,
  seed: u8,
) {
  set_time_limit(120s)
  sample = things_from(rows)
  region = Region.polygon(corners.map(((x, y)) => Point { x: x * 15, y: y * 15 }))
  has_scale = sample.any(object => object.position != sample[0].position)
  _ = extend_and_check(sample, region, seed, F64(allowed) / 4.0, things_from(others)) catch e {
    expect e == :sample_too_small and not has_scale
    return
  }

  expect has_scale
}

test "a stricter limit leaves more gaps and fewer objects" {
  strict = extend_and_check(meadow(), square(4000), 1, 0.1)
  loose = extend_and_check(meadow(), square(4000), 1, 1.0)
  expect strict.gaps.size > 100 and strict.placements.size < loose.placements.size
  expect loose.gaps.all(gap => gap.best_error is none)
}

test "no part of the region is left bare without a gap to say so" {
  grown = extend_and_check(scatter(), square(4000), 1, each(0.0, 0.2, 0.75))
  page = scatter() + grown.placements.map(placement => placement.object)
  for x in -3500..=3500 by 250 {
    for y in -3500..=3500 by 250 {
      probe = things([("probe", x, y, 0)])[0]
      marks = page + things(
        grown.gaps.map(gap => ("gap"[..], gap.area.center().x, gap.area.center().y, u16(0)))
      )
      expect marks.any(mark => squared_distance(probe, mark) < 700 * 700)
    }
  }
}

test "new objects keep off a boulder of a kind that the sample lacks" {
  grown = extend_and_check(scatter(), square(4000), 1, 0.75, things([("boulder", 2500, 0, 1200)]))
  expect grown.placements.size > 150
}

test "a second region carries on from the first" {
  first = extend_and_check(meadow(), square(2500), 1, 0.75).placements.map(each => each.object)
  beside = Region.rectangle(Point { x: 2501, y: -2500 }, Point { x: 7500, y: 2500 })
  expect extend_and_check(meadow(), beside, 2, 0.75, first).placements.size > 70
}

test "the same seed gives the same result, and another gives another" {
  first = extend_and_check(meadow(), square(3000), 1, 0.75)
  expect first == extend_and_check(meadow(), square(3000), 1, 0.75)
  expect first != extend_and_check(meadow(), square(3000), 2, 0.75)
}

test "a region among the sample's own objects gets nothing" {
  grown = extend_and_check(meadow(), square(300), 1, 1.0)
  expect grown.placements.is_empty() and grown.gaps.is_empty()
}

test "the largest coordinates and radii don't overflow" {
  far: Coordinate = 1_000_000_000
  width = each(far, 2 * far / 3, far / 4)
  var sample = things([
    ("a", -far, -far, 0),
    ("a", -far + width, -far, 0),
    ("b", -far, -far + width, 0),
    ("b", -far + width, -far + width, 0),
  ])
  if each(false, true) {
    sample.push(Thing { ..sample[0], position: Point { x: far, y: far }, radius: far })
  }

  _ = extend_and_check(sample, square(far), 1, 1.0, [
    Thing { ..sample[0], kind: "sun", radius: far },
  ])
}
