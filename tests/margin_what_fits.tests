// Tests that a margin keeps objects and clumps whole, and reports what it leaves out.

import arrangement { Point }
import ./helpers/checks { extend_and_check }
import ./helpers/clump_lattices { pairs }
import ./helpers/grids { bed, checkerboard }
import ./helpers/plots { Plot, at, box }
import ./helpers/results { has_gap_near, new_objects, planting_sizes }
import ./helpers/samples { Thing, moved_by, things }

test "a checkerboard's outermost objects stay while they just fit, and then give edge gaps" {
  plot = box(-1020, -1020, 1620, 1220)
  snug = extend_and_check(checkerboard.sample(), plot, 1, 0.0, margin: 5)
  expect snug.placements.size == 601 and snug.gaps.is_empty() and snug.clumps.size == 20

  short = extend_and_check(checkerboard.sample(), plot, 1, 0.0, margin: 6)
  expect short.placements.size == 505 and short.gaps.all(gap => gap.reason is :edge)
  for each in short.placements {
    Point { x, y } = each.object.position
    expect x % 100 == 0 and y % 100 == 0 and checkerboard.has_kind_of(each.object)
  }

  for x in -1000..=1600 by 100 {
    for y in -1000..=1200 by 100 {
      if x is -1000 | 1600 or y is -1000 | 1200 { expect has_gap_near(short, at(x, y), 100, :edge) }
    }
  }
}

test "an object may touch a hole's slanting side, at any scale" {
  scale = each(1, 500_000)
  sample = checkerboard.sample().map(object => Thing {
    ..object,
    position: at(object.position.x * scale, object.position.y * scale),
    radius: object.radius * scale,
  })

  hole = [at(993, 524), at(1025, 500), at(1040, 540)]
  plot = Plot {
    outline: bed().outline.map(corner => at(corner.x * scale, corner.y * scale)),
    holes: [hole[..].map(corner => at(corner.x * scale, corner.y * scale))],
  }

  touching = extend_and_check(sample, plot, 1, 0.75, margin: 0)
  expect touching.placements.size == 601 and touching.gaps.is_empty()
  apart = extend_and_check(sample, plot, 1, 0.75, margin: 1)
  expect apart.placements.size == 600
  expect has_gap_near(apart, at(1000 * scale, 500 * scale), 100 * scale, :edge)
}

test "an object that would cover a whole hole is left out" {
  plot = Plot { ..bed(), holes: [[at(1203, 3), at(1206, 3), at(1203, 6)]] }
  expect extend_and_check(checkerboard.sample(), plot, 1, 0.75).placements.size == 601
  grown = extend_and_check(checkerboard.sample(), plot, 1, 0.75, margin: 0)
  expect grown.placements.size == 600 and has_gap_near(grown, at(1200, 0), 100, :edge)
  expect grown.placements.all(each => each.object.position != at(1200, 0))
}

test "a pair that the edge would cut is left out, with an edge gap" {
  grown = extend_and_check(pairs(), box(-1100, -1100, 2030, 2100), 1, 0.75, margin: 0)
  expect planting_sizes(grown) == List.filled(33, 2) and grown.gaps.all(gap => gap.reason is :edge)
  for y in -1000..=2000 by 500 { expect has_gap_near(grown, at(2000, y), 500, :edge) }
}

// Three pairs each way are too few for a perfect match everywhere, even where nothing is cut.
test "a pair that's left out is no mismatch for the ones beside it" {
  uncut = extend_and_check(pairs(), box(-1100, -1100, 1800, 2100), 1, 0.0)
  grown = extend_and_check(pairs(), box(-1100, -1100, 2030, 2100), 1, 0.0, margin: 0)
  expect grown.placements.size == uncut.placements.size
  expect grown.gaps.filter(gap => gap.reason is not :edge) == uncut.gaps
}

test "a pair among the others is finished only if the rest of it fits" {
  cut = extend_and_check(pairs(), box(-1100, -1100, 2030, 2100), 1, 0.75)
  others = new_objects(cut)
  plot = box(2031, -1100, 3100, 2100)
  finished = extend_and_check(pairs(), plot, 1, 0.75, others, margin: 0)
  expect planting_sizes(finished).sorted() == List.filled(7, 1) + List.filled(14, 2)
  expect finished.placements.count(each => each.object.position.x == 2060) == 7

  unfinished = extend_and_check(pairs(), plot, 1, 0.75, others, margin: 20)
  expect planting_sizes(unfinished) == List.filled(14, 2)
  for y in -1000..=2000 by 500 { expect has_gap_near(unfinished, at(2060, y), 500, :edge) }
}

test "a clump isn't cut by the end of the range of coordinates" {
  far = 1_000_000_000
  sample = moved_by(pairs(), far - 1530, 0)
  grown = extend_and_check(sample, box(far - 1600, -100, far, 1100), 1, 0.75, margin: 0)
  expect grown.placements.is_empty() and has_gap_near(grown, at(far - 30, 500), 500, :edge)
}

test "the margin doesn't keep new objects from the others, which needn't fit" {
  boulder = things([("boulder", 700, 230, 115)])
  grown =
    extend_and_check(checkerboard.sample(), box(-100, -100, 900, 200), 1, 0.75, boulder, margin: 80)
  expect grown.placements.any(each => each.object.position == at(700, 100))
}
