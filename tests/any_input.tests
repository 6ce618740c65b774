// Tests the rules in NOTES.md from outside.

import arrangement { Coordinate, Point }
import ./helpers/checks { extend_and_check, squared_distance }
import ./helpers/generated { AnyThing, Kind, Quarters, SmallRadius, Tens, things_from }
import ./helpers/plots { Plot, at, box, square }
import ./helpers/samples { Thing, meadow, scatter, things }

test "the rules hold for any sample, region and neighbors" (
  rows: List<AnyThing>,
  others: List<AnyThing>,
  corners: List<(Tens, Tens)>,
  hole: List<(Tens, Tens)>,
  allowed: Quarters,
  margin: SmallRadius,
  seed: u8,
) {
  set_time_limit(120s)
  sample = things_from(rows)
  plot = Plot {
    outline: corners.map(((x, y)) => at(x * 15, y * 15)),
    holes: [hole.map(((x, y)) => at(x * 10, y * 10))],
  }

  has_scale = sample.any(object => object.position != sample[0].position)
  _ = extend_and_check(
    sample,
    plot,
    seed,
    F64(allowed) / 4.0,
    things_from(others),
    each(none, some(Int(margin))),
  ) catch e {
    expect e == :sample_too_small and not has_scale
    return
  }

  expect has_scale
}

test "a stricter limit leaves more gaps and fewer objects" {
  strict = extend_and_check(meadow(), square(4000), 1, 0.1)
  loose = extend_and_check(meadow(), square(4000), 1, 1.0)
  expect strict.gaps.size > 100 and strict.placements.size < loose.placements.size
  expect loose.gaps.all(gap => gap.best_error is none)
}

test "no part of the region is left bare without a gap to say so" {
  grown = extend_and_check(scatter(), square(4000), 1, each(0.0, 0.2, 0.75))
  page = scatter() + grown.placements.map(placement => placement.object)
  for x in -3500..=3500 by 250 {
    for y in -3500..=3500 by 250 {
      probe = things([("probe", x, y, 0)])[0]
      marks = page + things(
        grown.gaps.map(gap => ("gap"[..], gap.area.center().x, gap.area.center().y, u16(0)))
      )
      expect marks.any(mark => squared_distance(probe, mark) < 700 * 700)
    }
  }
}

test "new objects keep off a boulder of a kind that the sample lacks" {
  grown = extend_and_check(scatter(), square(4000), 1, 0.75, things([("boulder", 2500, 0, 1200)]))
  expect grown.placements.size > 150
}

test "a second region carries on from the first" {
  first = extend_and_check(meadow(), square(2500), 1, 0.75).placements.map(each => each.object)
  beside = box(2501, -2500, 7500, 2500)
  expect extend_and_check(meadow(), beside, 2, 0.75, first).placements.size > 70
}

test "the same seed gives the same result, and another gives another" {
  first = extend_and_check(meadow(), square(3000), 1, 0.75)
  expect first == extend_and_check(meadow(), square(3000), 1, 0.75)
  expect first != extend_and_check(meadow(), square(3000), 2, 0.75)
}

test "a region among the sample's own objects gets nothing" {
  grown = extend_and_check(meadow(), square(300), 1, 1.0)
  expect grown.placements.is_empty() and grown.gaps.is_empty()
}

// The spacing rule alone would let the lattice fill these.
test "a clearing and a notch in the sample stay empty" {
  var rows = List<(Str, Coordinate, Coordinate, u16)>()
  for x in 0..7 {
    for y in 0..7 {
      is_open = y >= 5 and 2 <= x <= 4 or (x, y) == (1, 1)
      if not is_open { rows.push(("dot", x * 100, y * 100, 10)) }
    }
  }

  grown = extend_and_check(things(rows), square(1000), each(1, 2, 3), 1.0)
  expect grown.placements.size > 300
}

// The sample is an L of pairs, whose outline crosses its open side where x + y is 2200. The others
// come up to that from outside, and their next pairs would have a nut on one side and a bolt on the
// other.
test "a clump isn't copied across the sample's outline" {
  var rows = List<(Str, Coordinate, Coordinate, u16)>(), others = copy rows
  for x in 0..=1800 by 300 {
    for y in 0..=1800 by 300 {
      if min(x, y) <= 300 {
        rows.extend([("nut", x, y, 10), ("bolt", x + 100, y, 10)])
      } else if x + y >= 2400 {
        others.extend([("nut", x + 50, y, 10), ("bolt", x + 150, y, 10)])
      }
    }
  }

  grown = extend_and_check(things(rows), box(600, 600, 4000, 1500), 1, 1.0, things(others))
  expect not grown.placements.is_empty()
}

test "the largest coordinates and radii don't overflow" {
  far: Coordinate = 1_000_000_000
  width = each(far, 2 * far / 3, far / 4)
  var sample = things([
    ("a", -far, -far, 0),
    ("a", -far + width, -far, 0),
    ("b", -far, -far + width, 0),
    ("b", -far + width, -far + width, 0),
  ])
  if each(false, true) {
    sample.push(Thing { ..sample[0], position: Point { x: far, y: far }, radius: far })
  }

  _ = extend_and_check(
    sample,
    square(far),
    1,
    1.0,
    [Thing { ..sample[0], kind: "sun", radius: far }],
    each(none, some(0), some(Int(far))),
  )
}

type Stride = Int where 1 <= it <= 500_000_000
type Permille = Int where -150 <= it <= 150

// Some of these are too crooked to be read as lattices.
test "the rules hold for a grid or a row of any scale, at the end of the range of coordinates" (
  across: Stride,
  rows: Quarters,
  objects: [(Kind, Permille, Permille); 12],
  allowed: Quarters,
  seed: u8,
) {
  set_time_limit(120s)
  far = 1_000_000_000
  sample = List.filled_by(3 * max(rows, 1), i => {
    (kind, x, y) = objects[i]
    position = at(
      min(far - i % 3 * across + x * across / 1000, far),
      min(far - i / 3 * across + y * across / 1000, far),
    )

    Thing { kind: kind.name, position, radius: across / 10, payload: i }
  })

  near = max(far - 6 * across, -far)
  _ = extend_and_check(
    sample,
    box(near, near, far, far),
    seed,
    F64(allowed) / 4.0,
    margin: each(none, some(across / 2)),
  )
}
