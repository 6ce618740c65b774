// Tests that odd and extreme input causes no panic, and breaks none of the rules that
// helpers/checks.tests checks, such as the spacing and the region.

import arrangement { Coordinate, Point }
import ./helpers/checks { extend_and_check }
import ./helpers/generated { AnyThing, Kind, Quarters, SmallRadius, Tens, things_from }
import ./helpers/plots { Plot, at, box, square }
import ./helpers/samples { Thing, things }

test "the rules hold for any sample, region and neighbors" (
  rows: List<AnyThing>,
  others: List<AnyThing>,
  corners: List<(Tens, Tens)>,
  hole: List<(Tens, Tens)>,
  allowed: Quarters,
  margin: SmallRadius,
  seed: u8,
) {
  set_time_limit(120s)
  sample = things_from(rows)
  plot = Plot {
    outline: corners.map(((x, y)) => at(x * 15, y * 15)),
    holes: [hole.map(((x, y)) => at(x * 10, y * 10))],
  }

  has_scale = sample.any(object => object.position != sample[0].position)
  _ = extend_and_check(
    sample,
    plot,
    seed,
    F64(allowed) / 4.0,
    things_from(others),
    each(none, some(Int(margin))),
  ) catch e {
    expect e == :sample_too_small and not has_scale
    return
  }

  expect has_scale
}

test "the largest coordinates and radii don't overflow" {
  far: Coordinate = 1_000_000_000
  width = each(far, 2 * far / 3, far / 4)
  var sample = things([
    ("a", -far, -far, 0),
    ("a", -far + width, -far, 0),
    ("b", -far, -far + width, 0),
    ("b", -far + width, -far + width, 0),
  ])
  if each(false, true) {
    sample.push(Thing { ..sample[0], position: Point { x: far, y: far }, radius: far })
  }

  _ = extend_and_check(
    sample,
    square(far),
    1,
    1.0,
    [Thing { ..sample[0], kind: "sun", radius: far }],
    each(none, some(0), some(Int(far))),
  )
}

type Stride = Int where 1 <= it <= 500_000_000
type Permille = Int where -150 <= it <= 150

// Some of these are too crooked to be read as lattices.
test "the rules hold for a grid or a row of any scale, at the end of the range of coordinates" (
  across: Stride,
  rows: Quarters,
  objects: [(Kind, Permille, Permille); 12],
  allowed: Quarters,
  seed: u8,
) {
  set_time_limit(120s)
  far = 1_000_000_000
  sample = List.filled_by(3 * max(rows, 1), i => {
    (kind, x, y) = objects[i]
    position = at(
      min(far - i % 3 * across + x * across / 1000, far),
      min(far - i / 3 * across + y * across / 1000, far),
    )

    Thing { kind: kind.name, position, radius: across / 10, payload: i }
  })

  near = max(far - 6 * across, -far)
  _ = extend_and_check(
    sample,
    box(near, near, far, far),
    seed,
    F64(allowed) / 4.0,
    margin: each(none, some(across / 2)),
  )
}
