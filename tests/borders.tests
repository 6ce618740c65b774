// Tests that a region which is filled in two calls has no seam where they meet.

import ./helpers/checks { extend_and_check }
import ./helpers/plots { Plot, at, box }
import ./helpers/samples { Thing }

// Returns the plot's part of a lattice of clumps, 400 apart. Each has a bolt and some nuts.
fn clumps(nuts: [(Int, Int)], plot: Plot) -> List<Thing> {
  var objects = List<Thing>()
  for x in -400..=2400 by 400 {
    for y in -400..=2400 by 400 {
      objects.push(Thing { kind: "bolt", position: at(x, y), radius: 10, payload: 0 })
      for (across, down) in nuts {
        objects.push(Thing {
          kind: "nut",
          position: at(x + across, y + down),
          radius: 5,
          payload: 0,
        })
      }
    }
  }

  objects.filter(object => plot.has(object.position))
}

const whole = box(-100, -100, 2100, 1300)

// Fills the first plot, and then the second with that on the page. Together they make `whole`.
fn expect_no_seam(nuts: [(Int, Int)], first: Plot, second: Plot, seed: Int) {
  sample = clumps(nuts, box(-100, -100, 900, 900))
  earlier = extend_and_check(sample, first, seed, 0.75)
  others = earlier.placements.map(each => each.object)
  later = extend_and_check(sample, second, seed, 0.75, others)
  expect Set.of(sample + others + later.placements.map(each => each.object))
    == Set.of(clumps(nuts, whole))
  expect (earlier.gaps + later.gaps).all(gap => gap.reason is :no_match)
}

test "a bolt at the edge of one region gets its nut from the next" {
  expect_no_seam([(80, 0)], box(-100, -100, 1240, 1300), box(1241, -100, 2100, 1300), each(1, 2))
}

test "a gap shows where a clump has no room" {
  sample = clumps([(80, 0)], box(-100, -100, 900, 900))
  boulder = Thing { kind: "boulder", position: at(1600, 400), radius: 30, payload: 0 }
  grown = extend_and_check(sample, whole, each(1..=5), each(0.1, 0.3, 0.75, 1.0), [boulder])
  expect grown.gaps.any(gap => gap.reason is :no_room and gap.area.has(boulder.position))
}

type Offset = Int where 20 <= it <= 70
type Border = Int where 1130 <= it <= 1270
type Lean = Int where -150 <= it <= 150

// The second region is either the rest of the ground, or all of it again.
test "any lattice of clumps is the same in two calls as in one" (
  offsets: [Offset; 3],
  border: Border,
  lean: Lean,
  seed: u8,
) {
  set_time_limit(120s)
  nuts = [(Int(offsets[0]), 0), (-offsets[1], Int(offsets[2]))]
  first = Plot {
    outline: [at(-100, -100), at(border - lean, -100), at(border + lean, 1300), at(-100, 1300)],
  }

  second = each(Plot { ..whole, holes: [first.outline] }, whole)
  expect_no_seam(nuts.first_items(each(1, 2)), first, second, seed)
}
