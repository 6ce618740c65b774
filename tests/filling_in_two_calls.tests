// Tests that a region which is filled in two calls has no seam where they meet.

import arrangement { Coordinate }
import ./helpers/checks { extend_and_check }
import ./helpers/clump_lattices { ClumpLattice, square_of }
import ./helpers/plots { Plot, at, box }
import ./helpers/results { new_objects, objects_of }
import ./helpers/samples { Thing, things, without_payloads }

// Three clumps each way, 400 apart. Each has a bolt and some nuts.
fn bolts_with(nuts: [(Coordinate, Coordinate)]) -> ClumpLattice {
  clump = things([("bolt", 0, 0, 10)]) + things(nuts.map(((x, y)) => ("nut"[..], x, y, u16(5))))
  square_of(without_payloads(clump), 400, 3)
}

const whole = box(-100, -100, 2100, 1300)

// Fills the first plot, and then the second with that on the page. Together they make `whole`.
fn expect_no_seam(lattice: ClumpLattice, first: Plot, second: Plot, seed: Int) {
  earlier = extend_and_check(lattice.sample(), first, seed, 0.75)
  later = extend_and_check(lattice.sample(), second, seed, 0.75, new_objects(earlier))
  expect objects_of(earlier).union(objects_of(later)) == lattice.rest_of(whole)
  expect (earlier.gaps + later.gaps).all(gap => gap.reason is :no_match)
}

test "a bolt at the edge of one region gets its nut from the next" {
  expect_no_seam(
    bolts_with([(80, 0)]),
    box(-100, -100, 1240, 1300),
    box(1241, -100, 2100, 1300),
    each(1, 2),
  )
}

test "a gap shows where a clump has no room" {
  sample = bolts_with([(80, 0)]).sample()
  boulder = Thing { kind: "boulder", position: at(1600, 400), radius: 30, payload: 0 }
  grown = extend_and_check(sample, whole, each(1..=5), each(0.1, 0.3, 0.75, 1.0), [boulder])
  expect grown.gaps.any(gap => gap.reason is :no_room and gap.area.has(boulder.position))
}

type Offset = Int where 20 <= it <= 70
type Border = Int where 1130 <= it <= 1270
type Lean = Int where -150 <= it <= 150

// The second region is either the rest of the ground, or all of it again.
test "any lattice of clumps is the same in two calls as in one" (
  offsets: [Offset; 3],
  border: Border,
  lean: Lean,
  seed: u8,
) {
  set_time_limit(120s)
  nuts: List<(Coordinate, Coordinate)> = [(offsets[0], 0), (-offsets[1], offsets[2])]
  first = Plot {
    outline: [at(-100, -100), at(border - lean, -100), at(border + lean, 1300), at(-100, 1300)],
  }

  second = each(Plot { ..whole, holes: [first.outline] }, whole)
  expect_no_seam(bolts_with(nuts.first_items(each(1, 2))), first, second, seed)
}
