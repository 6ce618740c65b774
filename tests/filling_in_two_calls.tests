// Tests that a second call carries on from the first, and leaves no seam where they meet.

import arrangement { Coordinate }
import ./helpers/checks { extend_and_check }
import ./helpers/clump_lattices { ClumpLattice, poppies, square_of }
import ./helpers/plots { Plot, at, box, square }
import ./helpers/results { has_gap_near, new_objects, objects_of }
import ./helpers/samples { meadow, things, without_payloads }

// Three clumps each way, 400 apart. Each has a bolt and some nuts.
fn bolts_with(nuts: [(Coordinate, Coordinate)]) -> ClumpLattice {
  clump = things([("bolt", 0, 0, 10)]) + things(nuts.map(((x, y)) => ("nut"[..], x, y, u16(5))))
  square_of(without_payloads(clump), 400, 3)
}

const whole = box(-100, -100, 2100, 1300)

// Fills the first plot, and then the second with that on the page. Together they make `whole`.
fn expect_no_seam(lattice: ClumpLattice, first: Plot, second: Plot, seed: Int) {
  earlier = extend_and_check(lattice.sample(), first, seed, 0.75)
  later = extend_and_check(lattice.sample(), second, seed, 0.75, new_objects(earlier))
  expect objects_of(earlier).union(objects_of(later)) == lattice.rest_of(whole)
  expect (earlier.gaps + later.gaps).all(gap => gap.reason is :no_match)
}

test "a bolt at the edge of one region gets its nut from the next" {
  expect_no_seam(
    bolts_with([(80, 0)]),
    box(-100, -100, 1240, 1300),
    box(1241, -100, 2100, 1300),
    each(1, 2),
  )
}

type Offset = Int where 20 <= it <= 70
type Border = Int where 1130 <= it <= 1270
type Lean = Int where -150 <= it <= 150

// The second region is either the rest of the ground, or all of it again.
test "any lattice of clumps is the same in two calls as in one" (
  offsets: [Offset; 3],
  border: Border,
  lean: Lean,
  seed: u8,
) {
  set_time_limit(120s)
  nuts: List<(Coordinate, Coordinate)> = [(offsets[0], 0), (-offsets[1], offsets[2])]
  first = Plot {
    outline: [at(-100, -100), at(border - lean, -100), at(border + lean, 1300), at(-100, 1300)],
  }

  second = each(Plot { ..whole, holes: [first.outline] }, whole)
  expect_no_seam(bolts_with(nuts.first_items(each(1, 2))), first, second, seed)
}

test "a second region carries on from the first" {
  first = extend_and_check(meadow(), square(2500), 1, 0.75).placements.map(each => each.object)
  beside = box(2501, -2500, 7500, 2500)
  expect extend_and_check(meadow(), beside, 2, 0.75, first).placements.size > 70
}

test "a second call adds just what a budget held back, and reports the boulder" {
  set_time_limit(120s)
  sample = poppies().sample()
  plot = box(-1050, -1350, 2250, 1950)
  boulder = things([("boulder", 0, -350, 50)])
  seed = each(1..=5)
  (margin, count) = each((none, 100), (some(0), 99))
  first = extend_and_check(sample, plot, seed, 0.75, boulder, margin, budget: 100)
  second = extend_and_check(sample, plot, seed, 0.75, boulder + objects_of(first).keys(), margin)
  expect first.placements.size == count and second.placements.size == 300 - count
  expect objects_of(first).union(objects_of(second))
    == objects_of(extend_and_check(sample, plot, seed, 0.75, boulder, margin))
  expect second.gaps.all(gap => gap.reason is :no_room)
  expect has_gap_near(second, at(0, -300), 300)
}
