// Tests that an exact lattice of clumps stands on its places, and loses no clump without a gap.

import arrangement { Extension, Point }
import ./helpers/checks { extend_and_check }
import ./helpers/clump_lattices { ClumpLattice, bolts, poppies }
import ./helpers/plots { Plot, at, box }
import ./helpers/results { has_gap_near, objects_of }
import ./helpers/samples { things }

test "bolts and nuts get the row that's just inside the edge" {
  set_time_limit(120s)
  lattice = bolts()
  plot = box(-1050, -1250, 2850, 950)
  grown = extend_and_check(lattice.sample(), plot, each(1..=20), 0.75, margin: each(none, some(0)))
  expect grown.placements.size == 136 and objects_of(grown) == lattice.rest_of(plot)
}

test "a boulder takes just the clumps that it blocks, and leaves a gap for each" {
  set_time_limit(120s)
  lattice = poppies()
  plot = box(-1050, -1350, 2250, 1950)
  blocked = each(0, 1, 2)
  boulders = things([("boulder", 0, -350, 50), ("boulder", -50, -450, 150)])
  grown =
    extend_and_check(lattice.sample(), plot, each(1..=20), 0.75, boulders[..blocked].last_items(1))
  var expected = lattice.rest_of(plot)
  for k in 1..=blocked {
    expected = expected.difference(Set.of(lattice.clump_at(0, -k)))
    expect has_gap_near(grown, at(0, -300 * k), 300)
  }

  expect objects_of(grown) == expected and grown.placements.size == 303 - 3 * blocked
  expect grown.gaps.is_empty() == (blocked == 0)
}

test "a pair of posts doesn't slip by one post at the margin" {
  set_time_limit(120s)
  clump = things([("post", 0, 0, 10), ("post", 0, 40, 10)])
  lattice = ClumpLattice { clump, across: at(500, 0), down: at(0, 200), columns: 4, rows: 4 }
  plot = box(-850, -1250, 2350, 1450)
  grown = extend_and_check(lattice.sample(), plot, each(1..=20), 0.75, margin: 0)
  expect grown.placements.size == 136
  expect lattice.rest_of(plot).has_all(objects_of(grown))
}

type Step = Int where 100 <= it <= 160
type Stretch = Int where 100 <= it <= 300
type Slant = Int where -50 <= it <= 50
type Count = Int where 3 <= it <= 5
type Offset = Int where -20 <= it <= 20
type Part = bolt | nut
type Beyond = Int where 0 <= it <= 700
type Place = Int where -700 <= it <= 1300
type Girth = u16 where it <= 400
type Margin = Int where 0 <= it <= 120

// The long step is `stretch` percent of the short one. Members may overlap, or share a center.
data Design {
  step: Step,
  stretch: Stretch,
  slant: Slant,
  is_wide: Bool,
  size: (Count, Count),
  mate: (Part, Offset, Offset),
  third: (Part, Offset, Offset)?,
}

fn Design.lattice(self) -> ClumpLattice {
  var clump = things([("bolt", 0, 0, 6), (@mate.0.name, @mate.1, @mate.2, 4)])
  if @third is some((kind, x, y)) { clump += things([(kind.name, x, y, 3)]) }
  long = @step * @stretch / 100
  ClumpLattice {
    clump,
    across: if @is_wide { at(long, @slant) } else { at(@step, 0) },
    down: if @is_wide { at(0, @step) } else { at(@slant, long) },
    columns: @size.0,
    rows: @size.1,
  }
}

fn plot_around(lattice: ClumpLattice, beyond: [Beyond; 4]) -> Plot {
  box(-beyond[0], -beyond[1], 2 * lattice.across.x + beyond[2], 2 * lattice.down.y + beyond[3])
}

// Expects nothing off the lattice, and a gap within the longer step of each object that's lacking.
fn expect_on_places(lattice: ClumpLattice, plot: Plot, grown: Extension<Int>) {
  (placed, wanted) = (objects_of(grown), lattice.rest_of(plot))
  expect wanted.has_all(placed)
  ClumpLattice { across, down, .. } = lattice
  longer = max(across.x.pow(2) + across.y.pow(2), down.x.pow(2) + down.y.pow(2)).isqrt()
  for lost in wanted.difference(placed) { expect has_gap_near(grown, lost.position, longer) }
}

test "any exact lattice of clumps gets just the clumps that fit" (
  design: Design,
  beyond: [Beyond; 4],
  margin: Margin?,
  seed: u8,
) {
  set_time_limit(120s)
  lattice = design.lattice()
  plot = plot_around(lattice, beyond)
  grown =
    extend_and_check(lattice.sample(), plot, seed, 0.75, margin: margin.map(each => Int(each)))
  expect_on_places(lattice, plot, grown)
  expect grown.gaps.all(gap => gap.reason is :edge)
  width = margin else {
    expect objects_of(grown) == lattice.rest_of(plot)
    return
  }

  fitting = lattice.clumps_in(plot)
    .filter(clump => clump.all(object => plot.has_disc(object.position, object.radius + width)))
  expect objects_of(grown) == Set.of(fitting.flat_map(clump => clump))
}

test "any exact lattice of clumps has its clump or a gap at each place, whatever is in the way" (
  design: Design,
  beyond: [Beyond; 4],
  boulders: [(Place, Place, Girth); 2],
  pond: [(Place, Place); 3],
  margin: Margin?,
  seed: u8,
) {
  set_time_limit(120s)
  lattice = design.lattice()
  plot = Plot { ..plot_around(lattice, beyond), holes: [pond[..].map(((x, y)) => at(x, y))] }
  others = things(boulders.map(((x, y, radius)) => ("boulder"[..], x, y, radius)))
  max_error = each(0.0, 0.3, 0.75, 1.0)
  grown =
    extend_and_check(lattice.sample(), plot, seed, max_error, others, margin.map(each => Int(each)))
  expect_on_places(lattice, plot, grown)
}

test "the clumps that the edge cuts make no gap in the region's corner" {
  clump = things([
    ("bolt", 14, 8, 2),
    ("bolt", 0, 7, 1),
    ("bolt", 0, 13, 4),
    ("nut", -2, -3, 7),
    ("bolt", 0, 0, 5),
  ])

  lattice = ClumpLattice { clump, across: at(93, 0), down: at(38, 93), columns: 6, rows: 4 }
  plot = box(-50, -50, each(0..10) * 10 + 650, 465)
  grown = extend_and_check(lattice.sample(), plot, 1, 0.1)
  expect objects_of(grown) == lattice.rest_of(plot) and grown.gaps.is_empty()
}

test "a clump isn't lost in silence to a stray of its own kind" {
  lattice = ClumpLattice { ..bolts(), across: at(200, 0), columns: 3, rows: 3 }
  plot = box(-50, -50, 650, 450)
  grown = extend_and_check(lattice.sample(), plot, 1, 0.75, things([("bolt", 660, 200, 10)]))
  expect_on_places(lattice, plot, grown)
}

test "a clump is finished even if the member that it lacks shares a center with another" {
  clump = things([("pot", 0, 0, 20), ("fern", 0, 0, 10)])
  lattice = ClumpLattice { clump, across: at(200, 0), down: at(0, 200), columns: 3, rows: 3 }
  plot = box(-50, -50, 650, 450)
  pot = lattice.clump_at(3, 1)[0]
  grown = extend_and_check(lattice.sample(), plot, 1, 0.75, [pot])
  expect objects_of(grown) == lattice.rest_of(plot).difference(Set.of([pot]))
}

test "each clump of the sample gets copied, even those at its edge" {
  lattice = bolts()
  grown = extend_and_check(lattice.sample(), box(-2050, -1250, 4050, 1850), 1, 0.75)
  expect Set.of(grown.placements.map(each => each.source)).size == 40
}

// The clumps are too near each other to be told apart, and each row is short enough to be one.
test "short rows of crowded clumps carry on as a lattice" {
  lattice = ClumpLattice { ..poppies(), across: at(150, 0), down: at(0, 450), columns: 3, rows: 3 }
  plot = box(-700, -1000, 1000, 1900)
  expect objects_of(extend_and_check(lattice.sample(), plot, 1, 0.75)) == lattice.rest_of(plot)
}

// The kinds take turns from column to column, and the nuts' radii either do from row to row or
// don't repeat.
test "clumps of one shape keep the order of their kinds and of their repeating sizes" {
  sizes_repeat = each(false, true)
  sample = List.filled_by(25, n => n).flat_map(n => {
    (i, k) = (n % 5, n / 5)
    radius = u16(if sizes_repeat { 3 + k % 2 } else { 1 + n * n % 11 })
    things([
      (if i % 2 == 0 { "bolt" } else { "pin" }, i * 200, k * 200, 10),
      ("nut", i * 200 + 30, k * 200, radius),
    ])
  })

  grown = extend_and_check(sample, box(-700, -700, 1500, 1500), each(1, 2), 0.75)
  expect grown.placements.size == 2 * (11 * 11 - 25) and grown.gaps.is_empty()
  for object in objects_of(grown) {
    Point { x, y } = object.position
    if object.kind == "nut" {
      expect not sizes_repeat or object.radius == 3 + (y / 200).floor_mod(2)
    } else {
      expect object.kind == if x % 400 == 0 { "bolt" } else { "pin" }
    }
  }
}
