// Reads a sample as an exact lattice of clumps, in which a lone object is a clump of one.

part of lattice

// Returns none unless the clumps repeat exactly, both across and down.
internal fn Lattice.of_clumps(discs: [Disc], clumps: [List<Size>]) -> Lattice? {
  unsized = discs.map(disc => Disc { ..disc, radius: 0 })
  shapes = marks_of(unsized.map(disc => Disc { ..disc, kind: 0 }), clumps)
  steps = try tiling_steps(shapes)

  // Clumps of one shape can stand in for each other, unless their kinds or sizes have an order.
  repeats =
    tiling_steps(marks_of(discs, clumps)) else tiling_steps(marks_of(unsized, clumps)) else steps
  places = discs.map(disc => disc.position)
  marks = shapes.map(mark => mark.position)
  first_marks = one_of_each(marks, steps)
  tile = List
    .filled_by(clumps.size, i => i)
    .filter(i => first_marks.has(marks[i]))
    .map(i => clumps[i].map(member => places[member]))
  Lattice {
    steps,
    repeats,
    starts: tile.flat_map(clump => clump),
    stride: steps,
    is_of_clumps: true,
    is_exact: true,
    places,
    leeway: 0,
    widest_spot: try Pitch.of(min(narrowest_between(tile, steps), max_coordinate)),
    repeat_length: repeats.longest(),
  }
}

// Whether some of these clumps are really its rows. A sample of single objects, or of only two
// clumps one way, may well be meant as dashes.
internal fn Lattice.has_rows_among(self, clumps: [List<Size>]) -> Bool {
  @starts.size > 1
    and @shows_three_each_way()
    and clumps.any(clump => one_of_each(clump.map(i => @places[i]), @steps).size < clump.size)
}

// Whether one of the sample's places has another on every side.
fn Lattice.shows_three_each_way(self) -> Bool {
  shown = Set.of(@places)
  ways = [@steps.first, @steps.second else return false]
  @places.any(place => ways.all(way => {
    [way, way.reversed()].all(side => place.shifted(side) is some(next) and shown.has(next))
  }))
}

// Returns one disc for each clump, on its leftmost member. Two have the same kind just if their
// clumps are alike, in whatever order the members are listed.
fn marks_of(discs: [Disc], clumps: [List<Size>]) -> List<Disc> {
  var kinds = Map<List<(Shift, Size, Int)>, Size>(), marks = List<Disc>()
  for clump in clumps {
    members = clump
      .map(member => discs[member])
      .sorted_by(disc => (disc.position.x, disc.position.y, disc.kind, disc.radius))
    position = members[0].position
    likeness = members.map(disc => (position.shift_to(disc.position), disc.kind, Int(disc.radius)))
    kind = kinds.get_or_insert(likeness, marks.size)
    marks.push(Disc { kind, position, radius: 0 })
  }

  marks
}

// Any two clumps are at least this far apart, either across or down, when a tile of them repeats.
fn narrowest_between(tile: [List<Point>], steps: Steps) -> Int {
  var narrowest = steps.narrowest()
  for i, clump in tile {
    for j, other in tile {
      for between in clump.flat_map(from => other.map(to => from.shift_to(to))) {
        for way in steps.around() {
          moved = steps.round(between).plus(way)
          if i != j or moved.extent() > 0 {
            narrowest = min(narrowest, between.minus(moved).extent())
          }
        }
      }
    }
  }

  narrowest
}
