// Reads a sample as an exact lattice of clumps, in which a lone object is a clump of one.

part of lattice

// Returns none unless the clumps repeat exactly, both across and down.
internal fn Lattice.of_clumps(discs: [Disc], clumps: [List<Size>]) -> Lattice? {
  shapes = clump_marks(discs, clumps, _ => 0)
  steps = try tiling_of(shapes)

  // Clumps of one shape are interchangeable, unless their kinds or sizes have an order.
  repeats = tiling_of(clump_marks(discs, clumps, disc => (disc.kind, disc.radius)))
    else tiling_of(clump_marks(discs, clumps, disc => disc.kind))
    else steps
  places = discs.map(disc => disc.position)
  leftmost = shapes.map(mark => mark.position)
  firsts = one_of_each(leftmost, steps)
  tile = List
    .filled_by(clumps.size, i => i)
    .filter(i => firsts.has(leftmost[i]))
    .map(i => clumps[i].map(member => places[member]))
  Lattice {
    steps,
    repeats,
    starts: tile.flat_map(clump => clump),
    stride: steps,
    places,
    leeway: 0,
    widest_spot: try Pitch.of(min(narrowest_between(tile, steps), max_coordinate)),
    // A member has to be right on its place, since a mate's may be just as near.
    catchment: 0,
    repeat_length: repeats.longest(),
  }
}

// Whether some of these clumps are really its rows. A sample of single objects, or of only two
// clumps one way, may well be meant as dashes.
internal fn Lattice.has_rows_among(self, clumps: [List<Size>]) -> Bool {
  @starts.size > 1
    and @shows_three_each_way()
    and clumps.any(clump => one_of_each(clump.map(i => @places[i]), @steps).size < clump.size)
}

// Whether one of the sample's places has another on every side.
fn Lattice.shows_three_each_way(self) -> Bool {
  shown = Set.of(@places)
  ways = [@steps.first, @steps.second else return false]
  @places.any(place => ways.all(way => {
    [way, way.reversed()].all(side => place.shifted(side) is some(next) and shown.has(next))
  }))
}

// Marks each clump on its leftmost member. Two have the same label just if they have the same shape
// and their members have the same details, in whatever order those are listed.
fn clump_marks<Detail: Key + Ordered + Plain>(
  discs: [Disc],
  clumps: [List<Size>],
  detail_of: fn(Disc) -> Detail,
) -> List<Mark> {
  members = clumps.map(clump => {
    clump.map(i => (discs[i].position.x, discs[i].position.y, detail_of(discs[i]))).sorted()
  })

  leftmost = members.map(each => Point { x: each[0].0, y: each[0].1 })
  marks_of(leftmost, i => {
    members[i].map(((x, y, detail)) => (leftmost[i].shift_to(Point { x, y }), detail))
  })
}

// Returns the confirmed repeat of some clumps' marks, if it goes both across and down.
fn tiling_of(marks: [Mark]) -> Steps? {
  outline = convex_hull(marks.map(mark => mark.position))

  // This rules out a scatter without trying the way between each two of its clumps.
  if apparent_repeat(marks, outline, seen_from: outline.corners[0]) is none { return none }
  Steps { first, second } = try confirmed_repeat(marks, [], outline)
  slanting = try second
  upright = slanting.minus(Steps { first, second: none }.round(slanting))

  // A row that zigzags seems to repeat sideways too, but by less than any of its own steps.
  if upright.length() < first.length() { return none }
  Steps { first, second: upright }
}

// Any two clumps are at least this far apart, either across or down, when a tile of them repeats.
fn narrowest_between(tile: [List<Point>], steps: Steps) -> Int {
  var narrowest = steps.narrowest()
  for i, clump in tile {
    for j, other in tile {
      for between in clump.flat_map(from => other.map(to => from.shift_to(to))) {
        for way in steps.around() {
          moved = steps.round(between).plus(way)
          if i != j or moved.extent() > 0 {
            narrowest = min(narrowest, between.minus(moved).extent())
          }
        }
      }
    }
  }

  narrowest
}
