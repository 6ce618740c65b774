import ./geometry { Coordinate }

fn pattern_of(points: [(Coordinate, Coordinate)]) -> Pattern? {
  Pattern.of(points.map(((x, y)) => Disc { kind: 0, position: Point { x, y }, radius: 0 }))
}

test "a sample needs two different positions" {
  expect pattern_of([]) is none and pattern_of([(3, 4)]) is none
  expect pattern_of([(3, 4), (3, 4)]) is none
  expect pattern_of([(3, 4), (3, 5)])?.pitch == 1
}

test "the pitch shares out the hull's area, or a row's length" {
  expect pattern_of([(0, 0), (200, 0), (0, 200), (200, 200)])?.pitch == 100
  expect pattern_of([(0, 0), (0, 100), (0, 200), (0, 300)])?.pitch == 75
}

test "a match in the middle of a ring can see the ring" {
  var ring = List<(Coordinate, Coordinate)>()
  for step in 0..100 {
    angle = (F64(step) * 3.6).to_radians()
    x = (angle.cos() * 1000.0).to_int(-1000, 1000) else panic("a cosine is at most 1")
    y = (angle.sin() * 1000.0).to_int(-1000, 1000) else panic("a sine is at most 1")
    ring.push((x, y))
  }

  expect pattern_of(ring) is some(pattern) and pattern.reach > 1000
}

test "the outline is convex, is made of the points and has them all" (
  points: List<(Coordinate, Coordinate)>,
) {
  pattern = pattern_of(points) else return
  corners = pattern.outline.corners
  expect pattern.discs.all(disc => pattern.outline.has(disc.position))
  for i, corner in corners {
    expect points.has((corner.x, corner.y))
    next = corners[(i + 1) % corners.size]
    expect pattern.discs.all(disc => turn(corner, next, disc.position) >= 0)
  }
}

// The row's spots are 90 wide.
test "a match sees a whole repeat of a regular pattern, and no farther than usual otherwise" {
  row = List.filled_by(10, i => Disc {
    kind: if i % 3 == 2 { 2 } else { 0 },
    position: Point { x: i * 100, y: 0 },
    radius: 0,
  })

  expect Pattern.of(row) is some(exact) and exact.reach > 300 + 90
  by_eye = row.map(disc => Disc {
    ..disc,
    position: Point { ..disc.position, y: disc.position.x.pow(2) % 7 },
  })

  expect Pattern.of(by_eye) is some(regular) and regular.reach > 300 + 90
  uneven = row.map(disc => Disc {
    ..disc,
    position: Point { ..disc.position, y: disc.position.x.pow(2) % 7 * 8 },
  })

  expect Pattern.of(uneven)?.reach == 225
}

fn pairs_at(places: [(Coordinate, Coordinate)]) -> Pattern {
  pattern_of(places.flat_map(((x, y)) => List.filled_by(2, i => (x + i * 10, y))))
    else panic("the sample has a scale")
}

test "no spot of a lattice of clumps can reach two of them" {
  pattern = pairs_at(List.filled_by(25, n => (n % 5 * 100, n / 5 * 250)))
  expect pattern.sort is :lattice_of_clumps and pattern.pitch == 90
}

test "a row of clumps that zigzags is no lattice" {
  expect pairs_at(List.filled_by(9, n => (n * 100, n % 2))).sort.method is :matching
}

test "two pairs that are set apart stay one clump" {
  pattern = pairs_at(List.filled_by(8, n => (n / 2 * 500, n % 2 * 50)))
  expect pattern.clumps.size == 4 and pattern.sort.method is :matching
}

test "pairs stay clumps when the sample's last one is unfinished" {
  points =
    List<(Coordinate, Coordinate)>.filled_by(31, n => (n / 2 % 4 * 100 + n % 2 * 10, n / 8 * 100))
  expect pattern_of(points)?.clumps.size == 16
}

test "short rows stay clumps unless two longer ones make a grid of them" {
  (lengths, count) = each(([4, 4, 3], 3), ([5, 3, 3], 7), ([5, 5, 3], 13))
  var points = List<(Coordinate, Coordinate)>()
  for k, length in lengths {
    for i in 0..length { points.push((i * 100, k * 300)) }
  }

  expect pattern_of(points)?.clumps.size == count
}

test "a small scatter that happens to fit a grid keeps its pair" {
  expect pattern_of([(490, 197), (185, 486), (429, 11), (159, 259), (255, 689)])?.clumps.size == 4
}

test "pairs that were placed by hand stay clumps, though they're nearly a grid" {
  points = List<(Coordinate, Coordinate)>.filled_by(
    12,
    n => (n % 4 / 2 * 196 + n % 2 * 80, n / 4 * 220 + n * n % 5),
  )
  expect pattern_of(points)?.clumps.size == 6
}
