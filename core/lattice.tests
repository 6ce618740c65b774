import ./geometry { Coordinate }

fn lattice_of(pairs: [(Coordinate, Coordinate)]) -> Lattice? {
  Lattice.of(pairs.map(((x, y)) => Disc { kind: 0, position: Point { x, y }, radius: 0 }))
}

test "an exact grid is its own places, and has no leeway" {
  pairs = List<(Coordinate, Coordinate)>.filled_by(6, i => (i % 3 * 80 + i / 3 * 30, i / 3 * 110))
  expect lattice_of(pairs) is some(lattice)
    and lattice.places == pairs.map(((x, y)) => Point { x, y })
    and lattice.leeway == 0
}

test "a scatter is no lattice, and nor are points too few to show one" {
  expect lattice_of([(0, 0), (100, 10), (230, -20), (40, 120), (170, 90)]) is none
  expect lattice_of([(0, 0), (100, 0), (240, 0), (340, 0)]) is none
  expect lattice_of([(0, 0), (100, 0)]) is none
  expect lattice_of([(0, 0), (100, 0), (0, 100)]) is none
}

type Wobble = Int where -2 <= it <= 2
type Count = Int where 2 <= it <= 7

// The grid is upright, tall, turned or made of triangles.
test "any grid whose objects are within 2% of a step has their places" (
  columns: Count,
  rows: Count,
  wobbles: [[(Wobble, Wobble); 7]; 7],
) {
  (right, up, left, down) =
    each((100, 0, 0, 100), (100, 0, 0, 300), (71, 71, -71, 71), (100, 0, 50, 87))
  var pairs = List<(Coordinate, Coordinate)>()
  for i in 0..columns {
    for k in 0..rows {
      (x, y) = wobbles[i][k]
      pairs.push((i * right + k * left + x, i * up + k * down + y * max(down / 100, 1)))
    }
  }

  lattice = lattice_of(pairs) else panic("it's a grid")
  for i, (x, y) in pairs {
    expect lattice.places[i].shift_to(Point { x, y }).extent() <= lattice.leeway
  }
}

// A shift along the columns takes most objects just outside the outline, so it seems to repeat.
test "two columns that wobble alike are a grid" {
  wobbles = [(-1, -1), (-1, 0), (1, -1), (0, 1), (2, 2), (2, 1)]
  pairs = List<(Coordinate, Coordinate)>.filled_by(12, n => {
    (i, k) = (n / 6, n % 6)
    (71 * (i - k) + wobbles[k].0, 71 * (i + k) + wobbles[k].1)
  })

  expect lattice_of(pairs) is not none
}

test "a grid whose small wobbles repeat at no whole number of steps is still a grid" {
  across = [1, 102, 200, 301]
  expect lattice_of(List.filled_by(8, n => (across[n / 2], n % 2 * 100))) is not none
}

test "whatever is read as a lattice has a different place for each object" (pairs: List<(i8, i8)>) {
  scale = each(1, 7_000_000)
  if pairs.all(pair => pair == pairs[0]) or Set.of(pairs).size < pairs.size { return }
  lattice = lattice_of(pairs.map(((x, y)) => (Int(x) * scale, Int(y) * scale))) else return
  expect Set.of(lattice.places).size == pairs.size
}

// Each letter is a kind, and each dot a blank. One object is a little off its place.
fn drawn(rows: [Str]) -> List<Disc> {
  var discs = List<Disc>()
  for k, row in rows {
    for i, letter in row.bytes {
      if letter == '.' { continue }
      position = Point { x: i * 100 + if discs.size == 1 { 1 } else { 0 }, y: k * 100 }
      discs.push(Disc { kind: letter, position, radius: 0 })
    }
  }

  discs
}

// Returns the kinds that could go at each of the first few places of a row.
fn read_on(rows: [Str], row: u8, phase: Shift = Shift { x: 0, y: 0 }) -> Text {
  discs = drawn(rows)
  lattice = Lattice.of(discs) else return "no lattice"
  List
    .filled_by(5, i => {
      sources = lattice.sources(Point { x: 1200 + i * 100, y: Int(row) * 100 }, phase, discs)
      Set.of(sources.map(source => "{Char(u8(discs[source].kind))}")).keys().sorted().join("")
    })
    .join(" ")
}

test "kinds and blanks that repeat say what goes at each place" {
  expect read_on(["aabaaba"], 0) == "a a b a a"
  expect read_on(["aabaaba"], 0, Shift { x: 100, y: 0 }) == "b a a b a"
  expect read_on(["aba", "bbb", "aba"], 10) == "a b a b a"
  expect read_on(["ababa", "b.b.b", "ababa", "b.b.b", "ababa"], 11) == "b  b  b"
}

test "any object can go anywhere if the kinds have no order, or an accent is only shown once" {
  expect read_on(["abba", "aaab", "babb"], 10) == "ab ab ab ab ab"
  expect read_on(["aaaaa", "aaaaa", "aabaa", "aaaaa", "aaaaa"], 10) == "ab ab ab ab ab"
}

test "a grid with a blank that doesn't repeat is no lattice" {
  expect read_on(["aaaaa", "aaaaa", "aa.aa", "aaaaa", "aaaaa"], 10) == "no lattice"
}
