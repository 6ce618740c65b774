import ./geometry { Coordinate }
import ./object { Radius }

fn disc(kind: Size, x: Coordinate, y: Coordinate, radius: Radius = 5) -> Disc {
  Disc { kind, position: Point { x, y }, radius }
}

// The sample is a square with a pebble in the middle. It's laid 1000 to the right of where it is,
// which puts the pebble in the spot.
fn compared(page: [Disc], is_settled: Bool = false) -> Match {
  sample = [disc(0, 0, 0), disc(0, 200, 0), disc(0, 0, 200), disc(0, 200, 200), disc(4, 100, 100)]
  pattern = Pattern.of(sample) else panic("the sample has a scale")
  area = Rectangle { low: Point { x: 1060, y: 60 }, high: Point { x: 1140, y: 140 } }
  compare(
    pattern,
    Surroundings { area, discs: copy page },
    Shift { x: 1000, y: 0 },
    point => is_settled and not area.has(point),
    _ => false,
  )
}

test "exact partners have no error, and only what belongs in the spot is missing" {
  found = compared([disc(0, 1000, 0), disc(0, 1000, 200)])
  expect found.error() == 0.0
  expect found.missing
    == [Missing { clump: 4, images: [Image { source: 4, disc: disc(4, 1100, 100) }] }]
}

test "an object that's nearly there already isn't missing" {
  expect compared([disc(4, 1110, 100)]).missing.is_empty()
}

test "the error grows with a partner's distance and with its difference in size" {
  near = compared([disc(0, 1010, 0)]).error()
  expect 0.0 < near < compared([disc(0, 1030, 0)]).error() < 1.0
  expect compared([disc(0, 1000, 0, 15)]).error() == near
}

test "another kind is no partner, and what the sample can't see counts half" {
  expect compared([disc(4, 1000, 0)]).error() == 1.0
  expect compared([disc(4, 990, 100)]).error() == 0.5
}

test "two objects can't share a partner" {
  expect compared([disc(0, 1000, 0), disc(0, 1000, 0)]).error() == 0.5
}

test "an absent object only counts where the page is settled" {
  expect compared([disc(0, 1000, 0)]).error() == 0.0
  expect (compared([disc(0, 1000, 0)], is_settled: true).error() - 0.75).abs() < 1e-9
}

test "a missing object that has no room is a mismatch" {
  var found = compared([])
  found.drop_crowded(_ => false)
  expect found.missing.is_empty() and found.error() == 1.0
}

test "a mismatch counts more the nearer it is to the spot" {
  partner = disc(0, 1000, 0)
  near = compared([partner, disc(9, 1100, 120)]).error()
  far = compared([partner, disc(9, 1100, 190)]).error()
  expect 0.5 < far < near < 1.0
}

test "the more alike of two objects gets the partner, whichever comes first" {
  (exact, displaced) = (disc(0, 1000, 0), disc(0, 1030, 0))
  expect (compared([displaced, exact]).error() - compared([exact, displaced]).error()).abs() < 1e-9
}

// The sample is four pairs, and the spot is where the first pair's nut belongs.
test "only an exact partner that may have been cut off gets the rest of its clump" {
  sample = [(0, 0), (400, 0), (0, 400), (400, 400)].flat_map(
    ((x, y)) => List.filled_by(2, i => disc(i, x + i * 50, y))
  )
  pattern = Pattern.of(sample) else panic("the sample has a scale")
  area = Rectangle { low: Point { x: 1030, y: -20 }, high: Point { x: 1070, y: 20 } }
  (x, may_be_cut) = (each(1000, 1001), each(false, true))
  around = Surroundings { area, discs: [disc(0, x, 0)] }
  found = compare(pattern, around, Shift { x: 1000, y: 0 }, _ => false, _ => may_be_cut)
  if x == 1000 and may_be_cut {
    expect found.images() == [Image { source: 1, disc: disc(1, 1050, 0) }] and found.error() == 0.0
  } else {
    expect found.missing.is_empty() and found.error() > 0.0
  }
}
