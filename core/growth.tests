import ./geometry { Coordinate }

fn at(x: Coordinate, y: Coordinate) -> Point { Point { x, y } }

fn dot(x: Coordinate, y: Coordinate, kind: Size = 0) -> Disc {
  Disc { kind, position: at(x, y), radius: 5 }
}

// The sample is a square's corners, which makes the spots 100 wide. The region ends halfway down a
// row of them.
fn start(max_error: F64, others: [Disc] = []) -> Growth {
  sample: List<Disc> = [dot(0, 0), dot(200, 0), dot(0, 200), dot(200, 200)]
  pattern = Pattern.of(sample) else panic("the sample has a scale")
  region = Region.rectangle(at(0, 0), at(5000, 250))
  Growth(Request { sample, existing: sample + others, region, max_error }, pattern)
}

test "the sample's ground is settled, and so is the part of a matched spot that's in the region" {
  var growth = start(1.0), rng = random.new(1)
  expect growth.is_settled(at(100, 100)) and not growth.is_settled(at(250, 220))
  growth.visit(Spot { column: 2, row: 2 }, edit rng)
  expect growth.is_settled(at(250, 220)) and not growth.is_settled(at(250, 270))
}

// What's absent from a gap wasn't meant to be, so it mustn't count against the spots beside it.
test "a gap is never settled" {
  var growth = start(0.0, [dot(1000, 100), dot(1030, 100)]), rng = random.new(1)
  growth.visit(Spot { column: 10, row: 1 }, edit rng)
  expect growth.page.gaps.size == 1 and not growth.is_settled(at(1050, 150))
}

test "only a kind that the sample has is an anchor" {
  spot = Spot { column: 10, row: 1 }
  expect start(1.0, [dot(1000, 100)]).has_anchor(spot)
  expect not start(1.0, [dot(1000, 100, kind: 4)]).has_anchor(spot)
}

test "a waiting spot goes on waiting if its neighbor brings nothing near it" {
  var growth = start(1.0), rng = random.new(1)
  var waiting = Set.of([Spot { column: 31, row: 5 }])

  // This spot is outside the region, so it gets no objects.
  growth.spread(Spot { column: 30, row: 5 }, edit waiting, edit rng)
  expect waiting.size == 1
}
