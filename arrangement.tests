fn at(x: Coordinate, y: Coordinate) -> Point { Point { x, y } }

fn thing(kind: Str, x: Coordinate, y: Coordinate, radius: Radius = 10) -> Object<Int> {
  Object { kind, position: at(x, y), radius, payload: x + y }
}

fn checker_kind(column: Int, row: Int) -> Str {
  if (column + row) % 2 == 0 { "tile" } else { "stud" }
}

fn checkerboard() -> List<Object<Int>> {
  List.filled_by(20, i => thing(checker_kind(i % 5, i / 5), i % 5 * 100, i / 5 * 100))
}

test "a checkerboard carries on in every direction, without a flaw" {
  var rng = random.new(each(1, 2, 3))
  grown = extend(checkerboard(), Region.rectangle(at(-700, -700), at(1200, 1200)), edit rng)
  expect grown.gaps.is_empty() and grown.placements.size == 20 * 20 - 20
  for placement in grown.placements {
    Point { x, y } = placement.object.position
    expect x % 100 == 0 and y % 100 == 0
    expect placement.object.kind == checker_kind(x / 100, y / 100)
  }
}

type Step = Int where 60 <= it <= 140
type Slant = Int where -30 <= it <= 30

test "a lattice of any proportions and slant carries on without a hole" (
  across: Step,
  down: Step,
  slant: Slant,
  seed: u8,
) {
  var rng = random.new(seed)
  lattice = List.filled_by(25, i => thing("dot", i % 5 * across + i / 5 * slant, i / 5 * down))
  region = Region.rectangle(at(-200, -200), at(700, 700))
  var found = Set.of(lattice.map(object => object.position))
  for placement in extend(lattice, region, edit rng).placements {
    found.add(placement.object.position)
  }

  var expected = Set<Point>()
  for row in -5..15 {
    for column in -15..20 {
      point = at(column * across + row * slant, row * down)
      if region.has(point) or (0 <= row < 5 and 0 <= column < 5) { expected.add(point) }
    }
  }

  expect found == expected
}

test "rows that are far apart stay straight and in step" {
  var rng = random.new(1)
  rows = List.filled_by(21, i => thing(checker_kind(0, i / 7), i % 7 * 250, i / 7 * 700))
  grown = extend(rows, Region.rectangle(at(-4000, -4200), at(5750, 5600)), edit rng)
  expect grown.placements.size == 40 * 15 - 21
  for placement in grown.placements {
    Point { x, y } = placement.object.position
    expect x % 250 == 0 and y % 700 == 0 and placement.object.kind == checker_kind(0, y / 700)
  }
}

test "a row carries on along a strip" {
  var rng = random.new(1)
  row = List.filled_by(4, i => thing("post", i * 100, 0))
  grown = extend(row, Region.rectangle(at(0, -10), at(900, 10)), edit rng)
  expect grown.placements.map(placement => placement.object.position)
    == List.filled_by(6, i => at(400 + i * 100, 0))
}

test "a region far from the sample starts a patch of its own" {
  var rng = random.new(1)
  grown = extend(checkerboard(), Region.rectangle(at(9000, 9000), at(9999, 9999)), edit rng)
  expect grown.gaps.is_empty() and grown.placements.size == 100
}

test "a sample with no scale, or an error that isn't from 0 to 1, is refused" {
  var rng = random.new(1)
  region = Region.rectangle(at(0, 0), at(500, 500))
  expect extend(List<Object<Int>>(), region, edit rng) fails :sample_too_small
  expect extend([thing("a", 1, 1), thing("b", 1, 1)], region, edit rng) fails :sample_too_small
  max_error = each(-0.1, 1.1, 0.0 / 0.0)
  expect extend(checkerboard(), region, edit rng, max_error) fails :max_error_out_of_range
}

test "a margin that isn't from 0 to a billion is refused" {
  var rng = random.new(1)
  region = Region.rectangle(at(0, 0), at(500, 500))
  margin = each(-1, 1_000_000_001, Int.min_value(), Int.max_value())
  expect extend(checkerboard(), region, edit rng, margin: margin) fails :margin_out_of_range
  expect extend(checkerboard(), region, edit rng, margin: 1_000_000_000).placements.is_empty()
}

test "a negative budget is refused, and any other is taken" {
  var rng = random.new(1)
  region = Region.rectangle(at(0, 0), at(500, 500))
  budget = each(-1, Int.min_value())
  expect extend(checkerboard(), region, edit rng, budget: budget) fails :budget_out_of_range
  expect extend(checkerboard(), region, edit rng, budget: Int.max_value()).placements.size == 16
}
