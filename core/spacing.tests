import ./geometry { Coordinate }

fn disc(kind: Size, x: Coordinate, y: Coordinate, radius: Radius = 0) -> Disc {
  Disc { kind, position: Point { x, y }, radius }
}

test "each pair of kinds has its own smallest spacing, in either order" {
  spacing = Spacing.of([disc(0, 0, 0), disc(0, 30, 40), disc(0, 200, 0), disc(3, 0, 10)])
  expect spacing.allows(disc(0, 0, 0), disc(0, 50, 0))
  expect not spacing.allows(disc(0, 0, 0), disc(0, 49, 9))
  expect spacing.allows(disc(3, 0, 0), disc(0, 10, 0))
    and spacing.allows(disc(0, 0, 0), disc(3, 10, 0))
  expect not spacing.allows(disc(3, 0, 0), disc(0, 9, 0))
  expect not spacing.allows(disc(0, 0, 0), disc(3, 9, 0))
}

test "large objects keep the clearance that small ones had" {
  spacing = Spacing.of([disc(0, 0, 0, 1), disc(0, 10, 0, 1), disc(0, 100, 0, 20)])
  expect spacing.allows(disc(0, 0, 0, 20), disc(0, 48, 0, 20))
  expect not spacing.allows(disc(0, 0, 0, 20), disc(0, 47, 0, 20))
}

test "kinds that overlap in the sample may overlap as much again" {
  spacing = Spacing.of([disc(0, 5, 5, 9), disc(1, 5, 5, 3)])
  expect spacing.allows(disc(0, 70, 0, 9), disc(1, 70, 0, 3))
}

test "a pair that the sample doesn't show may touch, but not overlap or share a center" {
  spacing = Spacing.of([disc(0, 0, 0, 5), disc(1, 100, 0, 5)])
  expect spacing.allows(disc(0, 0, 0, 5), disc(0, 10, 0, 5))
  expect not spacing.allows(disc(0, 0, 0, 5), disc(0, 9, 0, 5))
  expect not spacing.allows(disc(0, 0, 0), disc(2, 0, 0))
}

type Kind = Int where 0 <= it <= 2

test "the sample keeps its own spacing, and nothing out of reach is too close" (
  rows: List<(Kind, i8, i8, u8)>,
  other_kind: Kind,
  largest: u8,
) {
  sample = rows.map(((kind, x, y, radius)) => disc(kind, x, y, radius))
  spacing = Spacing.of(sample)
  for i, a in sample {
    expect sample[..i].all(b => spacing.allows(a, b))
    beyond = a.position.x + spacing.reach(a, largest) + 1
    expect spacing.allows(a, disc(other_kind, beyond, a.position.y, largest))
  }
}
