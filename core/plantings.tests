import ./geometry { Coordinate, Point }

fn disc(kind: Size, x: Coordinate) -> Disc { Disc { kind, position: Point { x, y: 0 }, radius: 5 } }

// The sample is one pair, whose second member is 60 to the right.
fn is_accepted(rows: [(Size, Coordinate, Size)], others: [Disc] = []) -> Bool {
  additions = rows.map(((source, x, planting)) => Addition {
    source,
    disc: disc(source, x),
    error: none,
    planting,
  })

  are_whole(additions, [[0, 1]], [disc(0, 0), disc(1, 60)], others)
}

test "a planting is whole only if each member is in its place, in it or among the others" {
  expect is_accepted([(0, 500, 0), (1, 560, 0)]) and is_accepted([(1, 560, 0)], [disc(0, 500)])
  expect not is_accepted([(0, 500, 0)]) and not is_accepted([(1, 560, 0)], [disc(0, 501)])
  expect not is_accepted([(0, 500, 0), (1, 561, 0)]) and not is_accepted([(0, 500, 0), (1, 560, 1)])
}
