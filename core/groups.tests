import ./geometry { Coordinate }

fn groups_of(pairs: [(Coordinate, Coordinate)]) -> List<List<Size>> {
  find_groups(pairs.map(((x, y)) => Point { x, y }))
}

test "clumps are groups, and a stray is a group by itself" {
  groups = groups_of([(0, 0), (500, 0), (20, 0), (0, 25), (510, 10), (250, 400)])
  expect groups == [[0, 2, 3], [1, 4], [5]]
}

test "a tight pair inside a clump doesn't split it" {
  expect groups_of([(0, 0), (1, 0), (30, 0), (500, 0), (0, 500)]) == [[0, 1, 2], [3], [4]]
}

test "a lattice has no clumps, and nor do rows that cross the sample" {
  row_spacing = each(100, 300)
  expect groups_of(List.filled_by(21, i => (i % 7 * 100, i / 7 * row_spacing))).size == 21
}

test "short rows in a tall lattice aren't clumps either" {
  expect groups_of(List.filled_by(25, i => (i % 5 * 68 - i / 5 * 19, i / 5 * 118))).size == 25
}

test "every point is in exactly one group, and both are in order" (pairs: List<(i8, i8)>) {
  groups = groups_of(pairs.map(((x, y)) => (x, y)))
  expect groups.flat_map(group => group).sorted() == List<Size>.filled_by(pairs.size, i => i)
  expect groups.all(group => group.is_sorted()) and groups.map(group => group[0]).is_sorted()
}

// The rows are of unequal length, and the last is a single pair.
test "the pairs in short rows of pairs are inner groups" {
  points = [(0, 0), (100, 0), (200, 0), (0, 300), (100, 300), (0, 600)].flat_map(
    ((x, y)) => List.filled_by(2, i => Point { x: x + i * 10, y })
  )
  expect find_groups(points).size == 3
  expect find_inner_groups(points) == List<List<Size>>.filled_by(6, i => [2 * i, 2 * i + 1])
}
