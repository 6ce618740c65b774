import ./geometry { Coordinate }

fn clumps_of(pairs: [(Coordinate, Coordinate)]) -> List<List<Size>> {
  find_clumps(pairs.map(((x, y)) => Point { x, y }))
}

test "close points are a clump, and a stray is a clump by itself" {
  clumps = clumps_of([(0, 0), (500, 0), (20, 0), (0, 25), (510, 10), (250, 400)])
  expect clumps == [[0, 2, 3], [1, 4], [5]]
}

test "a tight pair inside a clump doesn't split it" {
  expect clumps_of([(0, 0), (1, 0), (30, 0), (500, 0), (0, 500)]) == [[0, 1, 2], [3], [4]]
}

test "a lattice has no clumps, and nor do rows that cross the sample" {
  row_spacing = each(100, 300)
  expect clumps_of(List.filled_by(21, i => (i % 7 * 100, i / 7 * row_spacing))).size == 21
}

test "short rows in a tall lattice aren't clumps either" {
  expect clumps_of(List.filled_by(25, i => (i % 5 * 68 - i / 5 * 19, i / 5 * 118))).size == 25
}

test "every point is in exactly one clump, and both are in order" (pairs: List<(i8, i8)>) {
  clumps = clumps_of(pairs.map(((x, y)) => (x, y)))
  expect clumps.flat_map(clump => clump).sorted() == List<Size>.filled_by(pairs.size, i => i)
  expect clumps.all(clump => clump.is_sorted()) and clumps.map(clump => clump[0]).is_sorted()
}

// The rows are of unequal length, and the last is a single pair.
test "the pairs in short rows of pairs are inner clumps" {
  points = [(0, 0), (100, 0), (200, 0), (0, 300), (100, 300), (0, 600)].flat_map(
    ((x, y)) => List.filled_by(2, i => Point { x: x + i * 10, y })
  )
  expect find_clumps(points).size == 3
  expect find_inner_clumps(points) == List<List<Size>>.filled_by(6, i => [2 * i, 2 * i + 1])
}
