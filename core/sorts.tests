import ./geometry { Point }
import ./hull { convex_hull }

// The places are 100 apart. Each has `members` objects, and the first place's are moved across.
fn sort_of(columns: Size, rows: Size, members: Size, moved: Int) -> Sort {
  points = List.filled_by(columns * rows * members, n => {
    place = n / members
    x = place % columns * 100 + n % members * 10 + if place == 0 { moved } else { 0 }
    Point { x, y: place / columns * 100 }
  })

  Reading.of(
    points.map(position => Disc { kind: 0, position, radius: 0 }),
    convex_hull(points),
  ).sort
}

test sort_of {
  7, 1, 1, 0  => :exact_row
  7, 1, 1, 2  => :hand_placed_row
  5, 4, 1, 0  => :exact_grid
  5, 4, 1, 2  => :hand_placed_grid
  5, 4, 2, 0  => :lattice_of_clumps
  7, 1, 2, 0  => :repeating
  3, 1, 2, 25 => :irregular
}
