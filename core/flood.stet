// Proves that the search in spots.stet misses no spot, because the spots that touch a polygon are
// all connected. From inside it you can go right until you meet an edge, and then follow the edges
// to the first corner.

import ./containment { before, has_odd_crossings, is_in_polygon, meets, meets_an_edge }
import ./geometry { Point, Rectangle, max_coordinate }
import ./pattern { Pitch }
import ./plane {
  corners_bound, crossings_agree, edge_enters, larger_area_meets, level_side,
  nothing_is_past_the_last_column, point_touches, upright_side,
}
import ./spots { Spot }

internal spec fn is_in_range(spot: Spot, side: Pitch) -> Bool {
  -max_coordinate - side <= spot.column * side <= max_coordinate
    and -max_coordinate - side <= spot.row * side <= max_coordinate
}

// A spot's square, which shares its edges with its neighbors'.
internal spec fn square_of(spot: Spot, side: Pitch) -> Rectangle {
  Rectangle {
    low: Point { x: clipped(spot.column * side), y: clipped(spot.row * side) },
    high: Point { x: clipped(spot.column * side + side), y: clipped(spot.row * side + side) },
  }
}

spec fn clipped(at: Int) -> Int { max(-max_coordinate, min(at, max_coordinate)) }

internal spec fn touches(spot: Spot, side: Pitch, corners: [Point]) -> Bool {
  opaque

  is_in_range(spot, side)
    and (meets_an_edge(square_of(spot, side), corners)
      or has_odd_crossings(square_of(spot, side).low, corners, corners.size))
}

internal spec fn are_beside(a: Spot, b: Spot) -> Bool {
  (a.column - b.column).abs() + (a.row - b.row).abs() == 1
}

// Whether the search has nowhere left to go from this spot.
internal spec fn is_explored(spot: Spot, found: Set<Spot>, side: Pitch, corners: [Point]) -> Bool {
  every next: Spot {
    if are_beside(spot, next) and touches(next, side, corners) { found.has(next) }
  }
}

internal spec fn is_finished(found: Set<Spot>, side: Pitch, corners: [Point]) -> Bool {
  opaque

  every spot in found { is_explored(spot, found, side, corners) }
}

// A finished search that has one spot of a polygon has the spot of every point in it.
internal proof fn search_reaches(
  point: Point,
  start: Spot,
  found: Set<Spot>,
  side: Pitch,
  corners: [Point],
) {
  require is_finished(found, side, corners), found.has(start), touches(start, side, corners)
  require is_in_polygon(point, corners)

  claim found.has(Spot.at(point, side))

  point_touches(point, square_of(Spot.at(point, side), side), corners)

  // The start is connected to the first corner.
  go_right(start, found, side, corners)

  // So is the point's spot.
  go_right(Spot.at(point, side), found, side, corners)
}

internal proof fn first_corner_touches(side: Pitch, corners: [Point]) {
  require corners.size > 0

  claim touches(Spot.at(corners[0], side), side, corners)

  end_meets(corners, 0, side)
}

proof fn end_meets(corners: [Point], i: Int, side: Pitch) {
  require 0 <= i < corners.size

  claim is_in_range(Spot.at(corners[i], side), side)
  claim meets(square_of(Spot.at(corners[i], side), side), before(corners, i), corners[i])

  corners_bound(
    square_of(Spot.at(corners[i], side), side),
    corners[i],
    before(corners, i),
    corners[i],
  )
}

proof fn step(spot: Spot, next: Spot, found: Set<Spot>, side: Pitch, corners: [Point]) {
  require is_finished(found, side, corners), are_beside(spot, next)
  require touches(spot, side, corners), touches(next, side, corners)

  claim found.has(spot) == found.has(next)
}

proof fn go_right(spot: Spot, found: Set<Spot>, side: Pitch, corners: [Point]) {
  require is_finished(found, side, corners), touches(spot, side, corners)
  decreases max_coordinate - spot.column * side

  claim corners.size > 0 and found.has(spot) == found.has(Spot.at(corners[0], side))

  square = square_of(spot, side)
  if meets_an_edge(square, corners) {
    prove every i in 0..corners.size {
      if meets(square, before(corners, i), corners[i]) {
        found.has(spot) == found.has(Spot.at(corners[0], side))
      }
    } by {
      follow_edge(spot, i, found, side, corners)
      follow_outline(if i == 0 { corners.size - 1 } else { i - 1 }, found, side, corners)
    }
  } else {
    right = Point { x: square.high.x, y: square.low.y }
    crossings_agree(square, corners, square.low, right, corners.size)
    if right.x == max_coordinate {
      nothing_is_past_the_last_column(right, corners, corners.size)
    } else {
      next = Spot { ..spot, column: spot.column + 1 }

      // The next spot is in the polygon too, so the search has both or neither.
      step(spot, next, found, side, corners)
      go_right(next, found, side, corners)
    }
  }
}

proof fn follow_outline(i: Int, found: Set<Spot>, side: Pitch, corners: [Point]) {
  require is_finished(found, side, corners), 0 <= i < corners.size

  claim found.has(Spot.at(corners[i], side)) == found.has(Spot.at(corners[0], side))

  if i > 0 {
    end_meets(corners, i, side)
    follow_edge(Spot.at(corners[i], side), i, found, side, corners)
    follow_outline(i - 1, found, side, corners)
  }
}

proof fn follow_edge(spot: Spot, i: Int, found: Set<Spot>, side: Pitch, corners: [Point]) {
  require is_finished(found, side, corners), 0 <= i < corners.size
  require is_in_range(spot, side), meets(square_of(spot, side), before(corners, i), corners[i])
  decreases steps_between(spot, Spot.at(before(corners, i), side))

  claim found.has(spot) == found.has(Spot.at(before(corners, i), side))

  a = before(corners, i)
  if spot != Spot.at(a, side) {
    next = toward(spot, a, corners[i], side)
    edge_goes_on(spot, a, corners[i], side)
    step(spot, next, found, side, corners)
    follow_edge(next, i, found, side, corners)
  }
}

spec fn steps_between(a: Spot, b: Spot) -> Int {
  (a.column - b.column).abs() + (a.row - b.row).abs()
}

// The neighbor that an edge from a to b comes from.
spec fn toward(spot: Spot, a: Point, b: Point, side: Pitch) -> Spot {
  opaque

  goal = Spot.at(a, side)
  across = goal.column - spot.column
  if across != 0 and meets(upright_side(square_of(spot, side), across), a, b) {
    Spot { ..spot, column: spot.column + across.sign() }
  } else {
    Spot { ..spot, row: spot.row + (goal.row - spot.row).sign() }
  }
}

proof fn edge_goes_on(spot: Spot, a: Point, b: Point, side: Pitch) {
  require is_in_range(spot, side), meets(square_of(spot, side), a, b), spot != Spot.at(a, side)

  spec next = toward(spot, a, b, side)

  claim are_beside(spot, next)
    and steps_between(next, Spot.at(a, side)) < steps_between(spot, Spot.at(a, side))
  claim is_in_range(next, side) and meets(square_of(next, side), a, b)

  square = square_of(spot, side)
  across = Spot.at(a, side).column - spot.column
  down = Spot.at(a, side).row - spot.row
  edge_enters(square, a, b, across, down)

  // The side that it comes in by is part of the neighbor's square too.
  if across != 0 and meets(upright_side(square, across), a, b) {
    larger_area_meets(upright_side(square, across), square_of(next, side), a, b)
  } else {
    larger_area_meets(level_side(square, down), square_of(next, side), a, b)
  }
}
