// Proves that the search in spots.stet misses no spot, because the spots that touch a polygon are
// all connected. From inside it you can go right until you meet an edge, and then follow the edges
// to the first corner.

import ./containment { before, has_odd_crossings, is_in_polygon, meets, meets_an_edge }
import ./geometry { Point, Rectangle, max_coordinate }
import ./pattern { Pitch }
import ./plane {
  corners_bound, crossings_agree, edge_enters, larger_area_meets, level_side,
  nothing_is_past_the_last_column, point_touches, upright_side,
}
import ./spots { Spot }

internal spec fn is_in_range(spot: Spot, pitch: Pitch) -> Bool {
  -max_coordinate - pitch <= spot.column * pitch <= max_coordinate
    and -max_coordinate - pitch <= spot.row * pitch <= max_coordinate
}

// A spot's square, which shares its edges with its neighbors'.
internal spec fn square_of(spot: Spot, pitch: Pitch) -> Rectangle {
  Rectangle {
    low: Point { x: clipped(spot.column * pitch), y: clipped(spot.row * pitch) },
    high: Point { x: clipped(spot.column * pitch + pitch), y: clipped(spot.row * pitch + pitch) },
  }
}

spec fn clipped(at: Int) -> Int { max(-max_coordinate, min(at, max_coordinate)) }

internal spec fn touches(spot: Spot, pitch: Pitch, corners: [Point]) -> Bool {
  opaque

  is_in_range(spot, pitch)
    and (meets_an_edge(square_of(spot, pitch), corners)
      or has_odd_crossings(square_of(spot, pitch).low, corners, corners.size))
}

internal spec fn are_beside(a: Spot, b: Spot) -> Bool {
  (a.column - b.column).abs() + (a.row - b.row).abs() == 1
}

// Whether the search has nowhere left to go from this spot.
internal spec fn is_explored(spot: Spot, found: Set<Spot>, pitch: Pitch, corners: [Point]) -> Bool {
  every next: Spot {
    if are_beside(spot, next) and touches(next, pitch, corners) { found.has(next) }
  }
}

internal spec fn is_finished(found: Set<Spot>, pitch: Pitch, corners: [Point]) -> Bool {
  opaque

  every spot in found { is_explored(spot, found, pitch, corners) }
}

// A finished search that has one spot of a polygon has the spot of every point in it.
internal proof fn search_reaches(
  point: Point,
  start: Spot,
  found: Set<Spot>,
  pitch: Pitch,
  corners: [Point],
) {
  require is_finished(found, pitch, corners), found.has(start), touches(start, pitch, corners)
  require is_in_polygon(point, corners)

  claim found.has(Spot.at(point, pitch))

  point_touches(point, square_of(Spot.at(point, pitch), pitch), corners)

  // The start is connected to the first corner.
  go_right(start, found, pitch, corners)

  // So is the point's spot.
  go_right(Spot.at(point, pitch), found, pitch, corners)
}

internal proof fn first_corner_touches(pitch: Pitch, corners: [Point]) {
  require corners.size > 0

  claim touches(Spot.at(corners[0], pitch), pitch, corners)

  end_meets(corners, 0, pitch)
}

proof fn end_meets(corners: [Point], i: Int, pitch: Pitch) {
  require 0 <= i < corners.size

  claim is_in_range(Spot.at(corners[i], pitch), pitch)
  claim meets(square_of(Spot.at(corners[i], pitch), pitch), before(corners, i), corners[i])

  corners_bound(
    square_of(Spot.at(corners[i], pitch), pitch),
    corners[i],
    before(corners, i),
    corners[i],
  )
}

proof fn step(spot: Spot, next: Spot, found: Set<Spot>, pitch: Pitch, corners: [Point]) {
  require is_finished(found, pitch, corners), are_beside(spot, next)
  require touches(spot, pitch, corners), touches(next, pitch, corners)

  claim found.has(spot) == found.has(next)
}

proof fn go_right(spot: Spot, found: Set<Spot>, pitch: Pitch, corners: [Point]) {
  require is_finished(found, pitch, corners), touches(spot, pitch, corners)
  decreases max_coordinate - spot.column * pitch

  claim corners.size > 0 and found.has(spot) == found.has(Spot.at(corners[0], pitch))

  square = square_of(spot, pitch)
  if meets_an_edge(square, corners) {
    prove every i in 0..corners.size {
      if meets(square, before(corners, i), corners[i]) {
        found.has(spot) == found.has(Spot.at(corners[0], pitch))
      }
    } by {
      follow_edge(spot, i, found, pitch, corners)
      follow_outline(if i == 0 { corners.size - 1 } else { i - 1 }, found, pitch, corners)
    }
  } else {
    right = Point { x: square.high.x, y: square.low.y }
    crossings_agree(square, corners, square.low, right, corners.size)
    if right.x == max_coordinate {
      nothing_is_past_the_last_column(right, corners, corners.size)
    } else {
      next = Spot { ..spot, column: spot.column + 1 }

      // The next spot is in the polygon too, so the search has both or neither.
      step(spot, next, found, pitch, corners)
      go_right(next, found, pitch, corners)
    }
  }
}

proof fn follow_outline(i: Int, found: Set<Spot>, pitch: Pitch, corners: [Point]) {
  require is_finished(found, pitch, corners), 0 <= i < corners.size

  claim found.has(Spot.at(corners[i], pitch)) == found.has(Spot.at(corners[0], pitch))

  if i > 0 {
    end_meets(corners, i, pitch)
    follow_edge(Spot.at(corners[i], pitch), i, found, pitch, corners)
    follow_outline(i - 1, found, pitch, corners)
  }
}

proof fn follow_edge(spot: Spot, i: Int, found: Set<Spot>, pitch: Pitch, corners: [Point]) {
  require is_finished(found, pitch, corners), 0 <= i < corners.size
  require is_in_range(spot, pitch), meets(square_of(spot, pitch), before(corners, i), corners[i])
  decreases steps_between(spot, Spot.at(before(corners, i), pitch))

  claim found.has(spot) == found.has(Spot.at(before(corners, i), pitch))

  a = before(corners, i)
  if spot != Spot.at(a, pitch) {
    next = toward(spot, a, corners[i], pitch)
    edge_goes_on(spot, a, corners[i], pitch)
    step(spot, next, found, pitch, corners)
    follow_edge(next, i, found, pitch, corners)
  }
}

spec fn steps_between(a: Spot, b: Spot) -> Int {
  (a.column - b.column).abs() + (a.row - b.row).abs()
}

// The neighbor that an edge from a to b comes from.
spec fn toward(spot: Spot, a: Point, b: Point, pitch: Pitch) -> Spot {
  opaque

  goal = Spot.at(a, pitch)
  across = goal.column - spot.column
  if across != 0 and meets(upright_side(square_of(spot, pitch), across), a, b) {
    Spot { ..spot, column: spot.column + across.sign() }
  } else {
    Spot { ..spot, row: spot.row + (goal.row - spot.row).sign() }
  }
}

proof fn edge_goes_on(spot: Spot, a: Point, b: Point, pitch: Pitch) {
  require is_in_range(spot, pitch), meets(square_of(spot, pitch), a, b), spot != Spot.at(a, pitch)

  spec next = toward(spot, a, b, pitch)

  claim are_beside(spot, next)
    and steps_between(next, Spot.at(a, pitch)) < steps_between(spot, Spot.at(a, pitch))
  claim is_in_range(next, pitch) and meets(square_of(next, pitch), a, b)

  square = square_of(spot, pitch)
  across = Spot.at(a, pitch).column - spot.column
  down = Spot.at(a, pitch).row - spot.row
  edge_enters(square, a, b, across, down)

  // The side that it comes in by is part of the neighbor's square too.
  if across != 0 and meets(upright_side(square, across), a, b) {
    larger_area_meets(upright_side(square, across), square_of(next, pitch), a, b)
  } else {
    larger_area_meets(level_side(square, down), square_of(next, pitch), a, b)
  }
}
