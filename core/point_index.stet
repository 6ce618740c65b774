// Finds the points near another. Only occupied cells take memory.

import ./geometry { Point }

internal type Length = Int where it >= 1

internal type PointIndex { side: Length, cells: Map<(Int, Int), List<Size>> }

internal fn PointIndex.new(side: Length) -> PointIndex { PointIndex { side, cells: Map() } }

// Whether the id is listed in the cell that the point is in.
internal spec fn PointIndex.holds(self, id: Int, point: Point) -> Bool {
  @cells.get((point.x.floor_div(@side), point.y.floor_div(@side))) is some(cell)
    and any each in cell { each == id }
}

internal fn PointIndex.add(edit self, id: Size, point: Point) {
  claim @holds(id, point)
  claim every other: Size {
    every its_point: Point {
      if (old self).holds(other, its_point) { @holds(other, its_point) }
    }
  }

  @cells.get_or_insert((point.x.floor_div(@side), point.y.floor_div(@side)), []).push(id)
}

// Returns the id of every point that's within `reach` along both axes, and of some that aren't.
internal fn PointIndex.near(self, center: Point, reach: Int) -> List<Size> {
  claim every id: Size {
    every point: Point {
      if @holds(id, point) and center.is_within(reach, point) { result.has(id) }
    }
  }

  left = (center.x - reach).floor_div(@side)
  right = (center.x + reach).floor_div(@side)
  top = (center.y - reach).floor_div(@side)
  bottom = (center.y + reach).floor_div(@side)
  var ids = List<Size>()
  for row in top..bottom + 1 {
    invariant every (x, y), cell in @cells {
      if left <= x <= right and top <= y < row { cell.all(id => ids.has(id)) }
    }

    for column in left..right + 1 {
      invariant every (x, y), cell in @cells {
        if left <= x <= right and top <= y and (y < row or y == row and x < column) {
          cell.all(id => ids.has(id))
        }
      }

      if @cells.get((column, row)) is some(cell) { ids.extend(cell) }
    }
  }

  prove every point: Point {
    if center.is_within(reach, point) {
      left <= point.x.floor_div(@side) <= right and top <= point.y.floor_div(@side) <= bottom
    }
  }

  ids
}
