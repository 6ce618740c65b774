// Finds the points near a place. Only occupied cells take memory.

import ./geometry { Point }

internal type Length = Int where it >= 1

internal type Grid { side: Length, cells: Map<(Int, Int), List<Size>> }

internal fn Grid.new(side: Length) -> Grid { Grid { side, cells: Map() } }

internal fn Grid.add(edit self, id: Size, point: Point) {
  @cells.get_or_insert((point.x.floor_div(@side), point.y.floor_div(@side)), []).push(id)
}

// Returns the id of every point that's within `reach` along both axes, and of some that aren't.
internal fn Grid.near(self, center: Point, reach: Int) -> List<Size> {
  var ids = List<Size>()
  for row in (center.y - reach).floor_div(@side)..(center.y + reach).floor_div(@side) + 1 {
    for column in (center.x - reach).floor_div(@side)..(center.x + reach).floor_div(@side) + 1 {
      if @cells.get((column, row)) is some(cell) { ids.extend(cell) }
    }
  }

  ids
}
