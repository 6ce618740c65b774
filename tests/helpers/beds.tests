// Grids and rows that are placed by hand, and the bed that they're grown in. Column i and row k
// have their place at (100i, 100k).

import arrangement { Point }
import ./plots { Plot, at, box }
import ./samples { Thing }

// Rows of kinds, which repeat across and down.
pub type Tile = List<List<Text>>

// How far an object is from its place, across or down. That's up to 2% of a step.
pub type Wobble = Int where -2 <= it <= 2

pub const checkers: Tile = [["tulip", "fern"], ["fern", "tulip"]]
pub const accents: Tile = [["tulip", "fern"], ["fern", "fern"]]

pub fn bed() -> Plot { box(-1050, -1050, 1650, 1250) }

// Returns the kind that belongs at the nearest place.
pub fn right_kind(tile: Tile, point: Point) -> Text {
  row = tile[(point.y + 50).floor_div(100).floor_mod(tile.size)]
  row[(point.x + 50).floor_div(100).floor_mod(row.size)]
}

// Lists a sample column by column. `moved` says how far each column and row is from its place.
pub fn by_hand(
  tile: Tile,
  columns: Size,
  rows: Size,
  moved: fn(Int, Int) -> (Int, Int),
) -> List<Thing> {
  var objects = List<Thing>()
  for i in 0..columns {
    for k in 0..rows {
      (across, down) = moved(i, k)
      position = at(i * 100 + across, k * 100 + down)
      objects.push(Thing { kind: right_kind(tile, position), position, radius: 15, payload: 0 })
    }
  }

  objects
}

// The object at (300, 100) is moved across.
pub fn with_one_moved(tile: Tile, columns: Size, rows: Size, across: Wobble) -> List<Thing> {
  by_hand(tile, columns, rows, (i, k) => (if (i, k) == (3, 1) { across } else { 0 }, 0))
}
