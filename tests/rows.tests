// Tests that a grid is still one when a row or a column at its edge is unfinished.

import arrangement { Extension, Point }
import ./beds { Tile, right_kind }
import ./checks { extend_and_check, has_gap_near }
import ./plots { Plot, at, box }
import ./samples { Thing }

const accents: Tile = [["tulip", "fern"], ["fern", "fern"]]

// Column i and row k have their place at (100i, k times `down`).
fn kind_at(tile: Tile, down: Int, point: Point) -> Text {
  right_kind(tile, at(point.x, (point.y * 100).floor_div(down)))
}

// Expects no object of the wrong kind, and returns the plot's places that have none.
fn bare_places(
  sample: [Thing],
  tile: Tile,
  down: Int,
  plot: Plot,
  grown: Extension<Int>,
) -> List<Point> {
  var taken = Set<Point>()
  for object in sample + grown.placements.map(each => each.object) {
    Point { x, y } = object.position
    place = at((x + 50).floor_div(100) * 100, (y + down / 2).floor_div(down) * down)
    expect object.kind == kind_at(tile, down, place) and not taken.has(place)
    taken.add(place)
  }

  List
    .filled_by(41 * 41, n => at((n / 41 - 20) * 100, (n % 41 - 20) * down))
    .filter(place => plot.has(place) and not taken.has(place))
}

test "a short last row is no clump, and doesn't shuffle the kinds" {
  set_time_limit(120s)
  count = each(30..=36)
  sample = List.filled_by(count, n => {
    position = at(n % 6 * 100 + n % 5 - 2, n / 6 * 150 + n % 3 - 1)
    Thing { kind: kind_at(accents, 150, position), position, radius: 15, payload: n }
  })

  plot = box(-1050, -1100, 1650, 1700)
  grown = extend_and_check(sample, plot, each(1..=20), 0.75)
  bare = bare_places(sample, accents, 150, plot, grown)
  expect grown.clumps.size == count and grown.placements.size + bare.size == 513 - count
  expect bare.all(place => count is 32 | 33 and has_gap_near(grown, place, 150 * 150))
}
