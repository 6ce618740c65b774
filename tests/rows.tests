// Tests oblong grids, and that a grid is still one when a row or a column at its edge is
// unfinished.

import arrangement { Extension, Point }
import ./helpers/beds { Tile, Wobble, accents, right_kind }
import ./helpers/checks { extend_and_check }
import ./helpers/generated { AnyTile, Kind, names_of }
import ./helpers/plots { Plot, at, box }
import ./helpers/results { has_gap_near }
import ./helpers/samples { Thing, things }

// Column i and row k have their place at (100i, k times `down`).
fn kind_at(tile: Tile, down: Int, point: Point) -> Text {
  right_kind(tile, at(point.x, (point.y * 100).floor_div(down)))
}

// Expects no object of the wrong kind, and returns the plot's places that have none.
fn bare_places(
  sample: [Thing],
  tile: Tile,
  down: Int,
  plot: Plot,
  grown: Extension<Int>,
) -> List<Point> {
  var taken = Set<Point>()
  for object in sample + grown.placements.map(each => each.object) {
    Point { x, y } = object.position
    place = at((x + 50).floor_div(100) * 100, (y + down / 2).floor_div(down) * down)
    expect object.kind == kind_at(tile, down, place) and not taken.has(place)
    taken.add(place)
  }

  List
    .filled_by(41 * 41, n => at((n / 41 - 20) * 100, (n % 41 - 20) * down))
    .filter(place => plot.has(place) and not taken.has(place))
}

test "a short last row is no clump, and doesn't shuffle the kinds" {
  set_time_limit(120s)
  count = each(30..=36)
  sample = List.filled_by(count, n => {
    position = at(n % 6 * 100 + n % 5 - 2, n / 6 * 150 + n % 3 - 1)
    Thing { kind: kind_at(accents, 150, position), position, radius: 15, payload: n }
  })

  plot = box(-1050, -1100, 1650, 1700)
  grown = extend_and_check(sample, plot, each(1..=20), 0.75)
  bare = bare_places(sample, accents, 150, plot, grown)
  expect grown.clumps.size == count and grown.placements.size + bare.size == 513 - count
  expect bare.all(place => count is 32 | 33 and has_gap_near(grown, place, 150))
}

type Down = Int where 100 <= it <= 300
type Side = top | bottom | left | right

// The full rows have two whole repeats and the start of a third, and are too long to be clumps.
// `is_placed` says which objects the unfinished one has, wherever they are along it.
test "any grid keeps its order and reports its losses, with any unfinished row or column" (
  kinds: AnyTile,
  down: Down,
  wobbles: [[(Wobble, Wobble); 9]; 9]?,
  side: Side,
  is_placed: [Bool; 7],
  seed: u8,
) {
  set_time_limit(120s)
  (tile, width, height) = (kinds.names(), kinds.width, kinds.height)
  (columns, rows) = (max(2 * width + 1, 5), 2 * height + 1)
  var cells = List.filled_by(columns * rows, n => (n % columns, n / columns))
  for n in 0..if side is :top | :bottom { columns } else { rows } {
    if not is_placed[n] { continue }
    cells.push(match side {
      :top => (n, -1)
      :bottom => (n, rows)
      :left => (-1, n)
      :right => (columns, n)
    })
  }

  sample = cells.map(((i, k)) => {
    (x, y) = wobbles.map(all => all[i + 1][k + 1]) else (0, 0)
    kind = kind_at(tile, down, at(i * 100, k * down))
    Thing { kind, position: at(i * 100 + x, k * down + y), radius: 15, payload: 0 }
  })

  plot = box(-450, -7 * down / 2, 1050, 19 * down / 2)
  grown = extend_and_check(sample, plot, seed, 0.75)
  expect grown.clumps.size == sample.size
  bare = bare_places(sample, tile, down, plot, grown)
  expect bare.size <= 20 and bare.all(place => has_gap_near(grown, place, down))
}

fn exact_grid(tile: Tile, down: Int) -> List<Thing> {
  List.filled_by(49, n => {
    position = at(n % 7 * 100, n / 7 * down)
    Thing { kind: kind_at(tile, down, position), position, radius: 15, payload: 0 }
  })
}

test "an oblong grid keeps its order beyond a boulder that blocks the whole bed" {
  sample = exact_grid(accents, 300)
  plot = box(-50, -3750, 650, 1950)
  grown = extend_and_check(sample, plot, each(1..=5), 0.75, things([("boulder", 300, -1500, 1200)]))
  expect bare_places(sample, accents, 300, plot, grown).all(place => -2700 <= place.y <= -300)
}

type Girth = u16 where it <= 1200

test "any oblong grid keeps its order and reports its losses, beyond any boulder" (
  kinds: [[Kind; 3]; 3],
  down: Down,
  girth: Girth,
  seed: u8,
) {
  set_time_limit(120s)
  tile = kinds[..].map(row => names_of(row))
  sample = exact_grid(tile, down)
  plot = box(-50, -39 * down / 2, 650, 13 * down / 2)
  boulder = things([("boulder", 300, -100 - Int(girth), girth)])
  grown = extend_and_check(sample, plot, seed, each(0.0, 0.75), boulder)
  bare = bare_places(sample, tile, down, plot, grown)
  expect bare.all(place => has_gap_near(grown, place, down))
}
