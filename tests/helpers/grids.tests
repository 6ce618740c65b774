// Grids and rows of single objects. Each says what belongs at every place, so it gives both a
// sample and the right answer.

import arrangement { Extension, Point }
import ./checks { extend_and_check }
import ./plots { Plot, at, box }
import ./results { has_gap_near, new_objects }
import ./samples { Listing, Thing, cells, numbered, without_payloads }

// Rows of kinds, and rows of radii, which repeat across and down.
pub type Tile = List<List<Text>>
pub type Sizes = List<List<u8>>

// How far an object is from its place, across or down. That's up to 2% of a step.
pub type Wobble = Int where -2 <= it <= 2

// Column i and row k have their place i steps across from the origin, and k steps down. The sample
// is the first few columns and rows.
pub data Grid {
  tile: Tile,
  columns: Size,
  rows: Size,
  sizes: Sizes = [[15]],
  origin: Point = Point { x: 0, y: 0 },
  across: Int = 100,
  down: Int = 100,
  listing: Listing = :by_columns,
}

pub const checkerboard = Grid { tile: [["tulip", "fern"], ["fern", "tulip"]], columns: 5, rows: 4 }
pub const small_checkerboard = Grid { ..checkerboard, sizes: [[10]], listing: :by_rows }
pub const accents = Grid { tile: [["tulip", "fern"], ["fern", "fern"]], columns: 5, rows: 5 }
pub const stripes = Grid { tile: [["tulip", "tulip", "fern"]], columns: 7, rows: 3 }
pub const posts = Grid { tile: [["post"]], columns: 4, rows: 1 }

// This has 621 places.
pub fn bed() -> Plot { box(-1050, -1050, 1650, 1250) }

// Returns the object that belongs in a column and a row, moved some way off its place.
pub fn Grid.object_at(self, i: Int, k: Int, moved: (Int, Int) = (0, 0)) -> Thing {
  (kinds, radii) = (@tile[k.floor_mod(@tile.size)], @sizes[k.floor_mod(@sizes.size)])
  Thing {
    kind: kinds[i.floor_mod(kinds.size)],
    position: at(@origin.x + i * @across + moved.0, @origin.y + k * @down + moved.1),
    radius: radii[i.floor_mod(radii.size)],
    payload: 0,
  }
}

pub fn Grid.sample(self) -> List<Thing> { @by_hand((_, _) => (0, 0)) }

// `moved` says how far the object in each column and row is from its place.
pub fn Grid.by_hand(self, moved: fn(Int, Int) -> (Int, Int)) -> List<Thing> {
  numbered(cells(@columns, @rows, @listing).map(((i, k)) => @object_at(i, k, moved(i, k))))
}

// The object in column 3 and row 1 is moved across.
pub fn Grid.with_one_moved(self, across: Wobble) -> List<Thing> {
  @by_hand((i, k) => (if (i, k) == (3, 1) { across } else { 0 }, 0))
}

fn Grid.nearest_cell(self, point: Point) -> (Int, Int) {
  (x, y) = (point.x - @origin.x, point.y - @origin.y)
  ((x + @across / 2).floor_div(@across), (y + @down / 2).floor_div(@down))
}

// Returns the object that belongs at the nearest place.
pub fn Grid.object_near(self, point: Point) -> Thing {
  (i, k) = @nearest_cell(point)
  @object_at(i, k)
}

pub fn Grid.has_kind_of(self, object: Thing) -> Bool {
  object.kind == @object_near(object.position).kind
}

// Returns every object that belongs in the plot, even those that the sample has.
pub fn Grid.objects_in(self, plot: Plot) -> List<Thing> {
  (low, high) = plot.bounds()
  ((left, top), (right, bottom)) = (@nearest_cell(low), @nearest_cell(high))
  cells(right - left + 1, bottom - top + 1, :by_rows)
    .map(((i, k)) => @object_at(left + i, top + k))
    .filter(object => plot.has(object.position))
}

// Returns the objects that belong in the plot, at the places where none is standing.
pub fn Grid.rest_of(self, plot: Plot, standing: [Thing]) -> List<Thing> {
  taken = Set.of(standing.map(object => object.position))
  @objects_in(plot).filter(object => not taken.has(object.position))
}

// Expects the new objects to be just those that the plot lacked.
pub fn Grid.expect_filled(self, plot: Plot, standing: [Thing], grown: Extension<Int>) {
  expect Set.of(without_payloads(new_objects(grown))) == Set.of(@rest_of(plot, standing))
}

// Expects each new object to have the kind and the radius that belong at its place.
pub fn Grid.expect_in_order(self, grown: Extension<Int>) {
  for object in new_objects(grown) {
    right = @object_near(object.position)
    expect (object.kind, object.radius) == (right.kind, right.radius)
  }
}

// Expects a gap within the longer step of each place in the plot that has no object of the right
// kind, and returns those places.
pub fn Grid.expect_losses_shown(
  self,
  plot: Plot,
  standing: [Thing],
  grown: Extension<Int>,
) -> List<Point> {
  page = (standing + new_objects(grown)).filter(object => @has_kind_of(object))
  lost =
    @rest_of(plot, page.map(object => @object_near(object.position))).map(each => each.position)
  for place in lost { expect has_gap_near(grown, place, max(@across, @down)) }
  lost
}

// Grows the small checkerboard, and expects just the objects that one through `origin` has in the
// plot, and no gaps. Returns their positions, in the order that they were placed.
pub fn expect_checkerboard(
  plot: Plot,
  origin: Point,
  seed: Int,
  others: [Thing] = [],
) -> List<Point> {
  sample = small_checkerboard.sample()
  grown = extend_and_check(sample, plot, seed, 0.75, others)
  Grid { ..small_checkerboard, origin }.expect_filled(plot, sample + others, grown)
  expect grown.gaps.is_empty()
  grown.placements.map(each => each.object.position)
}

// Expects one object of the right kind at each place, or a gap, and returns the places with none.
pub fn Grid.expect_kept(self, plot: Plot, sample: [Thing], grown: Extension<Int>) -> List<Point> {
  @expect_in_order(grown)
  page = sample + new_objects(grown)
  expect Set.of(page.map(object => @nearest_cell(object.position))).size == page.size
  @expect_losses_shown(plot, sample, grown)
}
