// Exact lattices of clumps. Each gives both a sample and the right answer.

import arrangement { Coordinate, Point }
import ./plots { Plot, at }
import ./samples { Listing, Thing, cells, moved_by, numbered, things }

// A clump, and the steps from it to the next column and the next row. The sample is the first few
// columns and rows.
pub data ClumpLattice {
  clump: List<Thing>,
  across: Point,
  down: Point,
  columns: Size,
  rows: Size,
  listing: Listing = :by_rows,
}

// Each bolt has a nut that's 30 to its right.
pub fn bolts() -> ClumpLattice {
  clump = things([("bolt", 0, 0, 10), ("nut", 30, 0, 5)])
  ClumpLattice { clump, across: at(500, 0), down: at(0, 200), columns: 5, rows: 4 }
}

// Each poppy has two daisies.
pub fn poppies() -> ClumpLattice {
  clump = things([("poppy", 0, 0, 20), ("daisy", 40, 40, 10), ("daisy", -40, 40, 10)])
  ClumpLattice { clump, across: at(300, 0), down: at(0, 300), columns: 5, rows: 4 }
}

// Six columns that are only 80 apart, of a small bolt and a nut that's this far from it.
pub fn close_columns(nut: Point) -> ClumpLattice {
  clump = things([("bolt", 0, 0, 4), ("nut", nut.x, nut.y, 2)])
  ClumpLattice {
    clump,
    across: at(80, 0),
    down: at(0, 150),
    columns: 6,
    rows: 5,
    listing: :by_columns,
  }
}

// A square of clumps, listed column by column.
pub fn square_of(take clump: List<Thing>, step: Coordinate, count: Size) -> ClumpLattice {
  (across, down) = (at(step, 0), at(0, step))
  ClumpLattice { clump, across, down, columns: count, rows: count, listing: :by_columns }
}

// Nine poppies 500 apart, each followed by a daisy that's 60 to its right.
pub fn pairs() -> List<Thing> {
  numbered(square_of(things([("poppy", 0, 0, 20), ("daisy", 60, 0, 10)]), 500, 3).sample())
}

pub fn ClumpLattice.clump_at(self, i: Int, k: Int) -> List<Thing> {
  moved_by(@clump, i * @across.x + k * @down.x, i * @across.y + k * @down.y)
}

pub fn ClumpLattice.sample(self) -> List<Thing> {
  cells(@columns, @rows, @listing).flat_map(((i, k)) => @clump_at(i, k))
}

// Returns each clump that reaches into the plot, apart from the sample's own. It looks up to thirty
// steps away.
pub fn ClumpLattice.clumps_in(self, plot: Plot) -> List<List<Thing>> {
  var clumps = List<List<Thing>>()
  for i in -30..=30 {
    for k in -30..=30 {
      if 0 <= i < @columns and 0 <= k < @rows { continue }
      clump = @clump_at(i, k)
      if clump.any(object => plot.has(object.position)) { clumps.push(clump) }
    }
  }

  clumps
}

// Returns the objects that the plot lacks.
pub fn ClumpLattice.rest_of(self, plot: Plot) -> Set<Thing> {
  Set.of(@clumps_in(plot).flat_map(clump => clump).filter(object => plot.has(object.position)))
}
