// The sorts of sample, how each one grows, and how to tell which a sample is. Wherever the sorts
// are treated differently, the code goes by this table.
//
// A scatter or a meadow is irregular. So is a grid that's too far off its places, or is made of
// hand-placed clumps. A repeating sample repeats exactly but is no lattice, such as a row of
// clumps. Rows and grids are made of single objects.

import ./clumps { find_clumps, find_inner_clumps }
import ./fit { Fit }
import ./geometry { Polygon }
import ./lattice { Lattice }
import ./object { Disc }
import ./repeats { apparent_repeat, marks_of }

pub table Sort      | method: Method | at_margin: AtMargin | hold: Hold {
  irregular         | :matching      | :stands_in          | :by_sight
  repeating         | :matching      | :stops_short        | :by_sight
  exact_row         | :object_places | :stops_short        | :stretches
  hand_placed_row   | :object_places | :nudges             | :stretches
  exact_grid        | :object_places | :stops_short        | :rigid
  hand_placed_grid  | :object_places | :nudges             | :rigid
  lattice_of_clumps | :clump_places  | :stops_short        | :rigid
}

// How a spot gets its objects. methods.stet has the code for each.
pub type Method =
  // The sample is lined up with the objects nearby, and what it has in the spot is copied. Far from
  // everything, a new patch starts at random.
  | matching
  // The spot's place on the lattice gets an object that belongs there, which may be nudged to where
  // there's room. Far from everything, a new patch starts at random.
  | object_places
  // The spot's place on the lattice gets a clump that belongs there, and it's never nudged. Far
  // from everything, the places are still the sample's own.
  | clump_places

// What happens when the clump that belongs in a spot doesn't fit the caller's margin.
pub type AtMargin =
  // No one arrangement is right, so a clump that fits may stand in for it.
  | stands_in
  // It's left out, and remembered so that the pattern keeps in step across the bare ground.
  | stops_short
  // It's nudged until it fits, and failing that the pattern stops short.
  | nudges

// How firmly the pattern is held in step as it grows.
pub type Hold =
  // Each spot goes by the objects that it can see.
  | by_sight
  // The places pass from object to object, and follow one that was nudged for room.
  | stretches
  // The places never move, and pass through gaps and empty spots too.
  | rigid

// A hand-placed grid's objects are a little off places that don't move. In any other lattice, one
// that's off its place has taken the places with it.
internal fn Sort.wobbles_in_place(self) -> Bool { self is :hand_placed_grid }

// What a sample was found to be.
internal data Reading {
  sort: Sort,
  clumps: List<List<Size>>,
  // None just if the sort grows by matching.
  lattice: Lattice?,
  // How far apart the pattern repeats, or 0 if it doesn't.
  repeat_length: Int,
}

// `outline` is the discs' convex hull. Some of their positions must differ.
internal fn Reading.of(discs: [Disc], outline: Polygon) -> Reading {
  points = discs.map(disc => disc.position)
  var clumps = find_clumps(points)
  if clumps.size < discs.size and Fit.of(points) is some(fit) and fit.has_short_rows_as(clumps) {
    clumps = List.filled_by(discs.size, i => [i])
  }

  has_clumps = clumps.size < discs.size
  if not has_clumps and Lattice.of(discs) is some(lattice) {
    sort = row_or_grid(is_row: lattice.steps.second is none, is_exact: lattice.places == points)
    return on_places(sort, clumps, lattice)
  }

  if Lattice.of_clumps(discs, clumps) is some(lattice) {
    return on_places(:lattice_of_clumps, clumps, lattice)
  }

  // The short rows of an oblong lattice of clumps pass for clumps themselves.
  if has_clumps {
    inner = find_inner_clumps(points)
    if Lattice.of_clumps(discs, inner) is some(lattice) and lattice.has_rows_among(clumps) {
      return on_places(:lattice_of_clumps, inner, lattice)
    }
  }

  repeat = apparent_repeat(marks_of(points, i => discs[i].kind), outline)
    else return Reading { sort: :irregular, clumps, lattice: none, repeat_length: 0 }
  Reading { sort: :repeating, clumps, lattice: none, repeat_length: repeat.longest() }
}

table row_or_grid(is_row: Bool, is_exact: Bool) -> Sort {
  true  | true  => :exact_row
  true  | false => :hand_placed_row
  false | true  => :exact_grid
  false | false => :hand_placed_grid
}

fn on_places(sort: Sort, take clumps: List<List<Size>>, take lattice: Lattice) -> Reading {
  Reading { sort, clumps, repeat_length: lattice.repeat_length, lattice }
}
