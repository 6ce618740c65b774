// Tests the clumps and plantings that a caller is told.

import ./helpers/checks { extend_and_check }
import ./helpers/clump_lattices { pairs }
import ./helpers/grids { Grid, checkerboard, small_checkerboard }
import ./helpers/plots { box, square }
import ./helpers/results { new_objects, planting_sizes }
import ./helpers/samples { meadow, things }

test "the result lists the sample's clumps, and a lone object is a clump of one" {
  expect extend_and_check(meadow(), square(0), 1, 0.75).clumps
    == [[0, 1, 2, 3], [4, 5, 6], [7, 8, 9, 10], [11, 12, 13], [14, 15], [16], [17, 18], [19]]
  expect extend_and_check(small_checkerboard.sample(), square(0), 1, 0.75).clumps
    == List<List<Size>>.filled_by(20, i => [i])
}

test "a clump that the edge cuts is one planting, and what finishes it is another" {
  cut = extend_and_check(pairs(), box(-1100, -1100, 2030, 2100), 1, 0.75)
  others = new_objects(cut)
  expect others.size == 73 and others.count(object => object.kind == "poppy") == 40
  expect planting_sizes(cut).sorted() == List.filled(7, 1) + List.filled(33, 2)

  finished = extend_and_check(pairs(), box(2031, -1100, 3100, 2100), 1, 0.75, others)
  expect planting_sizes(finished).sorted() == List.filled(7, 1) + List.filled(14, 2)
}

test "one far-off object makes all the rest a single clump" {
  board = Grid { ..checkerboard, listing: :by_rows }.sample()
  sample = board + things([("tulip", 3000, 2000, 15)])
  expect extend_and_check(sample, square(0), each(1..=5), 0.75).clumps
    == [List<Size>.filled_by(20, i => i), [20]]
}
