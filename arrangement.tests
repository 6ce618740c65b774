// Tests which arguments are refused. The other rules each have a file in tests/.

import ./tests/helpers/grids { small_checkerboard }
import ./tests/helpers/plots { box }
import ./tests/helpers/samples { things }

const board = small_checkerboard.sample()
const region = box(0, 0, 500, 500).region()

test "a sample with no scale, or an error that isn't from 0 to 1, is refused" {
  var rng = random.new(1)
  stacked = things([("a", 1, 1, 10), ("b", 1, 1, 10)])
  expect extend(List<Object<Int>>(), region, edit rng) fails :sample_too_small
  expect extend(stacked, region, edit rng) fails :sample_too_small
  max_error = each(-0.1, 1.1, 0.0 / 0.0)
  expect extend(board, region, edit rng, max_error) fails :max_error_out_of_range
}

test "a margin that isn't from 0 to a billion is refused" {
  var rng = random.new(1)
  margin = each(-1, 1_000_000_001, Int.min_value(), Int.max_value())
  expect extend(board, region, edit rng, margin: margin) fails :margin_out_of_range
  expect extend(board, region, edit rng, margin: 1_000_000_000).placements.is_empty()
}

test "a negative budget is refused, and any other is taken" {
  var rng = random.new(1)
  budget = each(-1, Int.min_value())
  expect extend(board, region, edit rng, budget: budget) fails :budget_out_of_range
  expect extend(board, region, edit rng, budget: Int.max_value()).placements.size == 16
}
