// Tests that nothing is added within the sample's own outline.

import arrangement { Coordinate }
import ./helpers/checks { extend_and_check }
import ./helpers/plots { box, square }
import ./helpers/samples { meadow, things }

test "a region among the sample's own objects gets nothing" {
  grown = extend_and_check(meadow(), square(300), 1, 1.0)
  expect grown.placements.is_empty() and grown.gaps.is_empty()
}

// The spacing rule alone would let the lattice fill these.
test "a clearing and a notch in the sample stay empty" {
  var rows = List<(Str, Coordinate, Coordinate, u16)>()
  for x in 0..7 {
    for y in 0..7 {
      is_open = y >= 5 and 2 <= x <= 4 or (x, y) == (1, 1)
      if not is_open { rows.push(("dot", x * 100, y * 100, 10)) }
    }
  }

  grown = extend_and_check(things(rows), square(1000), each(1, 2, 3), 1.0)
  expect grown.placements.size > 300
}

// The sample is an L of pairs, whose outline crosses its open side where x + y is 2200. The others
// come up to that from outside, and their next pairs would have a nut on one side and a bolt on the
// other.
test "a clump isn't copied across the sample's outline" {
  var rows = List<(Str, Coordinate, Coordinate, u16)>(), others = copy rows
  for x in 0..=1800 by 300 {
    for y in 0..=1800 by 300 {
      if min(x, y) <= 300 {
        rows.extend([("nut", x, y, 10), ("bolt", x + 100, y, 10)])
      } else if x + y >= 2400 {
        others.extend([("nut", x + 50, y, 10), ("bolt", x + 150, y, 10)])
      }
    }
  }

  grown = extend_and_check(things(rows), box(600, 600, 4000, 1500), 1, 1.0, things(others))
  expect not grown.placements.is_empty()
}
