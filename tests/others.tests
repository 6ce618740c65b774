// Tests that other objects which agree with a regular pattern don't disturb it.

import arrangement { extend }
import random
import ./beds { Tile, accents, bed, by_hand, right_kind }
import ./checks { extend_and_check, objects_of }
import ./plots { at }
import ./samples { Thing }

fn accent_grid() -> List<Thing> {
  by_hand(accents, 5, 5, (_, _) => (0, 0)).sorted_by(object => object.position.y)
}

// Returns the 596 objects that the bed lacks.
fn rest_of_bed() -> List<Thing> {
  List
    .filled_by(27 * 23, n => at(n % 27 * 100 - 1000, n / 27 * 100 - 1000))
    .filter(place => not (0 <= place.x <= 400 and 0 <= place.y <= 400))
    .map(position => Thing {
      kind: right_kind(accents, position),
      position,
      radius: 15,
      payload: 0,
    })
}

test "a fern that's just where it belongs leaves the kinds in order" {
  set_time_limit(120s)
  fern = Thing { kind: "fern", position: at(900, 100), radius: 15, payload: 0 }
  (count, margin) = each((0, none), (1, none), (1, some(0)))
  others = List.filled(count, fern)
  grown = extend_and_check(accent_grid(), bed(), each(1..=20), 0.75, others, margin)
  expect grown.placements.size == 596 - count and grown.gaps.is_empty()
  expect objects_of(grown) == Set.of(rest_of_bed()).difference(Set.of(others))
}

test "any one object of the bed leaves the rest as they were" {
  set_time_limit(120s)
  rest = rest_of_bed()
  other = rest[each(0..596)]
  var rng = random.new(1)
  grown = extend(accent_grid(), bed().region(), edit rng, others: [other])
  expect objects_of(grown) == Set.of(rest).difference(Set.of([other])) and grown.gaps.is_empty()
}
