// Tests that other objects which agree with a regular pattern don't disturb it.

import arrangement { Point, extend }
import random
import ./helpers/beds { Wobble, accents, bed, by_hand, right_kind }
import ./helpers/checks { extend_and_check }
import ./helpers/generated { AnyTile, Quarters }
import ./helpers/plots { at, box }
import ./helpers/results { objects_of }
import ./helpers/samples { Thing }
import ./holes { expect_holes_shown }

fn accent_grid() -> List<Thing> {
  by_hand(accents, 5, 5, (_, _) => (0, 0)).sorted_by(object => object.position.y)
}

// Returns the 596 objects that the bed lacks.
fn rest_of_bed() -> List<Thing> {
  List
    .filled_by(27 * 23, n => at(n % 27 * 100 - 1000, n / 27 * 100 - 1000))
    .filter(place => not (0 <= place.x <= 400 and 0 <= place.y <= 400))
    .map(position => Thing {
      kind: right_kind(accents, position),
      position,
      radius: 15,
      payload: 0,
    })
}

test "a fern that's just where it belongs leaves the kinds in order" {
  set_time_limit(120s)
  fern = Thing { kind: "fern", position: at(900, 100), radius: 15, payload: 0 }
  (count, margin) = each((0, none), (1, none), (1, some(0)))
  others = List.filled(count, fern)
  grown = extend_and_check(accent_grid(), bed(), each(1..=20), 0.75, others, margin)
  expect grown.placements.size == 596 - count and grown.gaps.is_empty()
  expect objects_of(grown) == Set.of(rest_of_bed()).difference(Set.of(others))
}

test "any one object of the bed leaves the rest as they were" {
  set_time_limit(120s)
  rest = rest_of_bed()
  other = rest[each(0..596)]
  var rng = random.new(1)
  grown = extend(accent_grid(), bed().region(), edit rng, others: [other])
  expect objects_of(grown) == Set.of(rest).difference(Set.of([other])) and grown.gaps.is_empty()
}

type Down = Int where 100 <= it <= 190
type Margin = Int where 0 <= it <= 80
type Picks = List<u16> where it.size <= 30
type Form = row | grid | clumps

// The others are any few of what the call gives without them, or those and its whole right side.
test "other objects that agree with any exact pattern leave it the same, at any limit" (
  kinds: AnyTile,
  down: Down,
  form: Form,
  picks: Picks,
  has_side: Bool,
  allowed: Quarters,
  margin: Margin?,
  seed: u8,
) {
  set_time_limit(120s)
  (tile, width, height) = (kinds.names(), kinds.width, kinds.height)
  rows = if form is :row { 1 } else { 2 * height + 1 }
  var sample = by_hand(tile, 2 * width + 1, rows, (_, _) => (0, 0))
  for edit object in sample { object.position.y = object.position.y / 100 * down }
  if form is :clumps {
    sample += sample.map(object => Thing {
      ..object,
      position: at(object.position.x + 20, object.position.y),
    })
  }

  beyond = if form is :row { 100 } else { 450 }
  plot = box(-450, -beyond, 1450, (rows - 1) * down + beyond)
  inset = margin.map(each => Int(each))

  // Part of a clump changes when the rest is planted, and so what a strict limit refuses.
  max_error = F64(if form is :clumps { max(allowed, 2) } else { allowed }) / 4.0
  alone = objects_of(extend_and_check(sample, plot, seed, max_error, margin: inset))
  if alone.is_empty() { return }
  var others = Set.of(picks.map(pick => copy alone.key_at(pick % alone.size)))
  if has_side {
    others.extend(alone.keys().filter(object => object.position.x > 1000))
  }

  grown = extend_and_check(sample, plot, seed, max_error, others.keys(), inset)
  expect objects_of(grown) == alone.difference(others)
}

type Column = Int where 8 <= it <= 12
type Row = Int where 0 <= it <= 6

test "one that's in its place leaves any hand-placed grid or row in order" (
  kinds: AnyTile,
  wobbles: [[(Wobble, Wobble); 7]; 7],
  is_row: Bool,
  place: (Column, Row),
  seed: u8,
) {
  set_time_limit(120s)
  (tile, width, height) = (kinds.names(), kinds.width, kinds.height)
  sample = by_hand(tile, 7, if is_row { 1 } else { 7 }, (i, k) => wobbles[i][k])
  position = at(place.0 * 100, if is_row { 0 } else { place.1 * 100 })
  other = Thing { kind: right_kind(tile, position), position, radius: 15, payload: 0 }
  plot = box(-50, -40, 1550, if is_row { 40 } else { 650 })
  grown = extend_and_check(sample, plot, seed, 0.75, [other])

  // The other can't be nudged, so the spacing may cost some objects that the sample alone wouldn't.
  lacking = expect_holes_shown(sample + [other], tile, plot, grown)
  expect lacking.size <= grown.placements.size
  expect grown.placements.all(each => each.object.kind == right_kind(tile, each.object.position))
}

// Half of its ferns are where the sample's own pattern has them.
test "a patch that's a column out of step with the sample keeps its own order" {
  patch = accent_grid()
    .map(object => Thing { ..object, position: at(object.position.x + 9100, object.position.y) })
  grown = extend_and_check(accent_grid(), box(8550, -450, 10050, 850), each(1, 2), 0.75, patch)
  expect grown.placements.size == 15 * 13 - 25
  for each in grown.placements {
    Point { x, y } = each.object.position
    expect each.object.kind == right_kind(accents, at(x - 100, y))
  }
}

test "one fern is enough to keep a distant region in step" {
  fern = Thing { kind: "fern", position: at(9100, 100), radius: 15, payload: 0 }
  grown = extend_and_check(accent_grid(), box(8550, -450, 10050, 850), each(1, 2), 0.75, [fern])
  expect grown.placements.size == 15 * 13 - 1
  expect grown.placements.all(each => each.object.kind == right_kind(accents, each.object.position))
}
