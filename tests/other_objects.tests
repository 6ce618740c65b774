// Tests that other objects are kept clear of, and don't disturb a regular pattern if they agree
// with it.

import arrangement { extend }
import random
import ./helpers/checks { extend_and_check }
import ./helpers/generated { AnyTile, Quarters }
import ./helpers/grids { Grid, Wobble, accents, bed }
import ./helpers/plots { at, box, square }
import ./helpers/results { objects_of }
import ./helpers/samples { Thing, moved_by, scatter, things, without_payloads }

fn accent_grid() -> List<Thing> {
  without_payloads(Grid { ..accents, listing: :by_rows }.sample())
}

// Returns the 596 objects that the bed lacks.
fn rest_of_bed() -> List<Thing> { accents.rest_of(bed(), accent_grid()) }

test "a fern that's just where it belongs leaves the kinds in order" {
  set_time_limit(120s)
  fern = Thing { kind: "fern", position: at(900, 100), radius: 15, payload: 0 }
  (count, margin) = each((0, none), (1, none), (1, some(0)))
  others = List.filled(count, fern)
  grown = extend_and_check(accent_grid(), bed(), each(1..=20), 0.75, others, margin)
  expect grown.placements.size == 596 - count and grown.gaps.is_empty()
  expect objects_of(grown) == Set.of(rest_of_bed()).difference(Set.of(others))
}

test "any one object of the bed leaves the rest as they were" {
  set_time_limit(120s)
  rest = rest_of_bed()
  other = rest[each(0..596)]
  var rng = random.new(1)
  grown = extend(accent_grid(), bed().region(), edit rng, others: [other])
  expect objects_of(grown) == Set.of(rest).difference(Set.of([other])) and grown.gaps.is_empty()
}

type Down = Int where 100 <= it <= 190
type Margin = Int where 0 <= it <= 80
type Picks = List<u16> where it.size <= 30
type Form = row | grid | clumps

// The others are any few of what the call gives without them, or those and its whole right side.
test "other objects that agree with any exact pattern leave it the same, at any limit" (
  kinds: AnyTile,
  down: Down,
  form: Form,
  picks: Picks,
  has_side: Bool,
  allowed: Quarters,
  margin: Margin?,
  seed: u8,
) {
  set_time_limit(120s)
  var grid = Grid { ..kinds.grid(), down }
  if form is :row { grid.rows = 1 }
  var sample = without_payloads(grid.sample())
  if form is :clumps { sample += moved_by(sample, 20, 0) }

  beyond = if form is :row { 100 } else { 450 }
  plot = box(-450, -beyond, 1450, (grid.rows - 1) * down + beyond)
  inset = margin.map(each => Int(each))

  // Part of a clump changes when the rest is planted, and so what a strict limit refuses.
  max_error = F64(if form is :clumps { max(allowed, 2) } else { allowed }) / 4.0
  alone = objects_of(extend_and_check(sample, plot, seed, max_error, margin: inset))
  if alone.is_empty() { return }
  var others = Set.of(picks.map(pick => copy alone.key_at(pick % alone.size)))
  if has_side {
    others.extend(alone.keys().filter(object => object.position.x > 1000))
  }

  grown = extend_and_check(sample, plot, seed, max_error, others.keys(), inset)
  expect objects_of(grown) == alone.difference(others)
}

type Column = Int where 8 <= it <= 12
type Row = Int where 0 <= it <= 6

test "one that's in its place leaves any hand-placed grid or row in order" (
  kinds: AnyTile,
  wobbles: [[(Wobble, Wobble); 7]; 7],
  is_row: Bool,
  place: (Column, Row),
  seed: u8,
) {
  set_time_limit(120s)
  grid = Grid { ..kinds.grid(), columns: 7, rows: if is_row { 1 } else { 7 } }
  sample = grid.by_hand((i, k) => wobbles[i][k])
  other = grid.object_at(place.0, if is_row { 0 } else { place.1 })
  plot = box(-50, -40, 1550, if is_row { 40 } else { 650 })
  grown = extend_and_check(sample, plot, seed, 0.75, [other])

  // The other can't be nudged, so the spacing may cost some objects that the sample alone wouldn't.
  lacking = grid.expect_losses_shown(plot, sample + [other], grown)
  expect lacking.size <= grown.placements.size
  grid.expect_in_order(grown)
}

// Half of its ferns are where the sample's own pattern has them.
test "a patch that's a column out of step with the sample keeps its own order" {
  patch = moved_by(accent_grid(), 9100, 0)
  grown = extend_and_check(accent_grid(), box(8550, -450, 10050, 850), each(1, 2), 0.75, patch)
  expect grown.placements.size == 15 * 13 - 25
  Grid { ..accents, origin: at(100, 0) }.expect_in_order(grown)
}

test "one fern is enough to keep a distant region in step" {
  fern = Thing { kind: "fern", position: at(9100, 100), radius: 15, payload: 0 }
  grown = extend_and_check(accent_grid(), box(8550, -450, 10050, 850), each(1, 2), 0.75, [fern])
  expect grown.placements.size == 15 * 13 - 1
  accents.expect_in_order(grown)
}

test "new objects keep off a boulder of a kind that the sample lacks" {
  grown = extend_and_check(scatter(), square(4000), 1, 0.75, things([("boulder", 2500, 0, 1200)]))
  expect grown.placements.size > 150
}
