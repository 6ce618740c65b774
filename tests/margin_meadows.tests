// Tests that a margin does better by a meadow than weeding it would.

import arrangement { Extension }
import ./helpers/checks { extend_and_check }
import ./helpers/plots { Plot, at, box }
import ./helpers/results { new_objects }
import ./helpers/samples { Thing, meadow, moved_by }

// This is where the demo has it.
fn sample() -> List<Thing> { moved_by(meadow(), 4900, 3300) }

// Returns what twenty seeds give in all.
fn harvest(plot: Plot, margin: Int?, kept: fn(Extension<Int>) -> List<Thing>) -> List<Thing> {
  var objects = List<Thing>()
  for seed in 1..=20 {
    objects += kept(extend_and_check(sample(), plot, seed, 0.75, margin: margin))
  }

  objects
}

// Deletes each planting that's cut, or has a member that doesn't fit.
fn weed(grown: Extension<Int>, plot: Plot, margin: Int) -> List<Thing> {
  var kept = List<Thing>()
  for _, planting in grown.placements.group_by(each => each.planting) {
    objects = planting.map(each => each.object)
    if grown.clumps.has(planting.map(each => each.source).sorted())
        and objects.all(object => plot.has_disc(object.position, object.radius + margin)) {
      kept += objects
    }
  }

  kept
}

fn share_of_pebbles(objects: [Thing]) -> F64 {
  F64(objects.count(object => object.kind == "pebble")) / F64(objects.size)
}

fn frame() -> Plot {
  Plot { ..box(-1000, -1000, 11000, 8000), holes: [box(0, 0, 10000, 7000).outline] }
}

test "with no margin, a frame gets what it always has" {
  set_time_limit(120s)
  expect harvest(frame(), none, new_objects).size == 3339
  weeded = harvest(frame(), none, grown => weed(grown, frame(), 0))
  expect weeded.size == 2236 and (share_of_pebbles(weeded) * 100.0).round() == 47.0
}

test "with a margin, a frame is still well planted" {
  set_time_limit(120s)
  planted = harvest(frame(), 0, new_objects)
  expect planted.size >= 2550 and share_of_pebbles(planted) <= 0.43
}

// Three in ten of the sample's objects are pebbles.
test "a meadow is fuller with a margin than weeded, and nearer the sample's mix" {
  set_time_limit(120s)
  pond = [
    at(7300, 4500),
    at(8100, 4100),
    at(9000, 4400),
    at(9300, 5200),
    at(8600, 5900),
    at(7500, 5700),
  ]
  plot =
    each(Plot { ..box(150, 150, 9850, 6450), holes: [pond] }, frame(), box(0, 5000, 20000, 5700))
  margin = each(0, 100)
  planted = harvest(plot, margin, new_objects)
  weeded = harvest(plot, none, grown => weed(grown, plot, margin))
  expect planted.size > weeded.size
  expect (share_of_pebbles(planted) - 0.3).abs() < (share_of_pebbles(weeded) - 0.3).abs()
}

test "the ground that's deep in a meadow's margin is all edge gaps, at any limit" {
  grown =
    extend_and_check(sample(), box(0, 0, 12000, 7000), each(1, 2), each(0.0, 0.75), margin: 2000)
  for x in 0..=12000 by 250 {
    for y in [0, 500, 1000, 6000, 6500, 7000] {
      expect grown.gaps.any(gap => gap.reason is :edge and gap.area.has(at(x, y)))
    }
  }
}
