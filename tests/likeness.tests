// Tests that the result looks like the sample.

import arrangement { extend }
import random
import ./plots { square }
import ./samples { Thing, distance, meadow, scatter }

test "every daisy has its poppy, and every poppy its daisies" {
  var rng = random.new(each(1, 2, 3))
  grown =
    extend(meadow(), square(4000).region(), edit rng).placements.map(placement => placement.object)

  // The region's edge cuts through some groups.
  inner = grown.filter(object => square(3700).has(object.position))
  expect inner.count(object => object.kind == "poppy") >= 20
  for object in inner {
    near = grown.filter(other => distance(object, other) < 270.0)
    if object.kind == "daisy" { expect near.count(other => other.kind == "poppy") >= 1 }
    if object.kind == "poppy" { expect near.count(other => other.kind == "daisy") >= 2 }
  }
}

fn share_of(kind: Str, objects: [Thing]) -> F64 {
  F64(objects.count(object => object.kind == kind)) / F64(objects.size)
}

test "each kind keeps its share, and each sample object gets copied" {
  var rng = random.new(each(1, 2, 3))
  sample = each(meadow(), scatter())
  placements = extend(sample, square(5000).region(), edit rng).placements
  grown = placements.map(placement => placement.object)
  for source, object in sample {
    expect (share_of(object.kind, grown) - share_of(object.kind, sample)).abs() < 0.07
    expect placements.count(placement => placement.source == source) >= placements.size / 40
  }
}

fn mean_distance_to_nearest(objects: [Thing]) -> F64 {
  var total = 0.0
  for a in objects {
    distances = objects.filter(b => b.position != a.position).map(b => distance(a, b))
    total += distances.min() else panic("there are two objects")
  }

  total / F64(objects.size)
}

// With half a stride of margin, each sample takes up about a twentieth of the region.
test "the density and the distance between neighbors are about the sample's" {
  var rng = random.new(each(1, 2, 3))
  sample = each(meadow(), scatter())
  grown =
    sample + extend(sample, square(5000).region(), edit rng).placements.map(each => each.object)
  expect 0.8 < F64(grown.size) / F64(20 * sample.size) < 1.2
  expect 0.85 < mean_distance_to_nearest(grown) / mean_distance_to_nearest(sample) < 1.15
}
