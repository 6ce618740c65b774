// Tests that the result looks like the sample.

import arrangement { extend }
import random
import ./helpers/plots { at, square }
import ./helpers/results { new_objects }
import ./helpers/samples { Thing, checkerboard_by_eye, distance, meadow, random_scatter, scatter }

test "every daisy has its poppy, and every poppy its daisies" {
  var rng = random.new(each(1, 2, 3))
  grown =
    extend(meadow(), square(4000).region(), edit rng).placements.map(placement => placement.object)

  // The region's edge cuts through some clumps.
  inner = grown.filter(object => square(3700).has(object.position))
  expect inner.count(object => object.kind == "poppy") >= 20
  for object in inner {
    near = grown.filter(other => distance(object, other) < 270.0)
    if object.kind == "daisy" { expect near.count(other => other.kind == "poppy") >= 1 }
    if object.kind == "poppy" { expect near.count(other => other.kind == "daisy") >= 2 }
  }
}

fn share_of(kind: Str, objects: [Thing]) -> F64 {
  F64(objects.count(object => object.kind == kind)) / F64(objects.size)
}

test "each kind keeps its share, and each sample object gets copied" {
  var rng = random.new(each(1, 2, 3))
  sample = each(meadow(), scatter())
  placements = extend(sample, square(5000).region(), edit rng).placements
  grown = placements.map(placement => placement.object)
  for source, object in sample {
    expect (share_of(object.kind, grown) - share_of(object.kind, sample)).abs() < 0.07
    expect placements.count(placement => placement.source == source) >= placements.size / 40
  }
}

fn mean_distance_to_nearest(objects: [Thing]) -> F64 {
  var total = 0.0
  for a in objects {
    distances = objects.filter(b => b.position != a.position).map(b => distance(a, b))
    total += distances.min() else panic("there are two objects")
  }

  total / F64(objects.size)
}

// With half a stride around it, each sample takes up about a twentieth of the region.
test "the density and the distance between neighbors are about the sample's" {
  var rng = random.new(each(1, 2, 3))
  sample = each(meadow(), scatter())
  grown =
    sample + extend(sample, square(5000).region(), edit rng).placements.map(each => each.object)
  expect 0.8 < F64(grown.size) / F64(20 * sample.size) < 1.2
  expect 0.85 < mean_distance_to_nearest(grown) / mean_distance_to_nearest(sample) < 1.15
}

// Each row has a number of kinds, the lowest density as a share of the sample's, and how far a
// kind's share may stray. The rarer a pair of kinds is, the wider its spacing, and the less fits.
test "scatters keep their density and mix, and less so the more kinds they have" {
  set_time_limit(120s)
  (kinds, density, drift) = each((1, 0.85, 0.01), (3, 0.85, 0.05), (5, 0.7, 0.1), (10, 0.4, 0.2))
  seed = each(0..5)
  var rng = random.new(seed)
  sample = random_scatter(kinds, seed)
  grown =
    sample + extend(sample, square(5000).region(), edit rng).placements.map(each => each.object)
  expect density < F64(grown.size) / F64(20 * sample.size) < 1.2
  expect 0.9 < mean_distance_to_nearest(grown) / mean_distance_to_nearest(sample) < 1.2
  for object in sample {
    expect (share_of(object.kind, grown) - share_of(object.kind, sample)).abs() < drift
  }
}

test "a checkerboard placed by eye keeps nine tenths of its objects, and their kinds alternate" {
  set_time_limit(120s)
  seed = each(0..5)
  var rng = random.new(seed)
  sample = checkerboard_by_eye(seed)
  grown =
    sample + extend(sample, square(5000).region(), edit rng).placements.map(each => each.object)
  expect 0.9 < F64(grown.size) / (25.0 * 25.0) < 1.05
  for i, a in grown {
    expect grown[..i].all(b => a.kind != b.kind or distance(a, b) > 500.0)
  }
}

test "such a checkerboard loses no object, even with a limit of 0.3" {
  set_time_limit(120s)
  seed = each(0..5)
  var rng = random.new(seed)
  sample = checkerboard_by_eye(seed)
  grown = extend(sample, square(5000).region(), edit rng, 0.3)
  page = sample + new_objects(grown)
  for object in page {
    for (across, down) in [(400, 0), (-400, 0), (0, 400), (0, -400)] {
      (x, y) = (object.position.x + across, object.position.y + down)
      if max(x.abs(), y.abs()) > 4800 { continue }
      next = Thing { ..object, position: at(x, y) }
      expect page.any(other => distance(next, other) < 200.0)
    }
  }
}
