// Tests that the result looks like the sample.

import arrangement { extend }
import random
import ./samples { distance, meadow, square }

test "every daisy has its poppy, and every poppy its daisies" {
  var rng = random.new(each(1, 2, 3))
  grown = extend(meadow(), square(4000), edit rng).placements.map(placement => placement.object)

  // The region's edge cuts through some groups.
  inner = grown.filter(object => square(3700).has(object.position))
  expect inner.count(object => object.kind == "poppy") >= 20
  for object in inner {
    near = grown.filter(other => distance(object, other) < 270.0)
    if object.kind == "daisy" { expect near.count(other => other.kind == "poppy") >= 1 }
    if object.kind == "poppy" { expect near.count(other => other.kind == "daisy") >= 2 }
  }
}
