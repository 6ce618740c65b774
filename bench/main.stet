// Times the package on a large region, and fails if the result is far from the sample's density.
// Its arguments are the number of objects in the sample, of kinds, about how many to place, and
// optionally a margin. With `budget=N` too, it fails unless it gets that many objects.

import arrangement { Object, Point, Region }
import random

const stride = 100

// An irregular sample, with one object somewhere in each cell of a grid.
fn make_sample(size: Size, kinds: Int, edit rng: random.Rng) -> List<Object<Int>> {
  columns = size.isqrt()
  List.filled_by(size, i => Object {
    kind: "kind {rng.below(kinds)}",
    position: Point {
      x: i % columns * stride + rng.below(70),
      y: i / columns * stride + rng.below(70),
    },
    radius: rng.between(5, 15),
    payload: i,
  })
}

fn main() -> u8 {
  numbers = Env.args().filter_map(word => word.to_int())
  budget = Env.args().filter_map(word => (try word.strip_prefix("budget=")).to_int()).first()
  if not (3 <= numbers.size <= 4) or numbers[..3].any(n => n < 1) {
    Log.line("usage: bench SAMPLE_SIZE KINDS OBJECTS [MARGIN] [budget=N]")
    return 2
  }

  (size, kinds, wanted) = (numbers[0], numbers[1], numbers[2])

  var rng = random.new(1)
  sample = make_sample(size, kinds, edit rng)
  half = wanted.isqrt() * stride / 2
  region = Region.rectangle(Point { x: -half, y: -half }, Point { x: half, y: half })
  start = Clock.monotonic()
  grown = arrangement.extend(sample, region, edit rng, margin: numbers.get(3), budget: budget)
  elapsed = Clock.monotonic() - start
  Console.print("{grown.placements.size} objects and {grown.gaps.size} gaps in {elapsed}")
  if budget is some(most) {
    return if grown.placements.size == most { 0 } else { 1 }
  }

  if wanted * 3 / 4 <= size + grown.placements.size <= wanted * 5 / 4 { 0 } else { 1 }
}
