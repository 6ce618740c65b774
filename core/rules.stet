// The rules of placement in the caller's terms. They share no function with the code that they
// judge, so a slip in how that numbers a kind or measures a distance can't change both.

import ./containment { is_behind }
import ./geometry { Point, Shift }
import ./object { Object, disc_of, discs_of }
import ./spacing { is_pair, keeps_spacing, shows }

// A point is outside the sample's convex outline if some line through it has the whole sample on
// one side.
pub spec fn is_outside_outline<Payload: Owned>(point: Point, sample: [Object<Payload>]) -> Bool {
  any way: Shift {
    every object in sample { is_behind(object.position, point, way) }
  }
}

// Whether an object is to `copied` just as `sample[member]` is to `sample[source]`.
pub spec fn is_clump_mate<Payload: Owned>(
  object: Object<Payload>,
  member: Size,
  copied: Object<Payload>,
  source: Size,
  sample: [Object<Payload>],
) -> Bool {
  member < sample.size
    and source < sample.size
    and object.kind == sample[member].kind
    and object.radius == sample[member].radius
    and object.position.x - copied.position.x
      == sample[member].position.x - sample[source].position.x
    and object.position.y - copied.position.y
      == sample[member].position.y - sample[source].position.y
}

// No closer, by centers or by edges, than some pair of those kinds in the sample. If it has no such
// pair, they may touch, but not overlap or share a center.
pub spec fn are_spaced<Payload: Owned>(
  a: Object<Payload>,
  b: Object<Payload>,
  sample: [Object<Payload>],
) -> Bool {
  opaque

  if has_pair_like(sample, a, b) {
    has_closer_centers(sample, a, b) and has_closer_edges(sample, a, b)
  } else {
    between_centers(a, b) > 0 and between_edges(a, b) >= 0
  }
}

spec fn has_pair_like<Payload: Owned>(
  sample: [Object<Payload>],
  a: Object<Payload>,
  b: Object<Payload>,
) -> Bool {
  any i in 0..sample.size {
    any j in 0..sample.size { is_like(sample, i, j, a, b) }
  }
}

spec fn has_closer_centers<Payload: Owned>(
  sample: [Object<Payload>],
  a: Object<Payload>,
  b: Object<Payload>,
) -> Bool {
  any i in 0..sample.size {
    any j in 0..sample.size {
      is_like(sample, i, j, a, b) and between_centers(sample[i], sample[j]) <= between_centers(a, b)
    }
  }
}

spec fn has_closer_edges<Payload: Owned>(
  sample: [Object<Payload>],
  a: Object<Payload>,
  b: Object<Payload>,
) -> Bool {
  any i in 0..sample.size {
    any j in 0..sample.size {
      is_like(sample, i, j, a, b) and between_edges(sample[i], sample[j]) <= between_edges(a, b)
    }
  }
}

spec fn is_like<Payload: Owned>(
  sample: [Object<Payload>],
  i: Int,
  j: Int,
  a: Object<Payload>,
  b: Object<Payload>,
) -> Bool {
  i != j and sample[i].kind == a.kind and sample[j].kind == b.kind
}

// This is the square of the distance.
spec fn between_centers<Payload: Owned>(a: Object<Payload>, b: Object<Payload>) -> Int {
  opaque

  claim result >= 0

  across = a.position.x - b.position.x
  down = a.position.y - b.position.y
  across * across + down * down
}

spec fn between_edges<Payload: Owned>(a: Object<Payload>, b: Object<Payload>) -> Int {
  opaque

  claim (result < 0) == overlap(a, b)

  between_centers(a, b).isqrt() - a.radius - b.radius
}

// The harm that the rule is meant to prevent: if nothing overlaps in the sample, nothing new does.
pub proof fn spacing_prevents_overlaps<Payload: Owned>(
  sample: [Object<Payload>],
  a: Object<Payload>,
  b: Object<Payload>,
) {
  require every i in 0..sample.size {
    every j in 0..sample.size { i == j or not overlap(sample[i], sample[j]) }
  }

  require are_spaced(a, b, sample)

  claim not overlap(a, b)
}

spec fn overlap<Payload: Owned>(a: Object<Payload>, b: Object<Payload>) -> Bool {
  opaque

  between_centers(a, b) < (a.radius + b.radius) * (a.radius + b.radius)
}

// The search works on discs, and this says that its form of the rule is the same one.
pub proof fn discs_keep_the_rule<Payload: Owned>(
  sample: [Object<Payload>],
  a: Object<Payload>,
  b: Object<Payload>,
) {
  require keeps_spacing(discs_of(sample, sample), disc_of(a, sample), disc_of(b, sample))

  claim are_spaced(a, b, sample)

  discs = discs_of(sample, sample)
  (first, second) = (disc_of(a, sample), disc_of(b, sample))
  measures_agree(sample, a, b)

  // Each pair of discs stands for the same pair of objects.
  prove every i in 0..sample.size {
    every j in 0..sample.size {
      if is_like(sample, i, j, a, b) { shows(discs, first.kind, second.kind) }
    }
  }

  prove every i in 0..sample.size {
    every j in 0..sample.size {
      if is_pair(discs, i, j, first.kind, second.kind) {
        has_pair_like(sample, a, b)
          and (discs[i].position.squared_distance(discs[j].position) > between_centers(a, b)
            or has_closer_centers(sample, a, b))
          and (discs[i].clearance(discs[j]) > between_edges(a, b) or has_closer_edges(sample, a, b))
      }
    }
  } by {
    measures_agree(sample, sample[i], sample[j])
  }
}

proof fn measures_agree<Payload: Owned>(
  sample: [Object<Payload>],
  a: Object<Payload>,
  b: Object<Payload>,
) {
  claim disc_of(a, sample).position.squared_distance(disc_of(b, sample).position)
    == between_centers(a, b)
  claim disc_of(a, sample).clearance(disc_of(b, sample)) == between_edges(a, b)
}
