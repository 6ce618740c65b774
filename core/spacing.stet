// How close each pair of kinds comes in the sample.

import ./geometry { Point }
import ./object { Disc, Radius }

type SquaredDistance = Int where it >= 0

// The two limits may come from different pairs of objects.
data Limit { squared_distance: SquaredDistance, clearance: Int }

// For a pair of kinds that the sample doesn't show, discs may touch but not share a center.
const default_limit = Limit { squared_distance: 1, clearance: 0 }

internal type Spacing { limits: Map<(Size, Size), Limit> }

// The rule itself: no closer, by centers or by edges, than some pair of those kinds in the sample.
pub spec fn keeps_spacing(sample: [Disc], a: Disc, b: Disc) -> Bool {
  opaque

  squared_distance = a.position.squared_distance(b.position)
  if shows(sample, a.kind, b.kind) {
    shows_distance(sample, a.kind, b.kind, squared_distance)
      and shows_clearance(sample, a.kind, b.kind, a.clearance(b))
  } else {
    squared_distance > 0 and a.clearance(b) >= 0
  }
}

internal spec fn is_pair(sample: [Disc], i: Int, j: Int, first: Size, second: Size) -> Bool {
  i != j and sample[i].kind == first and sample[j].kind == second
}

internal spec fn shows(sample: [Disc], first: Size, second: Size) -> Bool {
  any i in 0..sample.size {
    any j in 0..sample.size { is_pair(sample, i, j, first, second) }
  }
}

spec fn shows_distance(sample: [Disc], first: Size, second: Size, at_most: Int) -> Bool {
  any i in 0..sample.size {
    any j in 0..sample.size {
      is_pair(sample, i, j, first, second)
        and sample[i].position.squared_distance(sample[j].position) <= at_most
    }
  }
}

spec fn shows_clearance(sample: [Disc], first: Size, second: Size, at_most: Int) -> Bool {
  any i in 0..sample.size {
    any j in 0..sample.size {
      is_pair(sample, i, j, first, second) and sample[i].clearance(sample[j]) <= at_most
    }
  }
}

spec fn come_from(limits: Map<(Size, Size), Limit>, sample: [Disc]) -> Bool {
  every kinds, limit in limits {
    shows_distance(sample, kinds.0, kinds.1, limit.squared_distance)
      and shows_clearance(sample, kinds.0, kinds.1, limit.clearance)
  }
}

spec fn covers(limits: Map<(Size, Size), Limit>, sample: [Disc], i: Int, count: Int) -> Bool {
  every j in 0..count {
    i == j
      or limits.get((sample[i].kind, sample[j].kind)) is some(limit)
        and limit.allows(sample[i], sample[j])
  }
}

internal fn Spacing.of(sample: [Disc]) -> Spacing {
  claim every a: Disc {
    every b: Disc { result.allows(a, b) == keeps_spacing(sample, a, b) }
  }

  var limits = Map<(Size, Size), Limit>()
  for i, a in sample {
    invariant come_from(limits, sample)
    invariant every done in 0..i { covers(limits, sample, done, sample.size) }

    for j, b in sample {
      invariant come_from(limits, sample) and covers(limits, sample, i, j)
      invariant every done in 0..i { covers(limits, sample, done, sample.size) }

      if i == j { continue }
      seen = Limit {
        squared_distance: a.position.squared_distance(b.position),
        clearance: a.clearance(b),
      }

      edit limit = limits.get_or_insert((a.kind, b.kind), seen)
      limit.squared_distance = min(limit.squared_distance, seen.squared_distance)
      limit.clearance = min(limit.clearance, seen.clearance)
    }
  }

  Spacing { limits }
}

internal fn Spacing.allows(self, a: Disc, b: Disc) -> Bool {
  limit = @limits.get((a.kind, b.kind)) else default_limit
  limit.allows(a, b)
}

// Returns a distance beyond which no disc of up to `largest` radius can be too close to this one.
internal fn Spacing.reach(self, disc: Disc, largest: Radius) -> Int {
  claim every other: Disc {
    other.radius > largest
      or disc.position.is_within(result, other.position)
      or @allows(disc, other)
  }

  var reach = default_limit.reach(disc, largest)
  for (kind, _), limit in @limits {
    invariant default_limit.ends_within(reach, disc, largest)
    invariant every kinds, done in @limits {
      _rest.has(kinds) or kinds.0 != disc.kind or done.ends_within(reach, disc, largest)
    }

    if kind == disc.kind { reach = max(reach, limit.reach(disc, largest)) }
  }

  reach
}

fn Limit.allows(self, a: Disc, b: Disc) -> Bool {
  a.position.squared_distance(b.position) >= @squared_distance and a.clearance(b) >= @clearance
}

fn Limit.reach(self, disc: Disc, largest: Radius) -> Int {
  claim @ends_within(result, disc, largest)

  reach = max(@squared_distance.isqrt(), @clearance + disc.radius + largest)

  // These two steps settle the squares, which the prover is otherwise slow to do.
  prove @squared_distance < (reach + 1) * (reach + 1)
  prove every point: Point {
    disc.position.is_within(reach, point)
      or disc.position.squared_distance(point) >= (reach + 1) * (reach + 1)
  }

  reach
}

spec fn Limit.ends_within(self, reach: Int, disc: Disc, largest: Radius) -> Bool {
  every other: Disc {
    other.radius > largest or disc.position.is_within(reach, other.position) or @allows(disc, other)
  }
}
