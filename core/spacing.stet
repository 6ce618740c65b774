// How close each pair of kinds comes in the sample.

import ./object { Disc, Radius }

type SquaredDistance = Int where it >= 0

// The two limits may come from different pairs of objects.
data Limit { squared_distance: SquaredDistance, clearance: Int }

// For a pair of kinds that the sample doesn't show, discs may touch but not share a center.
const default_limit = Limit { squared_distance: 1, clearance: 0 }

internal type Spacing { limits: Map<(Size, Size), Limit> }

internal fn Spacing.of(sample: [Disc]) -> Spacing {
  var limits = Map<(Size, Size), Limit>()
  for i, a in sample {
    for j, b in sample {
      if i == j { continue }
      seen = Limit {
        squared_distance: a.position.squared_distance(b.position),
        clearance: a.clearance(b),
      }

      edit limit = limits.get_or_insert((a.kind, b.kind), seen)
      limit.squared_distance = min(limit.squared_distance, seen.squared_distance)
      limit.clearance = min(limit.clearance, seen.clearance)
    }
  }

  Spacing { limits }
}

fn Spacing.limit(self, a: Size, b: Size) -> Limit { @limits.get((a, b)) else default_limit }

internal fn Spacing.allows(self, a: Disc, b: Disc) -> Bool {
  limit = @limit(a.kind, b.kind)
  a.position.squared_distance(b.position) >= limit.squared_distance
    and a.clearance(b) >= limit.clearance
}

// Returns a distance beyond which no disc of up to `largest` radius can be too close to this one.
internal fn Spacing.reach(self, disc: Disc, largest: Radius) -> Int {
  var reach = disc.radius + largest
  for (kind, _), limit in @limits {
    if kind != disc.kind { continue }
    reach = max(reach, max(limit.squared_distance.isqrt(), limit.clearance + disc.radius + largest))
  }

  reach
}
