// The steps between the places of a grid or a row, and how to find them in a hand-placed sample.

import ./geometry { Point, Shift }

// A row has no second step.
pub data Steps { first: Shift, second: Shift? }

// Returns the steps that the points take, if they're a grid or a row. Some of them must differ.
internal fn Steps.of(points: [Point]) -> Steps {
  shortest = shortest_way(points, _ => true) else panic("the points differ")
  sideways = shortest_way(points, way => cross(shortest, way).abs() > dot(shortest, way).abs())

  // Along a row of objects, all but the first and last one's wobbles cancel out of the mean.
  tolerance = shortest.length() / 3.0
  Steps {
    first: mean_way(shortest, tolerance, points),
    second: sideways.map(way => mean_way(way, tolerance, points)),
  }
}

// Rounds a shift to a whole number of each step.
internal fn Steps.round(self, shift: Shift) -> Shift {
  second = @second else return @first.times(whole(dot(shift, @first) / dot(@first, @first)))
  area = cross(@first, second)
  @first.times(whole(cross(shift, second) / area))
    .plus(second.times(whole(cross(@first, shift) / area)))
}

// Whether a shift is a whole number of each step.
internal fn Steps.lead_to(self, shift: Shift) -> Bool { @round(shift) == shift }

// Returns the ways from a place to itself, and then to the places around it.
internal fn Steps.around(self) -> List<Shift> {
  along = [0, -1, 1].map(count => @first.times(count))
  second = @second else return along
  [0, -1, 1].flat_map(count => along.map(way => way.plus(second.times(count))))
}

// Any two places are at least this far apart, either across or down.
internal fn Steps.narrowest(self) -> Int {
  @around()[1..].map(way => way.extent()).min() else panic("there's a step")
}

// The length of the second step, or of a row's only one, rounded down.
internal fn Steps.longest(self) -> Int {
  way = @second else @first
  (way.x * way.x + way.y * way.y).isqrt()
}

internal fn mean(shifts: [Shift]) -> Shift {
  require not shifts.is_empty()

  Shift {
    x: whole(F64(shifts.sum(shift => shift.x)) / F64(shifts.size)),
    y: whole(F64(shifts.sum(shift => shift.y)) / F64(shifts.size)),
  }
}

fn shortest_way(points: [Point], is_wanted: fn(Shift) -> Bool) -> Shift? {
  var shortest: Shift? = none
  for from in points {
    for to in points {
      way = from.shift_to(to)
      if from == to or not is_wanted(way) { continue }
      if shortest is not some(other) or way.length() < other.length() { shortest = way }
    }
  }

  shortest
}

// Returns the mean of the ways between two points that are like this one.
fn mean_way(like: Shift, tolerance: F64, points: [Point]) -> Shift {
  mean(points.flat_map(from => {
    points.map(to => from.shift_to(to)).filter(way => way.minus(like).length() < tolerance)
  }))
}

fn dot(a: Shift, b: Shift) -> F64 { F64(a.x) * F64(b.x) + F64(a.y) * F64(b.y) }

internal fn cross(a: Shift, b: Shift) -> F64 { F64(a.x) * F64(b.y) - F64(a.y) * F64(b.x) }

fn whole(number: F64) -> Int {
  number.round().to_int() else panic("no step is zero or parallel")
}
