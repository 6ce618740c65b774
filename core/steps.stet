// The steps between the places of a grid or a row, and how to find them in a hand-placed sample.

import ./geometry { Point, Shift }

// A row has no second step.
pub data Steps { first: Shift, second: Shift? }

// Returns the steps that the points take, if they're a grid or a row. Some of them must differ.
internal fn Steps.of(points: [Point]) -> Steps {
  shortest = shortest_way(points, _ => true) else panic("the points differ")
  sideways = shortest_way(points, way => cross(shortest, way).abs() > dot(shortest, way).abs())

  // Along a row of objects, all but the first and last one's wobbles cancel out of the mean.
  tolerance = shortest.length() / 3.0
  Steps {
    first: mean_way(shortest, tolerance, points),
    second: sideways.map(way => mean_way(way, tolerance, points)),
  }
}

// Returns how many of each step come nearest to a shift.
fn Steps.counts(self, shift: Shift) -> (Int, Int) {
  second = @second else return (whole(dot(shift, @first) / dot(@first, @first)), 0)
  area = cross(@first, second)
  (whole(cross(shift, second) / area), whole(cross(@first, shift) / area))
}

// Rounds a shift to a whole number of each step.
internal fn Steps.round(self, shift: Shift) -> Shift {
  (along, across) = @counts(shift)
  @first.times(along).plus((@second else @first).times(across))
}

// Corrects the steps, so that they add up to some longer ones as nearly as whole numbers can.
internal fn Steps.dividing(self, longer: Steps) -> Steps? {
  (a, b) = @counts(longer.first)
  if @second is none {
    return Steps { first: try share(longer.first, a), second: none }
  }

  second = try longer.second
  (c, d) = @counts(second)
  cells = a * d - b * c
  Steps {
    first: try share(longer.first.times(d).minus(second.times(b)), cells),
    second: try share(second.times(a).minus(longer.first.times(c)), cells),
  }
}

// Whether a shift is a whole number of each step.
internal fn Steps.lead_to(self, shift: Shift) -> Bool { @round(shift) == shift }

// Returns the ways from a place to itself, and then to the places around it.
internal fn Steps.around(self) -> List<Shift> {
  along = [0, -1, 1].map(count => @first.times(count))
  second = @second else return along
  [0, -1, 1].flat_map(count => along.map(way => way.plus(second.times(count))))
}

// Any two places are at least this far apart, either across or down.
internal fn Steps.narrowest(self) -> Int {
  @around()[1..].map(way => way.extent()).min() else panic("there's a step")
}

internal fn mean(shifts: [Shift]) -> Shift {
  require not shifts.is_empty()

  total = Shift { x: shifts.sum(shift => shift.x), y: shifts.sum(shift => shift.y) }
  share(total, shifts.size) else panic("there are some")
}

fn share(total: Shift, count: Int) -> Shift? {
  if count == 0 { return none }
  Shift { x: whole(F64(total.x) / F64(count)), y: whole(F64(total.y) / F64(count)) }
}

fn shortest_way(points: [Point], is_wanted: fn(Shift) -> Bool) -> Shift? {
  var shortest: Shift? = none
  for from in points {
    for to in points {
      way = from.shift_to(to)
      if from == to or not is_wanted(way) { continue }
      if shortest is not some(other) or way.length() < other.length() { shortest = way }
    }
  }

  shortest
}

// Returns the mean of the ways between two points that are like this one.
fn mean_way(like: Shift, tolerance: F64, points: [Point]) -> Shift {
  mean(points.flat_map(from => {
    points.map(to => from.shift_to(to)).filter(way => way.minus(like).length() < tolerance)
  }))
}

fn dot(a: Shift, b: Shift) -> F64 { F64(a.x) * F64(b.x) + F64(a.y) * F64(b.y) }

internal fn cross(a: Shift, b: Shift) -> F64 { F64(a.x) * F64(b.y) - F64(a.y) * F64(b.x) }

fn whole(number: F64) -> Int {
  number.round().to_int() else panic("no step is zero or parallel")
}
