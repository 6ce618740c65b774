import ./geometry { Point, max_coordinate }

pub type Radius = Int where 0 <= it <= max_coordinate

// One thing on the page. It takes up a disc around its position. The payload is whatever the caller
// wants copied with it, such as a color, an angle or a sprite's id, and is never looked at.
pub data Object<Payload: Owned> { kind: Text, position: Point, radius: Radius, payload: Payload }

// What the search needs to know of an object. Its kind is a number from `kind_number`.
pub data Disc { kind: Size, position: Point, radius: Radius }

// Numbers a kind by its first object in the sample. The kinds that the sample lacks share a number.
internal fn kind_number<Payload: Owned>(sample: [Object<Payload>], kind: Str) -> Size {
  claim if sample.any(object => object.kind == kind) {
    result < sample.size and sample[result].kind == kind
  } else {
    result == sample.size
  }

  sample.find_where(object => object.kind == kind) else sample.size
}

pub fn discs_of<Payload: Owned>(
  objects: [Object<Payload>],
  sample: [Object<Payload>],
) -> List<Disc> {
  objects.map(object => disc_of(object, sample))
}

pub fn disc_of<Payload: Owned>(object: Object<Payload>, sample: [Object<Payload>]) -> Disc {
  Disc { kind: kind_number(sample, object.kind), position: object.position, radius: object.radius }
}

internal spec fn Disc.overlaps(self, other: Disc) -> Bool {
  @position.squared_distance(other.position) < (@radius + other.radius) * (@radius + other.radius)
}

// The room between two discs, rounded down. It's negative if they overlap.
internal fn Disc.clearance(self, other: Disc) -> Int {
  claim (result < 0) == @overlaps(other)

  @position.squared_distance(other.position).isqrt() - @radius - other.radius
}
