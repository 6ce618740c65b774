// Regions whose corners a test can see, with geometry that shares nothing with the package's.

import arrangement { Coordinate, Point, Region }

pub data Plot { outline: List<Point>, holes: List<List<Point>> = [] }

pub fn at(x: Coordinate, y: Coordinate) -> Point { Point { x, y } }

pub fn box(left: Coordinate, top: Coordinate, right: Coordinate, bottom: Coordinate) -> Plot {
  Plot { outline: [at(left, top), at(right, top), at(right, bottom), at(left, bottom)] }
}

pub fn square(half: Coordinate) -> Plot { box(-half, -half, half, half) }

pub fn Plot.region(self) -> Region {
  var region = Region.polygon(@outline)
  for hole in @holes { region = region.without(hole) }
  region
}

// The lowest and the highest corner of a box around it.
pub fn Plot.bounds(self) -> (Point, Point) {
  (across, down) = (@outline.map(each => each.x).sorted(), @outline.map(each => each.y).sorted())
  (at(across[0], down[0]), at(across[across.size - 1], down[down.size - 1]))
}

pub fn Plot.has(self, point: Point) -> Bool {
  is_in_polygon(point, @outline) and not @holes.any(hole => is_in_polygon(point, hole))
}

// Whether a point is in the plot, and at least this far from every side.
pub fn Plot.has_disc(self, center: Point, radius: Int) -> Bool {
  @has(center) and ([copy @outline] + @holes).all(corners => {
    List
      .filled_by(corners.size, i => i)
      .all(i => is_far(center, radius, corners[i], corners[(i + 1) % corners.size]))
  })
}

// A side is too near if an end is, or if its line is and the point is abreast of it.
fn is_far(point: Point, radius: Int, a: Point, b: Point) -> Bool {
  if min(dot(a, a, point), dot(b, b, point)) < radius * radius { return false }
  if dot(point, b, a) <= 0 or dot(point, a, b) <= 0 { return true }
  i128(cross(a, b, point)) * cross(a, b, point) >= i128(radius * radius) * dot(a, a, b)
}

fn dot(a: Point, b: Point, origin: Point) -> Int {
  (a.x - origin.x) * (b.x - origin.x) + (a.y - origin.y) * (b.y - origin.y)
}

fn cross(a: Point, b: Point, origin: Point) -> Int {
  (a.x - origin.x) * (b.y - origin.y) - (a.y - origin.y) * (b.x - origin.x)
}

fn is_between(point: Point, a: Point, b: Point) -> Bool {
  cross(a, b, point) == 0
    and (a.x - point.x) * (b.x - point.x) + (a.y - point.y) * (b.y - point.y) <= 0
}

// The package casts its ray along the x axis, so this one goes along y.
fn is_in_polygon(point: Point, corners: [Point]) -> Bool {
  var crossings = 0
  for i, a in corners {
    b = corners[(i + 1) % corners.size]
    if is_between(point, a, b) { return true }
    (left, right) = if a.x < b.x { (a, b) } else { (b, a) }
    if left.x <= point.x < right.x and cross(left, right, point) < 0 { crossings += 1 }
  }

  crossings % 2 == 1
}

// A point is within the convex outline of some corners if it's in a triangle of them, and one
// corner of that triangle can always be the first.
pub fn is_among(point: Point, corners: [Point]) -> Bool {
  corners.any(a => corners.any(b => is_in_polygon(point, [corners[0], a, b])))
}
