type Small = Int where 0 <= it <= 8

fn at(x: Coordinate, y: Coordinate) -> Point { Point { x, y } }

test "the farthest points can be measured, and can't be shifted any farther" {
  low = at(-max_coordinate, -max_coordinate)
  high = at(max_coordinate, max_coordinate)
  expect low.squared_distance(high) == 8_000_000_000_000_000_000
  expect low.shifted(low.shift_to(high)) == high
  expect high.shifted(Shift { x: 0, y: 1 }) is none
}

test "a triangle has the points that are on the inner side of all its edges" (
  corners: [(Small, Small); 3],
) {
  [a, b, c] = corners.map(((x, y)) => at(x, y)) else panic("there are three")
  if turn(a, b, c) == 0 { return }
  for x in -1..=9 {
    for y in -1..=9 {
      sides = [turn(a, b, at(x, y)), turn(b, c, at(x, y)), turn(c, a, at(x, y))]
      is_inside = sides.all(side => side >= 0) or sides.all(side => side <= 0)
      expect Polygon { corners: [a, b, c] }.has(at(x, y)) == is_inside
    }
  }
}

test "touches and encloses agree with the points of the rectangle" (
  corners: List<(Small, Small)>,
  from: (Small, Small),
  to: (Small, Small),
) {
  polygon = Polygon { corners: corners.map(((x, y)) => at(x, y)) }
  area = Rectangle.spanning(at(from.0, from.1), at(to.0, to.1))
  for x in area.low.x..=area.high.x {
    for y in area.low.y..=area.high.y {
      if polygon.has(at(x, y)) {
        expect polygon.touches(area)
      } else {
        expect not polygon.encloses(area)
      }
    }
  }
}

test "a rectangle beside a slanted edge doesn't touch it" {
  triangle = Polygon { corners: [at(0, 0), at(10, 0), at(0, 10)] }
  expect not triangle.touches(Rectangle.spanning(at(6, 5), at(9, 9)))
  expect triangle.touches(Rectangle.spanning(at(5, 5), at(9, 9)))
  expect triangle.encloses(Rectangle.spanning(at(1, 1), at(4, 4)))
}
