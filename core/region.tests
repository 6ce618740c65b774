import ./geometry { Coordinate, max_coordinate }

fn at(x: Coordinate, y: Coordinate) -> Point { Point { x, y } }

test "a rectangle includes its edges, whichever corners are given" {
  region = Region.rectangle(at(10, 0), at(0, 5))
  expect region.has(at(0, 0)) and region.has(at(10, 5)) and region.has(at(4, 3))
  expect not region.has(at(11, 5)) and not region.has(at(4, -1))
}

test "holes may overlap each other and cross the outline" {
  region = Region.rectangle(at(0, 0), at(10, 10))
    .without([at(2, 2), at(6, 2), at(6, 6), at(2, 6)])
    .without([at(4, 4), at(20, 4), at(20, 8), at(4, 8)])

  expect region.has(at(1, 1)) and region.has(at(7, 3))
  expect [at(2, 2), at(3, 3), at(5, 5), at(15, 5)].all(point => not region.has(point))
}

test "a random point is found on a line, and not where a hole leaves only an edge" (seed: u8) {
  var rng = random.new(seed)
  area = Rectangle.spanning(at(-max_coordinate, 0), at(max_coordinate, max_coordinate))
  line = Region.rectangle(at(7, -50), at(7, 90))
  expect line.random_point(area, edit rng) is some(point) and point.x == 7 and 0 <= point.y <= 90
  expect line.without(line.outline.corners).random_point(area, edit rng) is none
}

expect not Region.polygon([]).has(at(0, 0))
