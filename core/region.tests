import ./geometry { Coordinate, max_coordinate }

fn at(x: Coordinate, y: Coordinate) -> Point { Point { x, y } }

test "a rectangle includes its edges, whichever corners are given" {
  region = Region.rectangle(at(10, 0), at(0, 5))
  expect region.has(at(0, 0)) and region.has(at(10, 5)) and region.has(at(4, 3))
  expect not region.has(at(11, 5)) and not region.has(at(4, -1))
}

test "holes may overlap each other and cross the outline" {
  region = Region.rectangle(at(0, 0), at(10, 10))
    .without([at(2, 2), at(6, 2), at(6, 6), at(2, 6)])
    .without([at(4, 4), at(20, 4), at(20, 8), at(4, 8)])

  expect region.has(at(1, 1)) and region.has(at(7, 3))
  expect [at(2, 2), at(3, 3), at(5, 5), at(15, 5)].all(point => not region.has(point))
}

test "a random point is found on a line, and not where a hole leaves only an edge" (seed: u8) {
  var rng = random.new(seed)
  area = Rectangle.spanning(at(-max_coordinate, 0), at(max_coordinate, max_coordinate))
  line = Region.rectangle(at(7, -50), at(7, 90))
  expect line.random_point(area, edit rng) is some(point) and point.x == 7 and 0 <= point.y <= 90
  expect line.without(line.outline.corners).random_point(area, edit rng) is none
}

test "a disc may touch a side or a corner, but not cross it by any amount" {
  scale = each(1, 500_000)
  bed = Region.rectangle(at(0, 0), at(2000 * scale, 2000 * scale))
  hole = [(993, 524), (1025, 500), (1040, 540)].map(((x, y)) => at(x * scale, y * scale))
  (x, y, distance) = each((1000, 500, 15), (1043, 544, 5), (30, 900, 30))
  center = at(x * scale, y * scale)
  expect bed.without(hole).has_disc(center, distance * scale)
  expect not bed.without(hole).has_disc(center, distance * scale + 1)
}

test "a disc isn't in the region if it covers a hole, or is in one" {
  region = Region.rectangle(at(0, 0), at(100, 100)).without([at(40, 40), at(50, 40), at(40, 50)])
  expect not region.has_disc(at(38, 38), 20) and not region.has_disc(at(42, 42), 1)
}

test "the largest discs and sides don't overflow" {
  far: Coordinate = max_coordinate
  region = Region.polygon([at(-far, -far), at(far, far), at(-far, far)])
  expect not region.has_disc(at(each(-far, 0, far), each(-far, far)), 2 * far)
  expect region.has_disc(at(-414_213_562, 414_213_562), 585_786_437)
  expect not region.has_disc(at(-414_213_562, 414_213_562), 585_786_438)
}

expect not Region.polygon([]).has(at(0, 0))
