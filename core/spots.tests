import ./geometry { Coordinate, max_coordinate }

type Small = Int where -12 <= it <= 12
type Side = Int where 1 <= it <= 7

fn at(x: Coordinate, y: Coordinate) -> Point { Point { x, y } }

fn points(pairs: [(Small, Small)]) -> List<Point> { pairs.map(((x, y)) => at(x, y)) }

test "every point of a region is in one of its spots" (
  corners: List<(Small, Small)>,
  hole: [(Small, Small); 3],
  starts: List<(Small, Small)>,
  side: Side,
) {
  region = Region.polygon(points(corners)).without(points(hole))
  spots = Set.of(growth_order(region, side, points(starts)))
  for x in -12..=12 {
    for y in -12..=12 {
      spot = Spot.at(at(x, y), side)
      expect spot.area(side) is some(area) and area.has(at(x, y))
      expect spots.has(spot) or not region.has(at(x, y))
    }
  }
}

test "spots spread outward from the start" {
  order = growth_order(Region.rectangle(at(0, 0), at(49, 9)), 10, [at(25, 5)])
  expect order.map(spot => spot.column) == [2, 3, 1, 4, 0]
}

test "spots are found on both sides of a river, and not in it" {
  river = [at(15, -5), at(45, -5), at(45, 15), at(15, 15)]
  order = growth_order(Region.rectangle(at(0, 0), at(59, 9)).without(river), 10, [])
  expect order.map(spot => spot.column) == [0, 1, 4, 5]
}

test "spots stop at the end of the coordinates" {
  corner = at(max_coordinate, max_coordinate)
  expect growth_order(Region.rectangle(at(999_999_990, 999_999_990), corner), 7, []).size == 4
}
