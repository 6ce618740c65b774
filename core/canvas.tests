type Kind = Int where 0 <= it <= 2
type Radii = Int where 0 <= it <= 40
type Side = Int where 4 <= it <= 100
type Row = (Kind, i8, i8, Radii)

fn discs(rows: [Row]) -> List<Disc> {
  rows.map(((kind, x, y, radius)) => Disc { kind, position: Point { x, y }, radius })
}

test "a disc is placed exactly when a search of every disc finds room" (
  sample: [Row; 4],
  existing: List<Row>,
  offers: List<Row>,
  side: Side,
) {
  spacing = Spacing.of(discs(sample))
  var canvas = Canvas(spacing, discs(existing), side), model = discs(existing)
  for disc in discs(offers) {
    has_room = model.all(other => spacing.allows(disc, other))
    expect canvas.place(disc) == has_room
    if has_room { model.push(disc) }
  }

  expect canvas.discs == model
}

test "around finds what a search of every disc finds" (rows: List<Row>, side: Side, reach: u8) {
  center = Point { x: -3, y: 7 }
  found = Canvas(Spacing.of([]), discs(rows), side).around(center, reach)
  near = discs(rows).filter(disc => disc.position.squared_distance(center) < Int(reach) * reach)
  expect found.size == near.size and near.all(disc => found.has(disc))
}

test "a huge disc keeps others off, far from its center" {
  pond = Disc { kind: 1, position: Point { x: 0, y: 0 }, radius: 1_000_000 }
  canvas = Canvas(Spacing.of([]), [pond], 10)
  expect not canvas.has_room(Disc { kind: 0, position: Point { x: 1_000_004, y: 0 }, radius: 5 })
  expect canvas.has_room(Disc { kind: 0, position: Point { x: 1_000_005, y: 0 }, radius: 5 })
}

type Small = Int where -4 <= it <= 4

test "a rectangle that's split around the centers has each of its other points once" (
  centers: List<(Small, Small)>,
  corners: [(Small, Small); 2],
  side: Side,
) {
  dots = centers.map(((x, y)) => Disc { kind: 0, position: Point { x, y }, radius: 1 })
  [from, to] = corners.map(((x, y)) => Point { x, y }) else panic("there are two")
  area = Rectangle.spanning(from, to)
  parts = Canvas(Spacing.of([]), dots, side).split_around_centers(area)
  expect parts.all(part => part.has(part.center()))
  for x in -5..=5 {
    for y in -5..=5 {
      is_clear = area.has(Point { x, y }) and not centers.has((x, y))
      expect parts.count(part => part.has(Point { x, y })) == if is_clear { 1 } else { 0 }
    }
  }
}
