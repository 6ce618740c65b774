import ./pattern { Pattern }

type Small = Int where -4 <= it <= 4

test "a point clears the outline exactly when it's outside it" (
  points: List<(Small, Small)>,
  is_huge: Bool,
) {
  scale = if is_huge { 200_000_000 } else { 1 }
  sample = points.map(((x, y)) => Disc {
    kind: 0,
    position: Point { x: x * scale, y: y * scale },
    radius: 0,
  })

  outline = (Pattern.of(sample) else return).outline
  for x in -5..=5 {
    for y in -5..=5 {
      point = Point { x: x * scale, y: y * scale }
      expect clears_outline(point, sample, outline) == not outline.has(point)
    }
  }
}
