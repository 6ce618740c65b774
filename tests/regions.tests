// Tests which points a region has.

import ./helpers/plots { Plot, at }

type Small = Int where -6 <= it <= 6
type Corners = List<(Small, Small)>

test "a region has the points that its outline has and its holes don't" (
  outline: Corners,
  holes: [Corners; 2],
  is_huge: Bool,
) {
  scale = if is_huge { 125_000_000 } else { 1 }
  plot = Plot {
    outline: outline.map(((x, y)) => at(x * scale, y * scale)),
    holes: holes.map(hole => hole.map(((x, y)) => at(x * scale, y * scale))),
  }

  region = plot.region()
  for x in -7..=7 {
    for y in -7..=7 {
      point = at(x * scale, y * scale)
      expect region.has(point) == plot.has(point)
    }
  }
}
