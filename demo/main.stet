// Grows twenty flowers and pebbles into a meadow around a pond, and prints it as an SVG picture.
// The sample is ringed in white, and any gaps but those at the edge are shaded. An argument sets
// the seed.

import arrangement { Coordinate, Gap, Object, Point, Radius, Region }
import markup
import random

// The units are tenths of a pixel, and the payload is a color.
const sample: List<Object<Text>> = [
  thing("poppy", 4100, 2900, 115, "#e2412f"),
  thing("daisy", 4330, 2830, 75, "#fffdf2"),
  thing("daisy", 4260, 3090, 70, "#fff3c4"),
  thing("daisy", 3890, 3010, 65, "#fffdf2"),
  thing("poppy", 5250, 2750, 105, "#ef6a33"),
  thing("daisy", 5060, 2620, 70, "#fffdf2"),
  thing("daisy", 5400, 2930, 75, "#f6e3ff"),
  thing("poppy", 4750, 3750, 120, "#d8323c"),
  thing("daisy", 4530, 3860, 70, "#fffdf2"),
  thing("daisy", 4960, 3870, 65, "#fff3c4"),
  thing("daisy", 4790, 3510, 70, "#fffdf2"),
  thing("poppy", 5850, 3700, 110, "#e2412f"),
  thing("daisy", 5740, 3910, 70, "#f6e3ff"),
  thing("daisy", 6060, 3620, 70, "#fffdf2"),
  thing("pebble", 4700, 3050, 60, "#9a9a92"),
  thing("pebble", 4800, 2960, 40, "#b8b2a4"),
  thing("pebble", 5330, 3440, 65, "#8a8d8c"),
  thing("pebble", 3950, 3650, 55, "#a9a397"),
  thing("pebble", 4050, 3740, 40, "#8a8d8c"),
  thing("pebble", 5900, 3000, 50, "#b8b2a4"),
]

const pond: List<Point> = [
  at(7300, 4500),
  at(8100, 4100),
  at(9000, 4400),
  at(9300, 5200),
  at(8600, 5900),
  at(7500, 5700),
]

fn at(x: Coordinate, y: Coordinate) -> Point { Point { x, y } }

fn thing(kind: Str, x: Coordinate, y: Coordinate, radius: Radius, color: Str) -> Object<Text> {
  Object { kind, position: at(x, y), radius, payload: color }
}

fn main() -> u8 {
  seed = match Env.args() {
    [] => some(1)
    [word] => word.to_int()
    else => none
  }

  var rng = random.new(seed else {
    Log.line("usage: demo [SEED] > meadow.svg")
    return 2
  })

  field = Region.rectangle(at(0, 0), at(10000, 6600)).without(pond)
  meadow = arrangement.extend(sample, field, edit rng, margin: 20)

  gaps = meadow.gaps.filter(gap => gap.reason is not :edge)
  var shapes = gaps.map(gap => draw_gap(gap))
  for object in sample { shapes.push(draw_ring(object)) }
  for object in sample { shapes.push(draw(object)) }
  for placement in meadow.placements { shapes.push(draw(placement.object)) }

  shore = pond.map(corner => "{corner.x},{corner.y}").join(" ")
  picture: Html = """
    <svg xmlns="http://www.w3.org/2000/svg" width="1000" height="660" viewBox="0 0 10000 6600">
    <rect width="10000" height="6600" fill="#5f8f4e"/>
    <polygon points="{shore}" fill="#78b4d0"/>
    {shapes}
    </svg>
    """

  Console.print(picture.text())
  Log.line(
    "{meadow.placements.size} objects placed, {gaps.size} gaps, {meadow.gaps.size - gaps.size} more at the edge"
  )
  0
}

fn draw(object: Object<Text>) -> Html {
  Point { x, y } = object.position
  if object.kind == "pebble" { return circle(x, y, object.radius, object.payload) }
  half = object.radius / 2
  petals = [(half, 0), (0, half), (-half, 0), (0, -half)].map(
    ((across, down)) => circle(x + across, y + down, half, object.payload)
  )

  heart =
    circle(x, y, object.radius / 3, if object.kind == "poppy" { "#2b2023" } else { "#f2b705" })
  "{petals}{heart}"
}

fn draw_ring(object: Object<Text>) -> Html {
  Point { x, y } = object.position
  "<circle cx='{x}' cy='{y}' r='{object.radius + 25}' fill='none' stroke='#ffffff' stroke-width='12'/>"
}

fn draw_gap(gap: Gap) -> Html {
  Point { x, y } = gap.area.low
  width = gap.area.high.x - x + 1
  height = gap.area.high.y - y + 1
  "<rect x='{x}' y='{y}' width='{width}' height='{height}' fill='#4c733e'/>"
}

fn circle(x: Int, y: Int, radius: Int, color: Str) -> Html {
  "<circle cx='{x}' cy='{y}' r='{radius}' fill='{color}'/>"
}
