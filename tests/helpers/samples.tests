// Samples like those that people make, each about 2,000 wide and centered near (0, 0).

import arrangement { Coordinate, Object, Point }
import random
import ./grids { Grid, small_checkerboard }
import ./plots { at }

pub type Thing = Object<Int>

// Each row has a kind, a position and a radius. The payload is the row's index.
pub fn things(rows: [(Str, Coordinate, Coordinate, u16)]) -> List<Thing> {
  var objects = List<Thing>()
  for payload, (kind, x, y, radius) in rows {
    objects.push(Object { kind, position: Point { x, y }, radius, payload })
  }

  objects
}

// Makes each object's payload its index.
pub fn numbered(objects: [Thing]) -> List<Thing> {
  List.filled_by(objects.size, i => Thing { ..objects[i], payload: i })
}

// Objects that are alike then compare as equal, whichever of them was copied.
pub fn without_payloads(objects: [Thing]) -> List<Thing> {
  objects.map(object => Thing { ..object, payload: 0 })
}

pub fn moved_by(objects: [Thing], across: Int, down: Int) -> List<Thing> {
  objects.map(object => Thing {
    ..object,
    position: at(object.position.x + across, object.position.y + down),
  })
}

// The order that a sample is listed in, which changes the order of growth.
pub type Listing = by_columns | by_rows

// Returns each column and row of a sample.
pub fn cells(columns: Size, rows: Size, listing: Listing) -> List<(Int, Int)> {
  List.filled_by(columns * rows, n => match listing {
    :by_columns => (n / rows, n % rows)
    :by_rows => (n % columns, n / columns)
  })
}

pub fn distance(a: Thing, b: Thing) -> F64 {
  F64(a.position.x - b.position.x).hypot(F64(a.position.y - b.position.y))
}

// Four poppies with two or three daisies each, among pebbles.
pub fn meadow() -> List<Thing> {
  things([
    ("poppy", -800, -400, 115),
    ("daisy", -570, -470, 75),
    ("daisy", -640, -210, 70),
    ("daisy", -1010, -290, 65),
    ("poppy", 350, -550, 105),
    ("daisy", 160, -680, 70),
    ("daisy", 500, -370, 75),
    ("poppy", -150, 450, 120),
    ("daisy", -370, 560, 70),
    ("daisy", 60, 570, 65),
    ("daisy", -110, 210, 70),
    ("poppy", 950, 400, 110),
    ("daisy", 840, 610, 70),
    ("daisy", 1160, 320, 70),
    ("pebble", -200, -250, 60),
    ("pebble", -100, -340, 40),
    ("pebble", 430, 140, 65),
    ("pebble", -950, 350, 55),
    ("pebble", -850, 440, 40),
    ("pebble", 1000, -300, 50),
  ])
}

// An even scatter of two kinds, with no order to it.
pub fn scatter() -> List<Thing> {
  things([
    ("tuft", -513, 213, 80),
    ("tuft", 114, -733, 80),
    ("tuft", -243, 875, 80),
    ("tuft", 236, -30, 80),
    ("tuft", -974, 861, 80),
    ("tuft", 715, -40, 80),
    ("tuft", -521, -608, 80),
    ("tuft", 107, 713, 80),
    ("stone", 763, -692, 80),
    ("stone", -969, 375, 80),
    ("stone", -913, -384, 80),
    ("tuft", 686, 772, 80),
    ("tuft", -207, 462, 80),
    ("tuft", -126, -192, 80),
    ("stone", 374, 424, 80),
    ("tuft", -692, -959, 80),
    ("tuft", 955, 384, 80),
    ("tuft", 439, -355, 80),
    ("tuft", -634, 678, 80),
    ("stone", -311, -986, 80),
  ])
}

// Twenty objects at least 350 apart in a square 2,000 wide, with the kinds dealt out evenly.
pub fn random_scatter(kinds: Int, seed: Int) -> List<Thing> {
  var rng = random.new(seed), objects = List<Thing>()
  while objects.size < 20 {
    object = Thing {
      kind: "kind {objects.size % kinds}",
      position: Point { x: rng.between(-1000, 1000), y: rng.between(-1000, 1000) },
      radius: 60,
      payload: objects.size,
    }

    if objects.all(other => distance(object, other) >= 350.0) { objects.push(object) }
  }

  objects
}

// A checkerboard 400 apart, with each object up to 15 off.
pub fn checkerboard_by_eye(seed: Int) -> List<Thing> {
  var rng = random.new(seed)
  Grid { ..small_checkerboard, origin: at(-800, -600), across: 400, down: 400 }.sample()
    .map(object => Thing {
      ..object,
      position: Point {
        x: object.position.x + rng.between(-15, 15),
        y: object.position.y + rng.between(-15, 15),
      },
    })
}
