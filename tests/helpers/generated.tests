// Types whose values the tests have generated for them, and what's made from those.

import ./grids { Grid }
import ./samples { Thing, things }

pub type Kind = tulip | fern | pebble

// A limit on the error, in quarters.
pub type Quarters = Int where 0 <= it <= 4

pub type Length = Int where 1 <= it <= 3

// A tile of up to three kinds by three.
pub data AnyTile { kinds: [[Kind; 3]; 3], width: Length, height: Length }

// Its sample has two whole repeats each way, and the start of a third.
pub fn AnyTile.grid(self) -> Grid {
  tile = @kinds[..@height].map(row => names_of(row[..@width]))
  Grid { tile, columns: 2 * @width + 1, rows: 2 * @height + 1 }
}

pub fn names_of(kinds: [Kind]) -> List<Text> { kinds.map(kind => "{kind.name}") }

pub type Tens = Int where -10 <= it <= 10
pub type SmallRadius = u8 where it <= 30

// An object with its position in tens, so that some overlap or share a center.
pub type AnyThing = (Kind, Tens, Tens, SmallRadius)

pub fn things_from(rows: [AnyThing]) -> List<Thing> {
  things(rows.map(((kind, x, y, radius)) => (kind.name, x * 10, y * 10, u16(radius))))
}
