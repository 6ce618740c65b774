# arrangement
Place twenty flowers and pebbles just so, and get a whole meadow arranged the same way. This Stet package extends a small hand-placed sample across a larger region, keeping its spacing, its groupings and its mix of kinds.

Add it to your project with `stet add PATH/TO/THIS/FOLDER garden/arrangement`, and then:

```stet
import random
import garden/arrangement { Coordinate, Object, Point, Region }

fn plant(kind: Str, x: Coordinate, y: Coordinate, color: Str) -> Object<Text> {
  Object { kind, position: Point { x, y }, radius: 10, payload: color }
}

fn main() {
  sample = [
    plant("tulip", 0, 0, "red"), plant("fern", 100, 5, "green"), plant("tulip", 205, 0, "pink"),
    plant("fern", 5, 100, "lime"), plant("tulip", 100, 105, "gold"), plant("fern", 200, 100, "green"),
    plant("tulip", 0, 205, "white"), plant("fern", 105, 200, "olive"), plant("tulip", 200, 205, "red"),
  ]

  bed = Region.rectangle(Point { x: 0, y: 0 }, Point { x: 1050, y: 650 })
  var rng = random.new(7)
  grown = arrangement.extend(sample, bed, edit rng, margin: 5)

  for placement in grown.placements {
    Object { kind, position, payload, .. } = placement.object
    Console.print("{payload} {kind} at {position.x}, {position.y}, from object {placement.source}")
  }

  for gap in grown.gaps {
    match gap.reason {
      :no_match => Console.print("nothing matched near {gap.area.center()}")
      :no_room => Console.print("there was no room near {gap.area.center()}")
      :edge => {}  // What belongs here would have been too near the edge.
      :budget => {}  // This only comes with a budget.
    }
  }
}
```

demo/main.stet draws a meadow around a pond:

    stet build demo/main.stet -o tmp/demo && tmp/demo > tmp/meadow.svg

## The call
`extend(sample, region, edit rng, max_error = 0.75, others = [], margin = none, budget = none)`

| Argument | What it is |
|-|-|
| `sample` | Your objects. Each has a `kind`, a `position`, a `radius` and a `payload` of any type that can be copied. They stay where they are, inside the region or not. |
| `region` | `Region.rectangle(a, b)` or `Region.polygon(corners)`. Cut holes in it with `.without(corners)`. |
| `rng` | The random numbers. The same seed gives the same result. |
| `max_error` | The worst match to accept, from 0 (only perfect ones) to 1 (any). Lower is more faithful, and leaves more gaps. |
| `others` | Anything else on the page, such as a tree or an earlier result. New objects keep clear of these, and carry on from those whose kinds are in the sample. Leave the sample itself out. |
| `margin` | Optional, from 0 to a billion. With one, even 0, objects and clumps are whole, and stay this far from the edge. With none, only an object's center has to be in the region, and the edge cuts through clumps. |
| `budget` | Optional, from 0 up. The most new objects to add. Your sample and the `others` don't use it up. |

It returns `placements`, each with the new `object`, the index of its `source` in the sample and the `error` of its match. That's none if there was nothing nearby to compare, as where a new patch starts or a spot is lined up from afar.

Each placement also has the number of its `planting`, so that you can move or delete a clump as a whole. A planting is one copy of one clump, or what was added to finish one among the `others`, and they're numbered from 0 in the order of their first placements. `clumps` lists your sample's clumps, each as its members' indexes in rising order, sorted by first member. A lone object is a clump of one.

It also returns `gaps`, each with the `area` that was left empty, a `reason` and a `best_error`.

| `reason` | What happened | `best_error` |
|-|-|-|
| `:no_match` | Every match was over `max_error`. | The lowest, or none if the sample couldn't be lined up there at all. |
| `:no_room` | What belongs there would break the spacing, or be in another gap or just over the region's edge. | None if a match was good enough. If they were all over the limit, and none had room, it's the lowest. |
| `:edge` | What belongs there doesn't fit the margin, or has a clump-mate that doesn't. | None. |
| `:budget` | The budget ran out before this ground was planted. | None. |

It fails with `:sample_too_small` unless the sample has two different positions, and with `:max_error_out_of_range`, `:margin_out_of_range` or `:budget_out_of_range`.

Coordinates are whole numbers, up to a billion either way, so that spacing is exact. Choose a fine unit, such as a hundredth of a pixel.

**Give a margin for clean edges.** A new object then has to fit: its center is in the region, and at least its radius plus the margin from every side of the outline and of every hole. Exactly that far is allowed. Your sample and the `others` needn't fit, and the margin doesn't apply to distances from them. A clump is placed whole or not at all, and one that's partly among the `others` is finished only if all the rest of it fits.

In a meadow or a scatter, a clump that fits may take the place of one that doesn't, unless it has already had more than its share. A grid, a row or any pattern that repeats exactly just stops short, and keeps in step across the bare ground, unless the region itself gets too thin for it (see Limits). Only a hand-placed one is nudged to fit. The margin applies to every side, so it leaves a seam where two regions meet.

**Give a budget to limit the count.** You get the first objects of the same call with no budget, so raising it only adds more. If that call gives no more than the budget, the result is just the same, gaps included. Otherwise you get exactly the budget, and the last clump may be cut. **With a margin you may get a few less,** since no clump is cut then: a planting that the budget can't finish is held back whole, and so is everything after it.

The search stops at the first object that it holds back. The gaps that it had found keep their sorts, and all the ground that it hadn't finished comes back as `:budget` gaps, even where it would have stayed empty or been a gap of another sort. Each is a spot, or a part of one beside a new object. In a grid or a row of single objects, each place that loses its object has one within a step. A later call that shares `rng` gets other numbers if the budget ran out, so give each call its own.

**Use few kinds,** with several objects of each, and put colors and other variations in the payload. Two kinds never come closer than they do in the sample, so rare kinds keep each other far apart. A scatter of twenty objects keeps about its density with up to three kinds, if its patch is roughly square. With five it can fall to two thirds, and with ten to under a half, with many gaps.

**Keep a grid or a row within 2% of a step,** across and down, and show a little more than two repeats of any pattern of kinds or sizes in it. It then keeps those orders as an exact one does, even if a row or a column at its edge is unfinished. Each new object is as far off its place as the one that it copies, or is nudged by up to an eighth of a step to keep the spacing. If that's not enough it's left out, with a `:no_room` gap within a step. That's rare with two or three kinds, and can be a tenth of the objects with nine.

Sizes have an order if the radii repeat exactly, or those of one kind do. Other radii are mixed, and leave the kinds in order. Spacing still goes by kind. If the kinds and the sizes repeat at different lengths, show the stretch in which they both do, or there'll be gaps wherever they call for an object or a pair of neighbors that the sample lacks.

Beyond 2% nothing is promised. Up to about 4% it works as well, and at 8% about half the time. A sample that's more than a tenth of a step off its best-fitting grid is treated as a scatter: its kinds get shuffled, it drifts, and it can lose a tenth of its objects with few gaps to say so. So is a hand-placed grid of clumps, or one with an empty place that doesn't repeat, unless that's in an unfinished row.

The steps are measured from your sample, so far from it, the grid can part from the one that you had in mind: by up to 2% of the distance for a sample three objects wide, 1% for five, and usually much less. Once that's over an eighth of a step, a line of places on the region's very edge may count as outside it, with no gap. So put the edge between two lines, or show more of the grid.

**Make a lattice of clumps exact,** with at least three each way, steps up to three times as long one way as the other, and more space between clumps than within them, so that `clumps` lists them as you meant. They then stand only on their places, even beyond a boulder or in a distant region. Each place in the region that loses its clump has a gap within the longer step.

**Other objects can be part of the pattern.** Those that agree with an exact grid or row, in place, kind and size, don't disturb it: you get the same pattern as without them, less those objects. One of the sample's kinds that doesn't agree starts a patch of its own, which may be out of step.

**Show the arrangement in both directions.** A sample of just two clumps, or of clumps in a line, only grows in lines with gaps between them. Rows of single objects count as clumps unless they're longer than the distance between them. One far-off object makes all the rest a single clump, so pass it in `others`.

**Fill a meadow in one call if you can.** Where two regions meet, about a quarter of the flowers in an irregular sample lack part of their clump.

## Limits
These are exceptions to what's said elsewhere on this page about keeping in step, density and gaps. None of them breaks what's proved.
- A pattern can lose its step in or beyond a tip, a passage or a frame that's too thin to hold one of its places. Objects there may be off the grid, with no gap to say so.
- A scatter in a long, low patch can be read as a few clumps, and hardly grow. Check `clumps`, or make the patch squarer.
- A small oblong grid, such as three by three with one step twice the other, can be read as clumps, and then leaves places empty with no gap near them. A larger one can have gaps at a `max_error` of 0.
- A sample that's also among the `others` counts twice. That raises the errors beside it, and so can leave gaps at a strict limit.
- In a nearly exact grid, one nudge to fit a margin can spread, since the spacing leaves its neighbors no slack.

## How it works
The region is divided into square spots, which are visited from the sample outward. One with nothing near it waits until growth arrives, and failing that is lined up with something farther off, or starts a new patch. At each spot, the sample is slid over the page so that one of its objects lies on a nearby object of the same kind, and the objects around the spot are paired with the sample's. The error is a mean over those objects, in which nearer ones count more: 0 for an exact partner, more for one that's displaced or a different size, 1 for no partner or no room, and a half for one beyond the sample's edge. One of the best matches is chosen, favoring the objects that have been copied least, and what it has in the spot that the page lacks is copied. Clumps are copied whole. Nothing is rotated or scaled.

A grid or a row is first fitted with an exact lattice of places. Each spot then takes its place from the objects beside it, and only tries the sample objects that belong there in the orders of kinds and sizes. Errors are still measured on the objects as they lie. Clumps that repeat exactly across and down get places too, and spots that are too narrow to reach two of them. Other objects that agree with the places count in no error until growth from the sample reaches them.

With a margin, a match leaves out each clump that doesn't fit, at no cost to its error. A regular pattern remembers those, and lines the sample up with them to stay in step, but no error is measured against them.

A sample of twenty objects of three kinds gives about 20,000 objects a second on one core, and a million take a minute and 220 MB. Time and memory grow with the region's outline, holes included, and nothing limits them, so check your units. Larger samples are slower: 200 objects give about 1,000 a second. bench/main.stet measures this. A margin adds about a tenth to the time, or a quarter in a region with thousands of corners. It's slower still if a match has to look far, so a ring of 200 gives about 20 a second, and a grid that repeats every six steps about 3,000. A region with 10,000 corners or 500 holes is ten to fifteen times slower than a plain one. A budget saves the time of the objects that it holds back, though every spot that's left still gives a gap: 1,000 objects in a region with room for a million take under a second and 140 MB.

## What's proved
These hold for whatever `extend` returns. The proofs are checked with Int and Text as the payload.
- Every new object has the kind, radius and payload of the sample object that it names.
- No new object is closer to another, old or new, than those two kinds come in the sample, by centers or by edges (rounded down to a whole unit). So if nothing overlaps in the sample, no new object overlaps anything.
- Every new object's center is in the region: in its outline or on it, and not in a hole or on one, by the even-odd rule. It's also outside the sample's convex outline.
- With a margin, every new object's center is also at least its radius plus the margin from every point of every side of the outline and the holes, with nothing rounded.
- With a margin, no clump in `clumps` is cut. Each of a new object's clump-mates is in the same planting or among the `others`, and is placed beside it just as in the sample.
- There are never more new objects than the budget. The budget only runs out by holding an object back, and nothing is added after that. With no margin, you then have exactly the budget. That a margin leaves you less than one clump short is only tested.
- Every spot of the region is dealt with, apart from the sample's own ground. It has a new object, or is a gap, or had a match within `max_error` that lost nothing to the spacing or the margin. That match may have had nothing to add.
- A spot is only a `:no_match` gap if every match that was tried there exceeds `max_error`. It reports the lowest of their errors, or none if there were none to try.
- No gap of any sort has a new object's center in it, or reports an error that's within `max_error`. An `:edge` gap reports none, and only comes with a margin. A `:budget` gap reports none, and only comes once a budget has run out.
- Every new object comes from a match that's within `max_error`. It reports that match's error, or none just when its spot had no objects nearby to compare.
- It fails for just the four reasons above.

**It isn't proved that an object is placed wherever one belongs and fits, or that bare ground always has a gap.** The proofs stop short of the matching. They take as given how large a spot is, which objects are near it, what the sample's clumps are, which matches are tried, and each one's error and objects. So it's only tested that a pattern stays in step, that a lost object has a gap, and that a `:no_room` or an `:edge` gap gives the right cause. The proofs also don't say that the call ends, or that it doesn't panic.

Some of these rules are checked on every call, so that a slip in the search would panic rather than break them. They're the spacing, the region, the margin, the sample's outline, the limit on the error, empty gaps and whole clumps. For those, the proof is that the checks mean what's said above and miss nothing.

The compiler sees to two more rules. Your objects can't be moved or changed, since the call only reads them. And it uses no clock, file or random numbers but `rng`, so the result depends on its arguments alone.

## What's only tested
- That the call ends without a panic, on generated samples and regions and at the largest coordinates.
- That the region gets filled. With three samples, two shapes and four limits, all the ground is in a gap or within about two spots of an object. That's three beside a gap, and twice as far at the region's edge.
- How a match's error is measured, that an error of 0 has an exact partner behind it, and that the same seed repeats its result.
- That the result looks like the sample. That's tried on these samples of about twenty objects, at the default `max_error`, and others may do worse.
  - A meadow of clumps, and scatters of up to three kinds: the density is within 20%, and each kind's share within 7 points. Each daisy keeps its poppy.
  - Scatters of five and of ten equally common kinds: at least 70% and 40% of the density, and shares within 10 and 20 points.
  - Exact rows, and lattices whose steps are up to about three times as long one way as the other, carry on without a flaw, unless their rows are short enough to be clumps. So do their kinds, in any tile of up to three by three or run of up to six. An exact checkerboard also does so around a pond, across a space of up to two steps, and from `others`.
  - An exact lattice of clumps is the same in two calls as in one, wherever the border cuts it.
  - In a distant region, a checkerboard starts anywhere but is whole, and so is a row along a thin strip.
  - A checkerboard that's up to 4% off keeps all its objects, and an exact one with every other column a little off stays exact.
- That a grid or a row within 2% of a step keeps its order of kinds and of repeating sizes, in any tile of up to three by three or run of up to six. That a grid keeps its kinds and reports its losses with any unfinished row or column, and steps up to three times as long one way as the other. That an exact one does so beyond a boulder that blocks the whole region.
- That an exact lattice of clumps gets just the clumps that fit a rectangle, and that with boulders, a pond or a stricter limit each place has its clump or a gap within the longer step. That's tried with three to five clumps each way, of two or three objects.
- That other objects which agree with an exact grid or row leave the pattern the same, at five limits, with a margin or none.
- That each place of a square grid within 2% gets its object or has a gap within one step. That's tried at five limits, with boulders in the way and the region's edge up to three steps from the sample, and on a few samples in a bed of 621 places.
- That `clumps` has each object once and in order, that plantings are numbered in order, and that a planting has no member twice and nothing from another clump.
- That a margin stops a pattern short and does no more. An exact grid, row or lattice of clumps gets just the objects that fit, and each one in the region that it loses has an `:edge` gap within a step. A grid within 2% keeps its order and reports its losses. The margin makes no gap of another sort in an exact grid or lattice of clumps, which for a square one is tried at a limit of 0 too. A lattice of clumps needs three each way for that, and five at a limit of 0, since a smaller sample can have such gaps with no margin.
- That a budget gives the first objects of the same call with none, with their sources, errors and plantings, and so that raising it only adds objects. That one that's enough changes nothing, and that the gaps found before it ran out keep their sorts. The objects are compared on generated samples, regions and budgets.
- That each object that a budget holds back has a `:budget` gap within a step in a grid or a row within 2%, is in one in a scatter or an exact lattice of clumps, and is within a clump's width of one in a meadow.
- That a meadow with a margin is fuller than one that's weeded, and nearer the sample's mix. That's tried on the demo's sample in three shapes, over twenty seeds.
