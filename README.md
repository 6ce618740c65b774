# arrangement
Place twenty flowers and pebbles just so, and get a whole meadow arranged the same way. You give this Stet package a small *sample* of objects and a *region* to fill. It gives you new objects that keep the sample's spacing, groupings and mix of kinds, and tells you which ground it had to leave empty. It also carries on rows and grids.

## Fill a region
In your own Stet project, add the package:

    stet add PATH/TO/THIS/FOLDER garden/arrangement

Save this as bed.stet. It grows nine plants into a flower bed.

```stet
import random
import garden/arrangement { Coordinate, Object, Point, Region }

// The payload is yours, and is copied with the object. Here it's a color.
fn plant(kind: Str, x: Coordinate, y: Coordinate, color: Str) -> Object<Text> {
  Object { kind, position: Point { x, y }, radius: 10, payload: color }
}

fn main() {
  sample = [
    plant("tulip", 0, 0, "red"), plant("fern", 100, 0, "green"), plant("tulip", 200, 0, "pink"),
    plant("fern", 0, 100, "lime"), plant("tulip", 100, 100, "gold"), plant("fern", 200, 100, "jade"),
    plant("tulip", 0, 200, "white"), plant("fern", 100, 200, "olive"), plant("tulip", 200, 200, "red"),
  ]

  bed = Region.rectangle(Point { x: -50, y: -50 }, Point { x: 450, y: 250 })
  var rng = random.new(7)
  grown = arrangement.extend(sample, bed, edit rng)

  for placement in grown.placements {
    Object { kind, position, payload, .. } = placement.object
    Console.print("{payload} {kind} at {position.x}, {position.y}, from object {placement.source}")
  }

  Console.print("{grown.gaps.size} gaps")
}
```

`stet run bed.stet` then prints:

```text
jade fern at 300, 0, from object 5
gold tulip at 300, 100, from object 4
jade fern at 300, 200, from object 5
pink tulip at 400, 0, from object 2
jade fern at 400, 100, from object 5
gold tulip at 400, 200, from object 4
0 gaps
```

To see a meadow around a pond, run this in the package's own folder, and open tmp/meadow.svg:

    stet build demo/main.stet -o tmp/demo && tmp/demo > tmp/meadow.svg

## How it works
Objects that stand close together in your sample, such as a poppy and its daisies, are a *clump*, and are copied together. A lone object is a clump of one.

The package divides the region into small squares, called *spots*, and visits them from the sample outward. At each spot it slides the sample over the objects that are already nearby. Each position that it tries is a *match*, and has an *error* from 0, where everything agrees, to 1, where nothing does. It picks one of the best matches, and copies what that has in the spot. Ground that it has to leave empty comes back to you as a *gap*.

A sample may be a *lattice*, which means that its objects or clumps stand at even steps, as in a row or a grid. The package then works out the *places* where those steps lead, and fills each with what belongs there. A sample with no such order is a *scatter*, or a *meadow* if it has clumps.

Three options control a call. `max_error` is the worst match that you'll accept, a `margin` keeps new objects away from the region's edge, and a `budget` limits their number. You can also pass the `others` that are already on your page.

## What's proved
The compiler proves these for every call that returns. It checks them with Int and Text as the payload.
- Every new object has the kind, radius and payload of the sample object that it names.
- No new object is closer to another, old or new, than those two kinds come in the sample, by centers or by edges (rounded down to a whole unit). So if nothing overlaps in the sample, no new object overlaps anything.
- Every new object's center is in the region, and outside the sample's convex outline.
- With a margin, that center is also at least the object's radius plus the margin from every side of the region and its holes.
- With a margin, none of the clumps that the result lists is cut. The rest of a new object's clump is new too or among the `others`, and stands just as in the sample.
- There are never more new objects than the budget. It only runs out by holding an object back, and nothing is added after that. With no margin, you then have exactly the budget.
- Every new object comes from a match that's within `max_error`. It reports that match's error, or none just when its spot had nothing nearby to compare.
- Every spot of the region is dealt with, apart from the sample's own ground. It has a new object, or is a gap, or had a match within `max_error` that lost nothing to the spacing or the margin. That match may have had nothing to add.
- No gap has a new object's center in it, or reports an error that's within `max_error`.
- A gap only says that nothing matched if every match that was tried there exceeds `max_error`, and it reports the lowest of their errors, if there were any. A gap only blames the margin if you gave one, or the budget if it ran out, and then it reports no error.
- The call fails just when the sample lacks two different positions, or `max_error`, the margin or the budget is out of range.

Several of these are checked on every call, so that a slip in the search would panic rather than break them. They're the spacing, the region, the margin, the sample's outline, the limit on the error, empty gaps and whole clumps. For those, the proof is that the checks mean what's said above and miss nothing.

The compiler also ensures that the call can't change your objects, and that its result depends on its arguments alone.

## What's only tested
**It isn't proved that an object is placed wherever one belongs, or that bare ground always has a gap.** The proofs take as given how large a spot is, what the sample's clumps are, which objects are nearby, which matches are tried, and each one's error and objects. So the following are only tested, within the Limits below.
- The call ends without a panic, even on odd samples and at the largest coordinates. The same seed repeats its result, and a failure names the right problem.
- The result looks like the sample. For a meadow, or a scatter of up to three kinds, the density is within 20% and each kind's share is within 7 points. That's tried on samples of about twenty objects, at the default `max_error`.
- The region gets filled. All its ground is in a gap, or within about two spots of an object. That's three beside a gap, and twice as far at the edge.
- Exact rows, grids and lattices of clumps carry on without a flaw. The grids and the lattices of clumps keep in step beyond a pond or a boulder, and a checkerboard does across a path of up to two steps. Other objects that agree with an exact grid or row leave it the same.
- A row or a grid that you placed by hand keeps its order of kinds and of repeating sizes. That's tried with any tile of up to three by three, and any run of up to six.
- A place that loses its object has a gap within the longer step, and a gap that blames the room or the margin gives the right cause.
- A margin stops an exact pattern short and does no more. It leaves a meadow fuller, and nearer the sample's mix, than deleting what doesn't fit would.
- A budget gives the first objects of the same call with none, and has a gap at or near each one that it holds back. With a margin, it leaves you less than one clump short.
- Errors are measured correctly, and clumps and their copies are listed and numbered as the next section says.

## The call
`extend(sample, region, edit rng, max_error = 0.75, others = [], margin = none, budget = none)`

| Argument | What it is |
|-|-|
| `sample` | Your objects. Each has a `kind`, a `position`, a `radius` and a `payload` of any type that can be copied. They stay where they are, inside the region or not. |
| `region` | `Region.rectangle(a, b)` or `Region.polygon(corners)`. Cut holes in it with `.without(corners)`. Its outline is part of it, and a hole's isn't. Where an outline crosses itself, the even-odd rule applies. |
| `rng` | The random numbers. |
| `max_error` | From 0 to 1. Lower is more faithful, and leaves more gaps. |
| `others` | Anything else on the page, such as a tree or an earlier result. New objects keep clear of these, and carry on from those whose kinds are in the sample. |
| `margin` | From 0 to a billion. With none, only an object's center has to be in the region, and the edge cuts through clumps. |
| `budget` | From 0 up. Your sample and the `others` don't use it up. |

Coordinates are whole numbers, so that spacing is exact. Choose a fine unit, such as a hundredth of a pixel. The call can fail with `:sample_too_small`, `:max_error_out_of_range`, `:margin_out_of_range` or `:budget_out_of_range`.

The result has three lists.
- `placements` has each new `object`, the index of its `source` in the sample, the `error` of its match and the number of its `planting`. A planting is one copy of one clump, or what was added to finish one among the `others`, so you can use it to move or delete a clump as a whole. They're numbered from 0, in the order that they were placed.
- `clumps` has your sample's clumps, each as its members' indexes in rising order, sorted by first member.
- `gaps` has each `area` that was left empty, with a `reason` and a `best_error`.

| `reason` | What happened | `best_error` |
|-|-|-|
| `:no_match` | Every match was over `max_error`. | The lowest, or none if the sample couldn't be lined up there at all. |
| `:no_room` | What belongs there would break the spacing, or be in another gap or just over the region's edge. | None if a match was good enough, and otherwise the lowest. |
| `:edge` | What belongs there doesn't fit the margin, or part of its clump doesn't. | None. |
| `:budget` | The budget ran out before this ground was planted. | None. |

## Getting good results
**Give a margin for clean edges,** even one of 0. Each new object is then wholly in the region, and a clump is placed whole or not at all. Your sample and the `others` needn't fit, and the margin doesn't apply to distances from them. In a meadow or a scatter, a clump that fits may replace one that doesn't, unless it has had more than its share. A lattice, or any pattern that repeats exactly, stops short and keeps in step across the bare ground. Only a hand-placed one is nudged to fit.

**Give a budget to limit the count.** You get the first objects of the same call with no budget, so raising it only adds more, and one that's enough changes nothing. With no margin, the last clump may be cut.

**Use few kinds,** with several objects of each, and put colors and other variations in the payload.

**Show the arrangement in both directions,** in a roughly square patch, and check `clumps` to see that it was read as you meant.

**Keep a grid or a row within 2% of a step,** across and down, and show a little more than two repeats of any pattern of kinds or sizes. A row or a column at its edge may be unfinished. Sizes have an order if the radii repeat exactly, or those of one kind do, and other radii are mixed. Each new object is as far off its place as the one that it copies, or is nudged by up to an eighth of a step to keep the spacing.

**Make a lattice of clumps exact.** Its clumps then stand only on their places, even beyond a boulder or in a distant region, and each place that loses its clump has a gap within the longer step.

**Let other objects be part of the pattern.** If they agree with an exact grid or row in place, kind and size, you get the same pattern as without them, less those objects.

## Limits
These are exceptions to what's said above about keeping in step, density and gaps. None of them breaks what's proved.

### Any sample
- Nothing is rotated or scaled, and coordinates only go up to a billion either way.
- Rare kinds keep each other far apart, since two kinds never come closer than they do in the sample. A scatter of twenty objects can fall to two thirds of its density with five kinds, and to under a half with ten, with many gaps. The kinds' shares can then be off by 10 and 20 points.
- A scatter in a long, low patch can be read as a few clumps, and hardly grow.
- A sample of just two clumps, or one that's all in a line, only grows in lines with gaps between them. Rows of single objects count as clumps unless they're longer than the distance between them.
- One far-off object makes all the rest a single clump, so pass it in `others`.
- A sample that's also among the `others` counts twice. That raises the errors beside it, and can leave gaps at a strict `max_error`.
- One of the `others` that has a kind from the sample, and doesn't agree with its pattern, starts a patch of its own, which may be out of step.
- In a distant region, or beyond a space that the sample is too small to lie across, a new patch starts at random. Only an exact lattice of clumps always keeps the sample's own places.
- Where the regions of two calls meet, about a quarter of a meadow's flowers lack part of their clump, and a margin leaves a seam. So fill a meadow in one call if you can.

### Rows, grids and lattices of clumps
- A pattern can lose its step in or beyond a tip, a passage or a frame that's too thin to hold one of its places. Objects there may be off the grid, with no gap to say so.
- Nothing is promised for a grid that's more than 2% of a step off. Up to about 4% it works as well, and at 8% about half the time.
- A sample that's over a tenth of a step off its best-fitting grid is treated as a scatter. Its kinds get shuffled, it drifts, and it can lose a tenth of its objects with few gaps to say so. The same goes for a hand-placed grid of clumps, and for a grid with an empty place that doesn't repeat and isn't in an unfinished row.
- A hand-placed grid leaves an object out if a nudge can't keep the spacing, and gives a `:no_room` gap within a step. That's rare with two or three kinds, and can be a tenth of the objects with nine.
- In a nearly exact grid, one nudge to fit a margin can spread, since the spacing leaves its neighbors no slack.
- The steps are measured from your sample, so far from it a grid can part from the one that you meant. That's by up to 2% of the distance for a sample three objects wide, 1% for five, and usually much less. Once it's over an eighth of a step, a line of places on the region's very edge may go missing with no gap. So put the edge between two lines, or show more of the grid.
- Grids are only tested with steps up to about three times as long one way as the other. A small oblong one, such as three by three with one step twice the other, can be read as clumps, and then leaves places empty with no gap near them. A larger one can have gaps at a `max_error` of 0.
- If the kinds and the sizes repeat at different lengths, show the stretch in which they both do. Otherwise there are gaps wherever they call for an object or a pair of neighbors that the sample lacks.
- A lattice of clumps needs at least three each way, or five to have no gaps at a `max_error` of 0. Its steps can be up to three times as long one way as the other. It needs more space between clumps than within them, so that those at the sample's edge are read like the rest.

### Budgets
- With a margin you may get a few less than the budget. A planting that it can't finish is held back whole, and so is everything after it.
- A call whose budget runs out draws fewer random numbers, which changes a later call that shares `rng`. So give each call its own.
- A budget saves the time of the objects that it holds back, but every spot that's left still gives a gap. So 1,000 objects in a region with room for a million take under a second, and 140 MB.

### Time and memory
- Both grow with the area of the region's outline, holes included, and nothing limits them, so check your units.
- A sample of twenty objects of three kinds gives about 20,000 objects a second on one core, and a million take a minute and 250 MB. A sample of 200 gives about 1,000 a second. bench/main.stet measures this.
- It's slower if a match has to look far. A ring of 200 objects gives about 20 a second, and a grid that repeats every six steps about 3,000.
- A region with 10,000 corners or 500 holes is ten to fifteen times slower than a plain one. A margin adds about a tenth to the time, or a quarter in a region with thousands of corners.

## Changing the package
arrangement.stet has `extend` and its claims. Read core/sorts.stet next, for the sorts of sample and how each one grows, and then core/growth.stet, whose heading leads to the rest. NOTES.md has the rules that must always hold, and the finer ones that this page leaves out. Each file in tests/ is named for the rule that it tests, and what they share is in tests/helpers/.

Check a change with `stet prove --thorough`, and then `stet test --thorough --scripts`.
