# Reviews

## 2027-01-09, at f941b55

### What was tried
All of it went through `extend`, from a caller that isn't committed.
- 4,000 random calls with odd samples, regions, holes, margins, limits and `others`, at scales from 1 to a million. None panicked or hung.
- About 30,000 grids, rows and lattices of clumps with a known answer, exact and up to 2% off, in rectangles and triangles, with holes, boulders and margins. This found the three bugs below.
- Budgets against the same call with none, and a second call to fill what a budget left. Each budget gave the first objects, and in a grid or a row each held-back object had a budget gap within a step. No bug was found in the budget.
- Times, changing one argument at a time: large samples, margins and regions, a limit of 0, and 10,000 `others`.

### Bugs, worst first
The seed is 1 and the limit is the default. Each sample is listed row by row, with a clump's members in the order given.

**1. An exact lattice of clumps loses a whole row, with no gap.**
- Input: for i in 0 to 4 and k in 0 to 3, a bolt of radius 10 at (500i, 200k) and a nut of radius 5 at (500i + 30, 200k). The region is the rectangle from (-1050, -1250) to (2850, 950), with no margin or a margin of 0.
- Right answer: 136 objects, or else gaps where some are missing. The row at y = -1200 is 50 inside the edge, and nothing is in its way. Rule 5 says that no ground is skipped in silence, and README.md that an exact lattice of clumps "gets just the objects that fit".
- It gave 120 objects and no gap of any sort. All eight pairs at y = -1200, from x = -1000 to 2500, are missing. A limit of 1 gives the same, and 18 of seeds 1 to 20 go wrong.

**2. An exact lattice of clumps falls out of step, with no gap.**
- Input: for i in 0 to 4 and k in 0 to 3, a poppy of radius 20 at (300i, 300k), and daisies of radius 10 at (40, 40) and (-40, 40) from it. The region is the rectangle from (-1050, -1350) to (2250, 1950), with no margin. `others` has one boulder of radius 50 at (0, -350).
- Right answer: the lattice, without the one clump at (0, -300) that the boulder blocks, and with a gap there. That's 300 objects. A grid of single objects does so, and NOTES.md says that growth keeps in step across gaps.
- It gave 303 objects and no gap, and 89 of them are off the lattice. Poppies stand at (-820, -300), (-820, -1200) and (-520, -900), for instance, each 80 to the right of its place. With a boulder of radius 150 at (-50, -450), each of seeds 1 to 20 puts 49 to 111 objects off the lattice. With no boulder, all twenty are flawless.
- It also happens, more rarely, with nothing in the way. Take posts of radius 10 at (500i, 200k) and (500i, 200k + 40), for i and k in 0 to 3, in the rectangle from (-850, -1250) to (2350, 1450), with a margin of 0. One pair is at (1500, -1240) and (1500, -1200), where it should be at (1500, -1200) and (1500, -1160). NOTES.md says that an exact pattern keeps its places under a margin.

**3. An exact grid gets stray objects in a region's sharp corner.**
- Input: the ticket's checkerboard (five columns and four rows at (100i, 100k), radius 15, a tulip where i + k is even and a fern elsewhere), in the triangle (-2000, -100), (3600, -200), (-1650, 650), with a margin of 0. The whole sample is inside it.
- Right answer: only objects at multiples of 100, with the tip left bare, since no place there fits. NOTES.md says that with a margin a grid "keeps its places", "stops short" and "is never shifted to fit". The region is in one piece, so the tip is no distant patch.
- It gave the 175 right objects, and three more at (3160, -177), (3260, -177) and (3360, -177). Seeds 1 to 5 all give strays, and so they do with no margin. About one random triangle in 300 around this sample had some.

### For the owner to decide
These are known or look deliberate, but could hurt a user.
- **With a margin, a budget can come up short,** though the ticket says "exactly that many". It's the first question in NOTES.md. The demo's sample, in the rectangle from (0, 0) to (10000, 7000) with a margin of 20, gives no objects at all for a budget of 1, 2 or 3.
- **A small exact grid can be read as clumps, and then mostly isn't continued.** Three by three posts of radius 15 at (100i, 200k), in the rectangle from (-1050, -1050) to (1650, 1250), give 140 objects for 315 places. 28 places have neither an object nor a gap within 100. Five by four of the same posts give a whole grid.
- **A limit of 0 leaves holes in an exact grid that isn't square.** Those five by four posts give 270 of their 304 objects, and 42 `:no_match` gaps, though a flawless answer exists. A square grid is whole at 0.
- **Close objects in far rows are slow.** Two rows of 110, 10 apart and 1,000 between rows, took 71 s for 2,786 objects. README.md warns of such rates.
- **A small budget doesn't make a huge region cheap.** The checkerboard with a budget of 100, in a square 400,000 wide, returns 27 million gaps.

## 2027-01-09, at b438949

### What was tried
The code is the same as in the review above, so this one looked elsewhere. All of it went through `extend`, from a caller that isn't committed.
- 8,000 grids and rows with a known answer, exact and up to 2% off: turned, hexagonal and oblong, from round, triangular and shuffled samples, in round, L-shaped and U-shaped regions and in strips. Then grids whose last row is short.
- 7,000 grids in frames, around ponds and through narrow passages, or with `others` that are part of the pattern: a few lone objects, half a bed, a weeded bed, and what a budget gave.
- Patterns of sizes, uneven steps, zigzags, waves, honeycombs, stacked and overlapping objects, samples of two to four each way, and steps from 1 to 50 million. Only the sizes went wrong.
- 5,000 random scatters and meadows, for density, mix and bare ground. The same content twice: the sample among the `others`, and a filled bed filled again.
- Times for a row of 200 and a hand-placed grid of 900, which took 3 s and 7 s. No call panicked or hung.

### Bugs, worst first
The seed is 1, the limit is the default and there's no margin, unless they're given. Each sample is listed row by row. In bugs 1 and 2, the place in column i and row k has a tulip if i and k are both even and a fern otherwise, each of radius 15.

**1. A short last row makes a hand-placed grid shuffle its kinds, and lose objects with no gap.**
- Input: 33 objects in rows of six, so the last row has three. Object n, from 0, has i = n mod 6 and k = n div 6, and is at (100i + n mod 5 - 2, 150k + n mod 3 - 1). The region is the rectangle from (-1050, -1100) to (1650, 1700).
- Right answer: 480 objects in the sample's order of kinds, or a gap within a step of any that's lost. The grid is within 2% and shows more than two repeats, so README.md promises the order, and rule 8 the gap. The first 30 or 31 of these objects give a flawless bed for each of seeds 1 to 20.
- It gave 45 objects of the wrong kind and no gap. There's a tulip at (299, -301) and a fern at (198, -302), for instance, where the reverse belongs. 18 of seeds 1 to 20 go wrong, with up to 99 wrong kinds. Seed 9 also leaves (600, -750) and (700, -750) empty, with no gap anywhere.
- The last row is listed as a clump, as NOTES.md says it will be. But the other thirty objects are single, so this is no "grid of clumps". Samples in the shape of a triangle go wrong too, if their steps are unequal.

**2. One object among the `others`, just where the pattern would put it, throws the kinds out of order.**
- Input: five columns and five rows at (100i, 100k), in the rectangle from (-1050, -1050) to (1650, 1250). `others` has one fern at (900, 100).
- Right answer: the flawless 596 objects that the call gives with no `others`, less that fern, which is one of them. Nothing on the page disagrees with the sample, and README.md says that an exact tile of kinds carries on "without a flaw".
- It gave 595 objects and no gap, and 115 are of the wrong kind. There are tulips at (800, 100) and (1000, 100), in a row that should be all ferns, and they report an error of 0. Seeds 1 to 20 all give 115, with no margin or a margin of 0. Of the 437 places in the bed where that fern belongs, 224 spoil the order.

**3. An exact pattern of sizes is scrambled.**
- Input: nine beads of one kind at (100i, 0), of radius 30 where i is a multiple of 3 and 10 elsewhere. The region is the rectangle from (-1050, -40) to (2650, 40).
- Right answer: large, small, small all along, with the large ones at multiples of 300. SPEC.md takes sizes as part of the arrangement, and README.md says that an exact row carries on "without a flaw". It does so if the two sizes are given different kinds.
- It gave 28 beads, and 17 are the wrong size. The large ones are at x = -1000, -500, -200, 1000, 1300, 1600, 1900 and 2500, so none is in its place. Seeds 1 to 20 all go wrong, even at a limit of 0.
- Grids do it too. Take bug 2's sample and region with no `others`, and make it all one kind, with radius 30 for the tulips and 10 for the ferns. Then 157 of 596 are the wrong size, with no gap.

### For the owner to decide
These are known or look deliberate, but could hurt a user.
- **An ordinary scatter in a long, low patch can be read as two clumps, and then hardly grows.** Twenty random objects at least 50 apart, in a patch 1,000 by 200, gave under half their density in 34 of 516 samples, and under a quarter in 21. One gave 50 objects where about 900 belong, and gaps for most of the rest. In a patch 500 by 400, none of 988 fell below half. README.md warns of a sample of two clumps, but a user wouldn't see these as that.
- **A grid loses its step in a passage that runs between two of its rows.** Join the rectangles from (-1050, -1050) to (750, 1250) and from (1750, -1050) to (2750, 1250) by a passage from y = 110 to 190. The ticket's checkerboard then has 238 of its 632 objects off the grid. A thin frame can get a stray row in the same way. NOTES.md allows a new patch beyond a wide space, but this region is in one piece, as in bug 3 of the review above.
- **The sample counts twice if it's also among the `others`,** as when a caller passes the whole page. At a limit of 0.3, the ticket's checkerboard in its bed then gives 575 of its 601 objects, and 70 `:no_match` gaps. It's whole at the default limit.
