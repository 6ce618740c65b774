# Reviews

## 2027-01-09, at f941b55

### What was tried
All of it went through `extend`, from a caller that isn't committed.
- 4,000 random calls with odd samples, regions, holes, margins, limits and `others`, at scales from 1 to a million. None panicked or hung.
- About 30,000 grids, rows and lattices of clumps with a known answer, exact and up to 2% off, in rectangles and triangles, with holes, boulders and margins. This found the three bugs below.
- Budgets against the same call with none, and a second call to fill what a budget left. Each budget gave the first objects, and in a grid or a row each held-back object had a budget gap within a step. No bug was found in the budget.
- Times, changing one argument at a time: large samples, margins and regions, a limit of 0, and 10,000 `others`.

### Bugs, worst first
The seed is 1 and the limit is the default. Each sample is listed row by row, with a clump's members in the order given.

**1. An exact lattice of clumps loses a whole row, with no gap.**
- Input: for i in 0 to 4 and k in 0 to 3, a bolt of radius 10 at (500i, 200k) and a nut of radius 5 at (500i + 30, 200k). The region is the rectangle from (-1050, -1250) to (2850, 950), with no margin or a margin of 0.
- Right answer: 136 objects, or else gaps where some are missing. The row at y = -1200 is 50 inside the edge, and nothing is in its way. Rule 5 says that no ground is skipped in silence, and README.md that an exact lattice of clumps "gets just the objects that fit".
- It gave 120 objects and no gap of any sort. All eight pairs at y = -1200, from x = -1000 to 2500, are missing. A limit of 1 gives the same, and 18 of seeds 1 to 20 go wrong.

**2. An exact lattice of clumps falls out of step, with no gap.**
- Input: for i in 0 to 4 and k in 0 to 3, a poppy of radius 20 at (300i, 300k), and daisies of radius 10 at (40, 40) and (-40, 40) from it. The region is the rectangle from (-1050, -1350) to (2250, 1950), with no margin. `others` has one boulder of radius 50 at (0, -350).
- Right answer: the lattice, without the one clump at (0, -300) that the boulder blocks, and with a gap there. That's 300 objects. A grid of single objects does so, and NOTES.md says that growth keeps in step across gaps.
- It gave 303 objects and no gap, and 89 of them are off the lattice. Poppies stand at (-820, -300), (-820, -1200) and (-520, -900), for instance, each 80 to the right of its place. With a boulder of radius 150 at (-50, -450), each of seeds 1 to 20 puts 49 to 111 objects off the lattice. With no boulder, all twenty are flawless.
- It also happens, more rarely, with nothing in the way. Take posts of radius 10 at (500i, 200k) and (500i, 200k + 40), for i and k in 0 to 3, in the rectangle from (-850, -1250) to (2350, 1450), with a margin of 0. One pair is at (1500, -1240) and (1500, -1200), where it should be at (1500, -1200) and (1500, -1160). NOTES.md says that an exact pattern keeps its places under a margin.

**3. An exact grid gets stray objects in a region's sharp corner.**
- Input: the ticket's checkerboard (five columns and four rows at (100i, 100k), radius 15, a tulip where i + k is even and a fern elsewhere), in the triangle (-2000, -100), (3600, -200), (-1650, 650), with a margin of 0. The whole sample is inside it.
- Right answer: only objects at multiples of 100, with the tip left bare, since no place there fits. NOTES.md says that with a margin a grid "keeps its places", "stops short" and "is never shifted to fit". The region is in one piece, so the tip is no distant patch.
- It gave the 175 right objects, and three more at (3160, -177), (3260, -177) and (3360, -177). Seeds 1 to 5 all give strays, and so they do with no margin. About one random triangle in 300 around this sample had some.

### For the owner to decide
These are known or look deliberate, but could hurt a user.
- **With a margin, a budget can come up short,** though the ticket says "exactly that many". It's the first question in NOTES.md. The demo's sample, in the rectangle from (0, 0) to (10000, 7000) with a margin of 20, gives no objects at all for a budget of 1, 2 or 3.
- **A small exact grid can be read as clumps, and then mostly isn't continued.** Three by three posts of radius 15 at (100i, 200k), in the rectangle from (-1050, -1050) to (1650, 1250), give 140 objects for 315 places. 28 places have neither an object nor a gap within 100. Five by four of the same posts give a whole grid.
- **A limit of 0 leaves holes in an exact grid that isn't square.** Those five by four posts give 270 of their 304 objects, and 42 `:no_match` gaps, though a flawless answer exists. A square grid is whole at 0.
- **Close objects in far rows are slow.** Two rows of 110, 10 apart and 1,000 between rows, took 71 s for 2,786 objects. README.md warns of such rates.
- **A small budget doesn't make a huge region cheap.** The checkerboard with a budget of 100, in a square 400,000 wide, returns 27 million gaps.
