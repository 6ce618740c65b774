# Notes

## Open questions about the spec
None.

## Rules that must always hold
1. Every new object has the kind, size and payload of one object in my sample, and I'm told which.
2. Nothing that I placed is moved, changed or removed.
3. No new object is closer to another object, new or old, than those two kinds ever are in my sample, even to keep a pattern whole.
4. Nothing is placed outside my region.
5. Nothing is placed on a match that's worse than I allowed. That spot stays empty and I'm told about it, so no part of the region is skipped in silence, even in an exact lattice of clumps.
6. The result looks like my sample: it's about as dense, it has about the same mix of kinds, and what I grouped stays grouped. Density gives way to spacing.
7. The same input and the same random numbers give the same result.
8. If a grid that I placed by hand loses an object, a gap tells me where.
9. Every error that I'm shown was measured.
10. With a margin, no part of a new object is outside my region, or nearer its edge than the margin.
11. With a margin, no clump is cut: each member of a planting is new, or already stands in its place among the other objects.
12. Ground that the margin leaves bare isn't skipped in silence if something belonged there.
13. I never get more new objects than my budget.
14. Raising the budget only adds objects. Those that I had stay just as they were.
15. A grid or a row that I placed within 2% keeps the order of its kinds and of its repeating sizes.

## Other rules that a user would notice
- The limits in README.md are accepted, and are exceptions to what's said here about keeping in step, density and gaps.
- Spacing holds between centers and between edges. A pair of kinds that the sample never shows, such as a lone boulder and its own copy, may touch, but not overlap or share a center.
- A row is a clump if it's no longer than its distance from the next. So rows of four, 100 apart and 300 between rows, give columns of dashes with gaps between them. But no row of a grid is a clump if two of its rows are too long to be one.
- A grid is still one with an unfinished row or column at its edge, and all that's promised of a grid holds for it. A space between two of that row's objects is within the sample's outline, so it may stay empty, with a gap.
- Clumps that repeat exactly, across and down, stand only on their places. Each place in the region that loses its clump has a gap within the longer step. That's promised for at least three clumps each way, and steps up to three times as long one way as the other. Short rows of them aren't taken as clumps themselves. It isn't promised if the clumps sprawl so that those at the sample's edge are grouped differently from the rest.
- Such a lattice keeps the sample's places even in a distant region, so a small one may get nothing. It only leaves them to carry on from `others` of its own kinds that are off those places.
- A far-off stray is part of the sample, and makes everything else one clump.
- With no margin, an object is in the region if its center is. With one, even of 0, it also has to be at least its radius plus the margin from every side of the outline and of every hole, exactly. Only new objects are held to that, and the margin doesn't apply to distances between objects.
- With a margin, a clump is placed whole or not at all, and one that's partly among the `others` is finished only if all the rest fits. Another match within the limit may put a clump that fits in its place, unless that clump is ahead of its share or the sample repeats exactly.
- A spot that stays empty because what belongs there doesn't fit, or has a clump-mate that doesn't, is an `:edge` gap, with no error. Not fitting is never a mismatch, and it outranks lack of room as a gap's reason.
- A spot that's over the limit is an `:edge` gap if each of its matches lacked room or didn't fit, and one didn't fit. In a meadow or a scatter, so is every spot that's too deep in the margin for any object.
- The margin is kept from every side, even the part of a hole's side that's outside the outline or in another hole.
- With a margin, a grid or a row keeps its places and its orders of kinds and sizes, and stops short. An exact one is never shifted to fit, and a hand-placed one may use its usual nudge. A place in the region that loses its object to the margin has an `:edge` gap within one step.
- With a margin, a regular pattern keeps in step across any width of it. A distant patch starts where something fits, if it finds such a spot.
- A planting is one copy of one clump, or what's added to finish one. Plantings are numbered from 0, in the order of their first placements.
- Nothing is added within the sample's convex outline, since the empty ground there is taken as meant.
- With no margin, the region's edge cuts through a clump, so a daisy at the edge may lack its poppy. A later call that has it among its `others` adds the rest, if the match that it chooses there is that very clump.
- A gap is a whole square spot, about the size of the ground that one group has in the sample. In a lattice it's too narrow to reach two clumps, so one lost clump may have several. At the region's edge it may reach outside, and it may hold an existing object. But if the margin takes an object of an exact pattern that's no lattice from a spot that has another, the `:edge` gap is just the part around that place.
- A spot that a clump has already reached into is otherwise never a gap, even if it has no good match of its own or no room for more, unless the budget ran out before its turn.
- Growth keeps in step across a path or a band of gaps, if the sample is wide enough to lie over both sides. A grid does so across any band of its own gaps. Beyond that, as in a distant region, a new patch starts at random, unless it's an exact lattice of clumps.
- Other objects that agree with an exact grid or row, in place, kind and size, don't disturb it. I get the same pattern as without them, less those objects. Growth comes from the sample if that's near the region, and they count in no error until it reaches them. They also keep a distant region in step.
- One that's just beside its place, or on a hand-placed grid's, keeps the order of kinds too. But any that's in sight of an object of the sample's kinds that doesn't agree is taken as part of that object's patch.
- Existing objects may be closer to each other than the sample's spacing. Only new ones are held to it.
- In a grid or a row, radii that repeat exactly keep their order as kinds do, and needn't repeat as often as the kinds. So do the radii of just one kind, if the kinds have an order. Any other radii are mixed. Spacing still goes by kind.
- If the two orders call for a kind in a size that the sample lacks, that place is a `:no_match` gap.
- A hand-placed grid's places are on the lattice that best fits the sample. So a narrow sample can part from the grid that was meant, and a line of places on the region's very edge can then go missing with no gap.
- Rule 8 is promised for a grid within 2% of a step. A sample that's over a tenth off, or is made of clumps that don't repeat exactly, is taken as a scatter or a meadow, and may lose objects with no gap.
- A spot that's over the limit is a `:no_room` gap only if none of its matches had room, so that its reason doesn't depend on the limit. Under a boulder in a scatter, most gaps are `:no_match`.
- A hand-placed row stretches if its spacing needs that, and a grid leaves an object out instead. One lost object may have up to four gaps around its place.
- In a hand-placed grid or row, a place that's up to an eighth of a step outside the region gets an object inside it, or a gap.
- A spot whose match is an empty part of the sample stays empty, and isn't a gap, unless a clearly better match had an object with no room. That one has to be within the limit too, or perfect but for the room.
- A sample that's all in a line only says how to carry on along that line, and the spots beside it are gaps.
- A budget is a whole number from 0 up, and counts new objects only. If the same call with no budget gives no more than that, the result is just the same, gaps included.
- Otherwise I get that call's first objects, with the same sources, errors and plantings. With no margin that's exactly the budget, and the last clump may be cut. With a margin, a budget that ends inside a planting holds all of it back, and no smaller one takes its place.
- The budget runs out at the first object that it holds back. The gaps found until then keep their sorts. All the ground that growth hadn't finished comes back as `:budget` gaps, with no error, even where it would have stayed empty or been a gap of another sort. So a place there that doesn't fit the margin has a `:budget` gap, and not an `:edge` gap.
- A `:budget` gap is a whole spot, unless a new object is in that spot. Then the ground around the objects' centers comes back as several smaller gaps.
- In a grid or a row of single objects, each place that loses its object to the budget has a `:budget` gap within one step. In a meadow, a clump that's held back may have reached out of those gaps.
- A call whose budget runs out draws fewer random numbers, so a later call that shares them depends on that budget.
