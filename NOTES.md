# Notes

## Rules that must always hold
1. Every new object has the kind, size and payload of one object in my sample, and I'm told which.
2. Nothing that I placed is moved, changed or removed.
3. No new object is closer to another object, new or old, than those two kinds ever are in my sample, even to keep a pattern whole.
4. Nothing is placed outside my region.
5. Nothing is placed on a match that's worse than I allowed. That spot stays empty and I'm told about it, so no part of the region is skipped in silence, even in an exact lattice of clumps.
6. The result looks like my sample: it's about as dense, it has about the same mix of kinds, and what I grouped stays grouped. Density gives way to spacing.
7. The same input and the same random numbers give the same result.
8. If a grid that I placed by hand loses an object, a gap tells me where.
9. Every error that I'm shown was measured.
10. With a margin, no part of a new object is outside my region, or nearer its edge than the margin.
11. With a margin, no clump is cut: each member of a planting is new, or already stands in its place among the other objects.
12. Ground that the margin leaves bare isn't skipped in silence if something belonged there.
13. I never get more new objects than my budget.
14. Raising the budget only adds objects. Those that I had stay just as they were.
15. A grid or a row that I placed within 2% keeps the order of its kinds and of its repeating sizes.

## Other rules that a user would notice
- **Limits.** Those in README.md are accepted, and are exceptions to what's said here about keeping in step, density and gaps.
- **Spacing.** A pair of kinds that the sample never shows, such as a lone boulder and its own copy, may touch, but not overlap or share a center. Existing objects may be closer to each other than the sample's spacing, since only new ones are held to it.
- **Short rows.** No row of a grid is a clump if two of its rows are too long to be one, and nor is a short row of an exact lattice of clumps. A space between two objects of an unfinished row is within the sample's outline, so it may stay empty, with a gap.
- **Keeping in step.** A grid keeps in step across any band of its own gaps. A small distant region may lie between the places of a lattice of clumps, and then gets nothing and no gap. Such a lattice only leaves its places to carry on from `others` of its own kinds that are off them.
- **Others that agree.** Growth comes from the sample if that's near the region, and they count in no error until it reaches them. They keep a distant region in step. One that's just beside its place, or on a hand-placed grid's, keeps the order of kinds too. But any that's in sight of an object of the sample's kinds that doesn't agree is taken as part of that object's patch.
- **A cut clump.** With no margin, a later call that has part of a clump among its `others` adds the rest, if the match that it chooses there is that very clump. With a margin, all the rest has to fit too.
- **A gap's area.** It's a whole spot, about the size of the ground that one clump has in the sample. It may reach outside the region, and may hold an existing object. In a lattice it's too narrow to reach two clumps, so one lost clump may have several.
- **A spot that has a new object** is never a gap as a whole, even if it has no good match of its own or no room for more. If the margin takes another object from it, in an exact pattern that's no lattice, the part around that place is an `:edge` gap.
- **A spot that matches an empty part of the sample** stays empty, and isn't a gap, unless a clearly better match had an object with no room. That one has to be within the limit too, or perfect but for the room.
- **A spot that's over the limit** is a `:no_room` gap only if none of its matches had room, so that its reason doesn't depend on the limit. It's an `:edge` gap if each of them lacked room or didn't fit, and one didn't fit. Otherwise it's a `:no_match` gap, as most are under a boulder in a scatter. So is a place that calls for a kind in a size that the sample lacks.
- **A hand-placed grid's losses.** A row stretches if its spacing needs that, where a grid leaves an object out, with up to four gaps around its place. In either, a place that's up to an eighth of a step outside the region gets an object inside it, or a gap.
- **The margin** is kept from every side, even the part of a hole's side that's outside the outline or in another hole. Not fitting is never a mismatch, and it outranks lack of room as a gap's reason. In a meadow or a scatter, every spot that's too deep in the margin for any object is an `:edge` gap. A regular pattern keeps in step across any width of it, and a distant patch starts where something fits, if it finds such a spot.
- **The budget.** The gaps that were found before it ran out keep their reasons. All the ground that growth hadn't finished comes back as `:budget` gaps, even where it would have stayed empty or had another reason. In a spot that has a new object, those are the parts around the objects' centers. In a grid or a row of single objects, each place that loses its object has one within a step, while in a meadow a clump that's held back may have reached out of them.
