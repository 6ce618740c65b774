# Notes

## Rules that must always hold
1. Every new object has the kind, size and payload of one object in my sample, and I'm told which.
2. Nothing that I placed is moved, changed or removed.
3. No new object is closer to another object, new or old, than those two kinds ever are in my sample, even to keep a pattern whole.
4. Nothing is placed outside my region.
5. Nothing is placed on a match that's worse than I allowed. That spot stays empty and I'm told about it, so no part of the region is skipped in silence.
6. The result looks like my sample: it's about as dense, it has about the same mix of kinds, and what I grouped stays grouped. Density gives way to spacing.
7. The same input and the same random numbers give the same result.
8. If a grid that I placed by hand loses an object, a gap tells me where.
9. Every error that I'm shown was measured.

## Other rules that a user would notice
- Spacing holds between centers and between edges. A pair of kinds that the sample never shows, such as a lone boulder and its own copy, may touch, but not overlap or share a center.
- A row is a clump if it's no longer than its distance from the next. So rows of four, 100 apart and 300 between rows, give columns of dashes with gaps between them.
- A far-off stray is part of the sample, and makes everything else one clump.
- An object is in the region if its center is.
- Nothing is added within the sample's convex outline, since the empty ground there is taken as meant.
- The region's edge cuts through a clump, so a daisy at the edge may lack its poppy. A later call that has it among its `others` adds the rest, if the match that it chooses there is that very clump.
- A gap is a whole square spot, about the size of the ground that one group has in the sample. At the region's edge it may reach outside, and it may hold an existing object.
- A spot that a clump has already reached into isn't a gap, even if it has no good match of its own.
- Growth keeps in step across a path or a band of gaps, if the sample is wide enough to lie over both sides. Beyond that, as in a distant region, a new patch starts at random. Neither has anything nearby to be compared with, so both have no error.
- Existing objects may be closer to each other than the sample's spacing. Only new ones are held to it.
- A nearly regular sample, such as a grid placed by eye, drifts as it grows. Where that would break the spacing, an object is left out, or a whole run of them.
- A pattern of kinds such as tulip, tulip, fern only keeps its order if the positions repeat exactly. Placed by eye, it's matched by the nearest objects alone, and gets shuffled.
- A spot whose match is an empty part of the sample stays empty, and isn't a gap.
- A sample that's all in a line only says how to carry on along that line, and the spots beside it are gaps.
