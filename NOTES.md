# Notes

## Open questions about the spec
- **Which gives way when the sample's spacing leaves no room for its density?** The density does, so rule 6 falls short for a sample with many rare kinds, and along the seams of a grid placed by eye. README.md says how far.
- **Is a spot a gap if its best match is within the allowed error, but that match's objects have no room?** No, since the spec ties gaps to the error. Having no room raises the error, but seldom past the default limit, so such a spot can stay empty and unreported. In a grid placed by eye, a limit of 0.3 reports it, but that also leaves many gaps in an irregular sample.
- **Should a spot with nothing nearby be filled, when there's no match to measure?** It is, with an error of 0, so even a limit of 0 leaves islands of objects among the gaps. Otherwise a distant region would get nothing. The alternative is to start no patch beyond a band of gaps.
- **Is a short row a clump, or part of a longer row?** A clump, if it's no longer than its distance from the next. So rows of four, 100 apart and 300 between rows, give columns of dashes with gaps between them. Read the other way, a line of upright pairs would grow into stripes.
- **Is a far-off stray part of the arrangement?** Yes, so everything else becomes one clump. One stray about two widths from a scatter cuts 1,290 new objects to about 50. The alternative is to treat it as one of the `others`.
- **Should a clump on the region's edge be cut, or left out?** It's cut, and a later region only finishes some. Along the border of two meadows, a quarter of the flowers lack part of their clump, with no gap to say so. Leaving them out would leave a bare strip.
- **Is spacing measured between centers or between edges?** Both are kept, so either reading holds.
- **What is the spacing of a pair of kinds that the sample never shows,** such as a lone boulder and its own copy, or an existing object of a kind that isn't in the sample? They may touch, but not overlap or share a center.
- **Is an object in the region if only its center is?** Yes, so that two regions that share a border leave no bare strip between them.

## Rules that must always hold
1. Every new object has the kind, size and payload of one object in my sample, and I'm told which.
2. Nothing that I placed is moved, changed or removed.
3. No new object is closer to another object, new or old, than those two kinds ever are in my sample.
4. Nothing is placed outside my region.
5. Nothing is placed on a match that's worse than I allowed. That spot stays empty and I'm told about it, so no part of the region is skipped in silence.
6. The result looks like my sample: it's about as dense, it has about the same mix of kinds, and what I grouped stays grouped.
7. The same input and the same random numbers give the same result.

## Other rules that a user would notice
- Nothing is added within the sample's convex outline, since the empty ground there is taken as meant.
- The region's edge cuts through a clump, so a daisy at the edge may lack its poppy. A later call that has it among its `others` adds the rest, if the match that it chooses there is that very clump.
- A gap is a whole square spot, about the size of the ground that one group has in the sample. At the region's edge it may reach outside, and it may hold an existing object.
- A spot that a clump has already reached into isn't a gap, even if it has no good match of its own.
- Growth keeps in step across a path or a band of gaps, if the sample is wide enough to lie over both sides. Beyond that, as in a distant region, a new patch starts at random. Neither has anything nearby to be compared with, so both have no error.
- Existing objects may be closer to each other than the sample's spacing. Only new ones are held to it.
- A nearly regular sample, such as a grid placed by eye, drifts as it grows. Where that would break the spacing, an object is left out, or a whole run of them.
- A pattern of kinds such as tulip, tulip, fern only keeps its order if the positions repeat exactly. Placed by eye, it's matched by the nearest objects alone, and gets shuffled.
- A spot whose match is an empty part of the sample stays empty, and isn't a gap.
- A sample that's all in a line only says how to carry on along that line, and the spots beside it are gaps.
