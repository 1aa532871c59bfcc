# Notes

## Open questions
- **Does row 1 have to follow on from the last row?** The spec only speaks of "the previous row". A dictionary's rows are worked over and over, and a slip in the last row would go unseen otherwise, so they do. A pattern can say `Repeat rows 3-10` or `Do not repeat` instead.
- **Is a row bad if it only comes out even by luck?** A repeat of 7 on top of a repeat of 6 meets it every 42 stitches, but is almost surely a slip, so it's flagged. A row's repeat has to divide the repeat below it, or be a multiple of it.
- **How near is a near miss?** Within 4 stitches. Any pattern can be opened for its closest widths, however far off they are.
- **What do the community's files look like?** None were given, so README.md defines a format that's close to how patterns are printed.

## What must always hold
1. If it says that a pattern fits my stitches, every row comes out even: its edges and whole repeats use exactly what's on the needle.
2. If a pattern comes out even on my stitches, it says so.
3. A pattern that doesn't add up, or can't be read, is flagged at its first bad row and never offered as a fit. It doesn't keep me from the other patterns.
4. The widths that I'm offered do fit, and no closer one does.
5. The list has just the patterns that match my width, the name that I typed and the techniques that I know.
6. The chart shows each stitch of each row once, in the order that I work them.

## Other rules
- A row with a repeat works it at least once, so edges alone are never a fit.
