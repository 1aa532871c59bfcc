# Notes

## Open questions
- **Does row 1 have to follow on from the last row?** The spec only speaks of "the previous row". A dictionary's rows are worked over and over, and a slip in the last row would go unseen otherwise, so they do. A pattern can say `Repeat rows 3-10` or `Do not repeat` instead.
- **Is a row bad if it only comes out even by luck?** A repeat of 7 on top of a repeat of 6 meets it every 42 stitches, but is almost surely a slip, so it's flagged. A row's repeat has to divide the repeat that the rows below it leave, or be a multiple of it. So a deliberate 4 on 6 is flagged, even with a plain row between them, unless there's a 12 below both. So is a rib of 2 under a lace of 9, which can be knitted on 94. Rows that can start over at just one of their widths are flagged too. The alternative is to list these at the widths where they meet, and let the slips through, or to have a pattern say that it's meant.
- **Does "rep from * across, end k2" work two more stitches?** It might only describe how the last repeat ends, so it's flagged. Without "across", it's read as two more.
- **Can the table have a marker, such as `pm`, that uses and makes nothing?** It would have no square on the chart, so the table is refused. The alternative is to skip it in rows.
- **How near is a near miss?** Within 4 stitches. Any pattern can be opened for its closest widths, however far off they are.
- **What do the community's files look like?** None were given, so README.md defines a format that's close to how patterns are printed.

## What must always hold
1. If it says that a pattern fits my stitches, every row comes out even: its edges and whole repeats use exactly what's on the needle.
2. If a pattern that isn't flagged comes out even on my stitches, it says so.
3. A pattern that doesn't add up, or can't be read, is flagged at its first bad row and never offered as a fit. It doesn't keep me from the other patterns.
4. The widths that I'm offered do fit, and no closer one does.
5. The list has just the patterns that match my width, the name that I typed and the techniques that I know, and has each of them once.
6. The chart shows each stitch of each row once, in the order that I work them.

## Other rules
- A row with a repeat works it at least once, so edges alone are never a fit.
- No written number or stitch count can be more than 9,999, nor any row on a pattern's narrowest width, so that the arithmetic can't overflow. On a wider one, increases may take a row past that. Brackets go up to 31 deep. A pattern that's over either limit is flagged.
- A row with no repeat makes the pattern a panel, which fits exactly one width.
- A repeat that says "to last 3 sts", "to end" or "across" has to be followed by just that many stitches, or its row is flagged.
- A line that isn't understood, or a row that's missing or given twice, flags its pattern. A `.txt` file that can't be read is listed as a flagged pattern. A bad table stops the program, with the line's number.
- A label with a slip, such as `Rwo 4:` or `Row 4 (dec):`, is flagged at that row, even if it's indented under a note. There, a row with no number or no colon on its first line can't be told from the note, and is read as more of it.
- A line ends at LF, CR, CR LF or a word processor's line break.
- A pattern with no `Pattern:` line is named after its file. Subfolders and files that start with a dot aren't read.
- A row that says only `k` or `p` goes all the way across. One stitch by itself is `k1`.
- A number straight after an abbreviation, as in `k3`, is a count only if the stitch makes one and uses at most one. The longest abbreviation in the table wins, even over a bracket, as `(k1, yo, k1)` would.
- Row 1 is on the right side unless a row is marked otherwise, and the sides alternate. Knitting in the round isn't covered.
- "Row 2 and all WS rows" covers each later row on that side that has no line of its own, up to the end of the repeat, or else to an even number of rows.
- The list has the fits first and then the nearest misses, with ties by name. The name search ignores case, accents and apostrophes.
- A pattern that doesn't fit is charted on its closest width, or the smaller of two that tie. With no count, it's charted on the width that's closest to 36.
- A chart shows the fabric from the right side, with a square for each stitch that's made, and one for a stitch that makes none. Rows that are narrower than the widest get "no stitch" squares, in each repeat and then evenly at both edges, and the numbers below count those too. An odd number of repeated rows is drawn twice, once for each side.
- A stitch with no symbol gets the first free character of its name, with the shortest names choosing first, or else a spare letter. After some 400 stitches those run out, and the rest share `?`.
- Every technique starts out ticked, and nothing is remembered between runs. `--knows` refuses a technique that no pattern needs.
