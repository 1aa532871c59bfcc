# Notes

## What must always hold
These are about a pattern as it's read. README.md lists, under "Limits", the slips that can be misread, lost or flagged in the wrong place.

1. It says that a pattern fits my stitches just when the pattern isn't flagged and every row comes out even: its edges and whole repeats use exactly what's on the needle. That's so whether or not the pattern states its multiple, and whether or not my count is a stated width.
2. A pattern that doesn't add up, can't be read or doesn't bear out its stated multiple is flagged at its first bad row, and never offered as a fit. It doesn't keep me from the other patterns.
3. The widths that I'm offered do fit, and no closer one does.
4. The list has just the patterns that match my width, the name that I typed and the techniques that I know, and has each of them once.
5. The chart shows each stitch of each row once, in the order that I work them. The squares of any one stitch are side by side, with nothing between them.
6. With borders or an adjusting row, the first row uses exactly my count, and each later row uses exactly what the one before made.
7. Between the borders, or above the adjusting row, is the pattern itself, stitch for stitch, on a width that it fits.
8. An adjusting row's plain stretches never differ by more than one stitch.
9. Neither markers among a row's stitches nor a remark after them change a pattern's widths, techniques or chart.
10. A pattern that's sound when nothing in it is taken for a remark is read that way, unless a row with a remark and no colon is indented under a note.

## Other rules
### Files
- In a pattern file, a line ends at LF, CR, CR LF or a word processor's line break.
- A pattern with no `Pattern:` line, or a blank one, is named after its file.
- Files that start with a dot or are in a subfolder aren't read. A `.txt` file that can't be read is listed as a flagged pattern, and so is a subfolder with a name such as `dir.txt`.
- A bad table stops the program, with the line's number.

### Stitches and remarks
- A row that says only `k` or `p`, apart from any markers, goes all the way across. One stitch by itself is `k1`.
- A number straight after an abbreviation, as in `k3`, is a count only if the stitch makes one and uses at most one. The longest abbreviation in the table wins, even over a bracket, as `(k1, yo, k1)` would.
- A repeat that says "to last 3 sts", "to end" or "across" has to be followed by just that many stitches, or its row is flagged. "End with" and "ending with" work like the "end" in `across, end k2`.
- A marker isn't a stitch that comes before a repeat, so `pm, kfb across` needs no brackets. Nor does an abbreviation that starts with a bracket of its own.
- A marker isn't in the list of stitches under the written rows, and any symbol that the table gives it is ignored. A row or a repeat that has only markers is flagged.
- A last bracket is a remark only where the row's stitches could end. One that's part of an abbreviation, or follows "end with", is stitches even if that leaves its row flagged.
- A last bracket that's an instruction is flagged in any of the ways that a row could word it, such as `(to the end)` or `(k2tog twice)`, even with no commas between its stitches, and after `As row 1` too. One that has only markers is a remark.
- A remark that begins with a side is flagged in any case, with a hyphen, or without the last full stop of `W.S.`. The side has to end a word, so `(right sides together)` is a remark.
- A remark may have a full stop on both sides.

### Rows and their counts
- A line that isn't understood flags its pattern, and so does a row that's missing or that two lines give.
- Row 1 is on the right side unless a row is marked otherwise, and the sides alternate.
- "Row 2 and all WS rows" covers each later row on that side that has no line of its own, up to the end of the repeat, or else to an even number of rows.
- A row has to be in step with all the rows below it together. So with no stated multiple, a repeat of 7 on one of 6 is flagged, and so is 4 on 6, unless there's a 12 below both.
- The flag for a row that doesn't bear out the stated multiple names that multiple. The stated widths have no end, so a row with no repeat never bears them out.
- A multiple of 0, one that can't be read or a second one flags the pattern at that line, unless a row has more wrong with it than being out of step.

### The list
- Any pattern can be opened for its closest widths, however far off they are.
- The columns are sized for all the patterns that are listed. "On 94" and the name get room first, and the name is cut only if those two don't fit. Techniques gives way, and then Widths. With a count, a flag that has no room under Widths is shown under "On 94".
- A pattern's widths are shown whole or not at all, in the list and on its page.
- The name search ignores the apostrophes `'` and `’`, and no others.
- The techniques that I can tick are those that some pattern needs, and an adjusting row adds none. Every one starts out ticked, and nothing is remembered between runs. `--knows` refuses a technique that no pattern needs.

### The chart
- With no count, a pattern is charted on the width that's closest to 36. With or without one, a tie between two widths goes to the smaller.
- A chart shows the fabric from the right side, with a square for each stitch that's made, and one for a stitch that makes none. An odd number of repeated rows is drawn twice, once for each side.
- A narrower row gets its "no stitch" squares in each repeat and then at the edges, and the numbers below the chart count those too. Any that would fall inside a stitch go at its nearer end, or on its right if that's a tie.
- The picked row has two lines under the chart. One that has a remark takes as many more from the chart as it needs.
- A stitch with no symbol gets the first free character of its name, with the shortest names choosing first, or else a spare letter.

### Borders and adjusting rows
- `b` and `e` are offered even if the pattern fits. When one is turned off, the pattern stays on the width that it had reached.
- If the charted width is my count, nothing is added and no stitch is needed, but the choice stays on. It stays on after a refusal too.
- If every width is over my count, borders are refused with the narrowest, and the chart stays where it was. While they're on, `+` never goes past my count.
- Every row has the borders, outside any "no stitch" squares, and they count in the ruler and in "uses" and "makes".
- An adjusting row is worked once. It's `k` with `m1` or `k2tog` on the right side, and `p` with `m1p` or `p2tog` on the wrong side. Two or more equal steps are bracketed, as in `(p22, p2tog) 2 times, p22`.
- A stitch that's needed is refused by name if the table lacks it, or gives it unusual numbers, as it does a marker. A missing `m1p` is replaced by `m1`, but one with unusual numbers isn't.
- The warning for an adjusting row names the unticked technique. Borders get no such warning.
- Row 0 gets "no stitch" squares as a plain row would, but has no say in whether a panel lines up on the right. When it comes or goes, the picked row stays picked, except that the bottom of the chart stays the bottom.
