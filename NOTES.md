# Notes

## Open questions
- **Should a last bracket that gives both stitches and how far be flagged?** A remark is flagged if it's just one of the three kinds of instruction, and other wording is still a remark. So `k2 (purl to end)` uses 2 stitches.
- **Should a label accept `W.S.` and `R.S.`?** They count as sides in a remark. `Row 1 (W.S.):` is still flagged, with a message that asks for "RS" or "WS", since a pattern that isn't flagged had to keep the widths that it had before.

## What must always hold
1. If it says that a pattern fits my stitches, every row comes out even: its edges and whole repeats use exactly what's on the needle.
2. If a pattern that isn't flagged comes out even on my stitches, it says so, whether or not it states its multiple, and whether or not my count is a stated width.
3. A pattern that doesn't add up, or can't be read, is flagged at its first bad row and never offered as a fit. It doesn't keep me from the other patterns.
4. The widths that I'm offered do fit, and no closer one does.
5. The list has just the patterns that match my width, the name that I typed and the techniques that I know, and has each of them once.
6. The chart shows each stitch of each row once, in the order that I work them. The squares of any one stitch are side by side, with nothing between them.
7. A pattern whose rows don't bear out its stated multiple is flagged at its first bad row.
8. Markers among a row's stitches change neither its pattern's widths nor its chart.
9. With borders or an adjusting row, the first row uses exactly my count, and each later row uses exactly what the one before made.
10. Between the borders, or above the adjusting row, is the pattern itself, stitch for stitch, on a width that it fits.
11. An adjusting row's plain stretches never differ by more than one stitch.
12. A remark changes neither its pattern's widths, nor its techniques, nor its chart.
13. A pattern that's sound when nothing in it is taken for a remark is read that way, unless a row with a remark and no colon is indented under a note.

## Other rules
- A row with a repeat works it at least once, so edges alone are never a fit.
- No written number or stitch count can be more than 9,999, nor any row on a pattern's narrowest width, so that the arithmetic can't overflow. On a wider one, increases may take a row past that. Brackets go up to 31 deep. A pattern that's over either limit is flagged.
- A row with no repeat makes the pattern a panel, which fits exactly one width.
- A repeat that says "to last 3 sts", "to end" or "across" has to be followed by just that many stitches, or its row is flagged. But after any repeat, starred or not, "across" is ignored if "end", "end with" or "ending with" comes before the next stitch.
- A marker isn't a stitch that comes before a repeat, so `pm, kfb across` needs no brackets. Nor does an abbreviation that starts with a bracket of its own.
- The first repeated row follows on from the last row. Rows that can start over at just one of their widths are flagged.
- Unless the pattern states its multiple, a row's repeat has to divide the repeat that the rows below it leave, or be a multiple of it. So 7 on 6 is flagged, and so is 4 on 6, unless there's a 12 below both.
- If it states its multiple, the first row that doesn't come out even on all of the stated widths is flagged instead, and the message names that multiple. Widths that are only too narrow for the edges and one repeat don't count. The stated widths have no end, so a row with no repeat never bears them out. A multiple of 0, one that can't be read or a second one flags the pattern at that line, unless a row has more wrong with it than being out of step.
- An abbreviation that uses and makes nothing is a marker. It shows in the written rows, but not in the chart, the key or the list of stitches under the written rows, and any technique or symbol that the table gives it is ignored. A row or a repeat that has only markers is flagged.
- A row's last bracket is a remark only where its stitches could end. So it isn't one if it's part of an abbreviation in the table, or follows "end with", even if that leaves the row flagged. An empty bracket isn't one either. A remark may have a full stop on both sides.
- A last bracket that's an instruction is flagged in any of the ways that a row could word it, such as `(to the end)` or `(k2tog twice)`, even with no commas between its stitches, and after `As row 1` too. One that has only markers is a remark.
- A remark that begins with a side is flagged in any case, with a hyphen, or without the last full stop of `W.S.`. The side has to end a word, so `(right sides together)` is a remark.
- A line that isn't understood, or a row that's missing or given twice, flags its pattern. A `.txt` file that can't be read is listed as a flagged pattern. A bad table stops the program, with the line's number.
- A label with a slip is flagged at that row, even if it's indented under a note or a row, or another line gives that row too. So is a row that lacks only its colon, with or without a remark.
- The slip in `Row` may be any character, as in `R0w 2:`, and may make another word, so `Now 2:` is row 2. But `Now 2 things matter:` isn't a label, and nor is `now 9:` or `RS 2:` where a remark wraps.
- A line ends at LF, CR, CR LF or a word processor's line break.
- A pattern with no `Pattern:` line is named after its file. Subfolders and files that start with a dot aren't read.
- A row that says only `k` or `p`, apart from any markers, goes all the way across. One stitch by itself is `k1`.
- A number straight after an abbreviation, as in `k3`, is a count only if the stitch makes one and uses at most one. The longest abbreviation in the table wins, even over a bracket, as `(k1, yo, k1)` would.
- Row 1 is on the right side unless a row is marked otherwise, and the sides alternate. Knitting in the round isn't covered.
- "Row 2 and all WS rows" covers each later row on that side that has no line of its own, up to the end of the repeat, or else to an even number of rows.
- A near miss is within 4 stitches. Any pattern can be opened for its closest widths, however far off they are.
- The list has the fits first and then the nearest misses, with ties by name. The name search ignores case, accents and apostrophes.
- The list's columns are sized for all the patterns that are listed. "On 94" and the name get room first, and the name is cut only if those two don't fit. Techniques gives way, and then Widths. A pattern's widths are shown whole or not at all, there and on its page. With a count, a flag that has no room under Widths is shown under "On 94".
- A pattern that doesn't fit is charted on its closest width, or the smaller of two that tie. With no count, it's charted on the width that's closest to 36.
- A chart shows the fabric from the right side, with a square for each stitch that's made, and one for a stitch that makes none. Rows that are narrower than the widest get "no stitch" squares, in each repeat and then at the edges as README.md says, and the numbers below count those too. An odd number of repeated rows is drawn twice, once for each side.
- "No stitch" squares that would fall inside a stitch go at its nearer end, or on its right if that's a tie.
- The picked row has two lines under the chart. One that has a remark takes as many more from the chart as it needs.
- A stitch with no symbol gets the first free character of its name, with the shortest names choosing first, or else a spare letter. After some 400 stitches those run out, and the rest share `?`.
- `b` and `e` are offered when I've given a count and the pattern isn't flagged, even if it fits. Turning one on turns the other off, and `u` or leaving the pattern turns both off. The pattern stays on the width that it had reached.
- If the charted width is my count, nothing is added and no stitch is needed, but the choice stays on. It stays on after a refusal too, when the page says why and charts the pattern alone.
- Borders take the pattern down to the widest width that isn't over my count, if it was over. If there's none, they're refused with its narrowest width, and the chart stays where it was. While they're on, `+` never goes past my count.
- The spare stitches are split between the borders, with an odd one on the chart's right. Garter is `k` on every row, and stockinette is `k` on the right side and `p` on the wrong side. Every row has them, outside any "no stitch" squares, and they count in the ruler and in "uses" and "makes".
- An adjusting row is row 0, worked once and on the other side from row 1. It's `k` with `m1` or `k2tog` on the right side, and `p` with `m1p` or `p2tog` on the wrong side. A table with no `m1p` gets `m1`.
- It has only increases or only decreases, with plain stretches between them and at both ends, the longer ones first. It's refused if a stretch would be empty. Two or more equal steps are bracketed, as in `(p22, p2tog) 2 times, p22`.
- An adjusting row that needs an unticked technique is shown with a warning that names it. Borders get no such warning.
- A stitch that borders or an adjusting row need is refused by name if the table lacks it, or gives it unusual numbers, as it does a marker. An `m1p` with unusual numbers is refused, and isn't replaced by `m1`.
- Row 0 gets "no stitch" squares as a plain row would, but has no say in whether a panel lines up on the right. When it comes or goes, the picked row stays picked, except that the bottom of the chart stays the bottom.
- The techniques that I can tick are those that some pattern needs, and an adjusting row adds none. Every one starts out ticked, and nothing is remembered between runs. `--knows` refuses a technique that no pattern needs.
