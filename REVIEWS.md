# Reviews

## 2027-01-08, of d63f509
I ran the built program on a terminal, with the ticket's six cases and some 80 other patterns: odd remarks, wrapped lines, slips in labels, stated multiples, and charts whose count changes. I tried odd tables, links, a pipe, and files that were doubled, joined or cut short. 12,000 random keys on screens from 1×1 up gave no panic, and 9,999 rows of 9,999 stitches load in 3 seconds. I found no bug in remarks, the arithmetic, borders or adjusting rows.

The cases below use the sample's table. A slash separates lines.

### Bugs, worst first
1. **A rib with no brackets is misread, and said to fit.** `Row 1: K2, p2 across.` / `Row 2: As row 1.` on 94.
   - Right: to a knitter this is `(k2, p2) across`, a multiple of 4, which doesn't fit 94. README.md doesn't give this form, so a flag at row 1 would do too. Nobody writes `p2` to mean "purl the rest".
   - Seen: "multiple of 2 + 2" and "Fits your 94 stitches", charted as 2 knits and 92 purls, with no warning. `K1, p1 to end` is likewise "2 or more", and is one knit and then all purls.
2. **A label with a wrong letter isn't flagged at its row.** NOTES.md says that a label with a slip is, even if it's indented under a note. `Rwo` is, but `Roe` isn't.
   - `Row 1: Knit.` / `Note: Keep it loose.` / and, indented, `Roe 2: *k2, p2; rep from * to end.` Right: flagged at row 2. Seen: the row is lost in the note, and it's "any number" and "Fits your 94 stitches". `Rpw 2:`, `ow 2:`, `Row. 2:` and `Row #2:` are lost too.
   - `Row 1: k4.` / `Row 2 and all WS rows: Purl.` / `Row 3: k2, yo, k2.` / `Roe 4: p2tog, p3.` / `Row 5: k4.` Right: flagged at row 4. Seen: "Flagged at row 5 (line 5): it uses exactly 4, but row 4 makes exactly 5". Row 5 is good, and line 4's slip isn't mentioned.
3. **An invisible character before `Pattern:` costs two good patterns.** `Pattern: A` / `Row 1: Knit.` / `Pattern: B` / `Row 1: Purl.`, with a byte-order mark before each `Pattern:`, as when two files that have one are joined by `cat`.
   - Right: both are listed as "any number", since neither has a bad row.
   - Seen: A is "Flagged at row 1 (line 4): it's given twice", and B isn't listed. The page shows nothing odd about line 3.
   - A page break (U+000C, as in text from a PDF) does the same if it starts B's heading and A ends with a note. One that starts `Repeat rows 1-2.` flags the good row above it. None of those lines is indented.
4. **"No stitch" squares can cut a cable in two.** `Row 1: k1, *yo, k4, yo, p2*, k1` / `Row 3: k1, *ssk, k2, k2tog, p2*, k1` / `Row 5: *c4f, p2*, k2`, with `p` for rows 2, 4 and 6, on 20.
   - Right: each `c4f` is `<<<<`, as in the key. It's one stitch, and rule 6 of NOTES.md shows each once.
   - Seen: each is `< < < ░ ░ <`, and neither piece is in the key.
5. **A row that's given twice in one label isn't flagged.** `Rows 1, 3 and 3: Knit.` / `Row 2 and all WS rows: Purl.`, a slip for "3 and 5". Right, by NOTES.md: flagged at row 3. Seen: a sound pattern of four rows.
6. **A subfolder named `dir.txt` is listed as a flagged pattern.** Right, by NOTES.md: subfolders aren't read.

### For the owner to decide
README.md or NOTES.md allows each of these, but they could hurt a knitter.
- **A remark can swallow instructions.** `k2, (yo, k2tog) (3 times)` fits exactly 4, not 8. `*k1, p1; rep from * (end k1)` is a "multiple of 2", so it's offered on just the counts that it doesn't fit. `k4, c4f (c4b)` loses a cable. None is flagged.
- **A side that says a little more is ignored.** `Row 1: Purl (WS row).` is headed "Row 1 (RS)", and the whole chart is drawn from the wrong face. `(W.S.)` isn't flagged either.
- **A note can swallow a last row.** After `Row 1: k` and a note, an indented `Row 2 *k2, p2* (rib)`, `Row 2; *k2, p2*` or `Next row: *k2, p2*` leaves a pattern that fits "any number".
- **A remark can lose a line.** `(change to` / `#7 needles and` / `work loosely)` is shown as "(change to work loosely)".
- **Straight columns can be charted crooked.** In `Row 1: p2, yo, k1, yo, *p2, yo, k1, yo; rep from * to last 2 sts, p2` / `Row 2: k2, *p3, k2*` / `Row 3: p2, *s2kp, p2*` / `Row 4: k2, *p1, k2*`, rows 3 and 4 are centered, so every purl rib steps sideways. An edging that's straight on the left is drawn straight on the right.
- **Borders don't warn of an unticked technique.** If the table gives `p` a technique and it's unticked, stockinette borders use it without a word.

## 2027-01-08, a second review, of b635ed2
The code is the same, so the findings above still stand. I ran the built program on a terminal, and looked elsewhere: the techniques box, the search, scrolling, resizing, signals, tables as spreadsheets save them, file names that aren't UTF-8, escape codes in patterns, dropped and bound-off stitches, and where a flag lands when two rules meet. For 50 random patterns, after 700 scrolls, resizes and changes of width or borders, every square on the screen and its ruler matched a separate model. 24,000 patterns load in under a second. I saw no panic, and no new case of a pattern wrongly said to fit.

The cases below use the sample's table. A slash separates lines.

### Bugs, worst first
1. **A row that lacks its colon gets the good row above it flagged, if it's indented.** `Row 1: Knit.` / and, indented, `Row 2 Purl.`
   - Right: flagged at row 2. NOTES.md says that such a row "is flagged at that row wherever it stands". README.md's rule for indented lines disagrees, so one of them has to change.
   - Seen: `Flagged at row 1 (line 1): expected a comma before ". row 2 purl"`.
2. **A label with a slip isn't flagged at its row, if another line names that row too.** `Row 1: k4.` / `Rows 2 and 4: Purl.` / `Row 3: k2, yo, k2.` / `Row 4 (dec): p2tog, p3.` / `Row 5: k4.`
   - Right: flagged at row 4. `Row 4 (dec):` is NOTES.md's own example.
   - Seen: "Flagged at row 5 (line 5): it uses exactly 4, but row 4 makes exactly 5". Row 5 is good, and line 4 isn't mentioned. `Rows 1-4: Knit.` / `Rwo 4: Purl.` is flagged with no row at all.
3. **A table whose lines end in CR stops the program.** `abbreviation,uses,makes` / `k,1,1` / `p,1,1`, each ended by CR alone, as on an old Mac.
   - Right: it's read. NOTES.md says that a line ends at CR, and a pattern file that's saved that way is read.
   - Seen: "abbreviations.csv, line 1: a CR isn't followed by an LF", and exit code 1.
4. **On a short screen, Space unticks a technique that's out of sight.** With the sample on 80×9, press `t`, ↓ seven times and Space. With 20 techniques it happens on 80×12.
   - Right: the box scrolls to "yarn overs", so that she can see what she's ticking.
   - Seen: it ends at "twisted stitches", and all that it shows stay ticked, but the list drops from 23 patterns to 11.
5. **The search doesn't ignore every apostrophe.** With patterns named `Cat’s`, `Catʼs` (U+02BC) and `Cat‘s` (U+2018), search for `cats`. Right, by NOTES.md: all three. Seen: only the first. Nor does `fano` find `Fanø`, if that's to count as an accent.

### For the owner to decide
README.md or NOTES.md allows each of these, but they could hurt a knitter.
- **A column headed `techniques` turns that filter off, with no warning.** That's how the list heads it, but the table needs `technique`. With the plural, `Row 1: *c4f*` is listed even under `--knows ""`, and `t` says "These patterns need no special techniques."
- **A lost yarn over can be flagged at a plain row 1.** `Row 1: Knit.` / `Row 2: Purl.` / `Row 3: k1, *yo, k2, sk2p, k3*` / `Row 4: Purl.` is flagged at row 1, with `Knit` marked as bad. Only the message's last sentence points to row 3.
- **A note can swallow a `Repeat rows` line that says a little more.** `Row 1: *k2, p2*` / `Row 2: Purl.` / `Row 3: Knit.` / a note / and, indented, `Repeat rows 2-3 to length.` isn't flagged. The chart repeats all three rows, on the other face the second time.
- **A slip in a heading costs two patterns.** `Pattern: A` / `Row 1: Knit.` / `Pattern B` / `Row 1: Purl.` flags A at row 1 as "given twice", and B isn't listed. So does `Patern: B`. The flag doesn't name the bad line.
- **The same rib is charted straight or crooked, by where its star is.** The sample's Bluebell Rib is straight. But in `Row 1: *p2, yo, k1, yo*, p2` / `Row 2: k2, *p3, k2*` / `Row 3: *p2, s2kp*, p2` / `Row 4: k2, *p1, k2*`, each repeat's purls step two columns left at row 3.
- **Cables that touch can't be told apart.** `c4f, c6f` and `c6f, c4f` are both ten `<`.
- **A bare `k` or `p` beside another stitch hides a pattern.** `Row 1: sl1, k.` / `Row 2: sl1, p.` is "exactly 2", and isn't flagged.
