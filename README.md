# Stitches That Fit

You have 94 stitches on the needle, and want a lace pattern that comes out even. This program reads your knitting group's written patterns, lists the ones that fit your stitches or come close, and charts each one across your actual row. A pattern that doesn't add up is *flagged*: it's marked with its first bad row, and never offered as a fit. The program runs full-screen in a terminal, and changes no files.

## Finding a pattern
Build the program, and start it on its built-in sample of 23 patterns:

    stet build -o tmp/stitches
    tmp/stitches

Type `40` for your stitch count. Then type `/feather` and press Enter to search, and press Enter again to open Feather and Fan. On a terminal of 80 columns and 24 lines, its chart looks like this:

    4   ----------------------------------------
        ··///·O·O·O·O·O·O//////·O·O·O·O·O·O///··   3
    2   ········································
        ········································ ← 1
          └────────────────┘└────────────────┘
        40        30        20        10       1

Row 1 is at the bottom, and stitch 1 is on the right. The brackets mark the repeats, and a key under the chart explains the symbols. A chart that's wider than the window scrolls. To see all of a chart of 94 stitches at once, you need 104 columns.

To browse your group's own patterns, name their folder. You can also give your count, and the techniques that you know:

    tmp/stitches dictionary --stitches 94 --knows "yarn overs, decreases"

| In the list | | In a pattern | |
|-|-|-|-|
| digits, Backspace | your stitch count | ↑ ↓ PgUp PgDn | pick a row |
| `/`, Esc | search by name, clear it | ← → Home End | scroll a wide chart |
| `t` | tick the techniques that you know | `-` `+` | chart the next width that fits |
| `a` | show far-off and flagged patterns too | `u` | use that width as your count |
| ↑ ↓ Enter | open a pattern | `w` | the written rows |
| `q` | quit | `b` | garter borders, stockinette borders or none |
| | | `e` | an adjusting row, on or off |
| | | Esc | back to the list |

A chart's narrower rows are filled out with "no stitch" squares, `░`, and centered. But if a pattern fits just one width, and any two of its rows differ by an odd number of squares, all of its rows line up on the right-hand edge.

## Working a near miss
With a count, an opened pattern that isn't flagged can be worked on just your stitches, in either of two ways. Turning one on turns the other off, and `u` or Esc turns both off. Neither changes the list, or what counts as a fit.

- **Borders, `b`.** The stitches that the pattern doesn't use are split between its sides, in garter or stockinette, and marked off by `┃`. A pattern that's charted wider than your count drops to the widest width that isn't. Horseshoe Lace on 94 is worked on 91, with 2 on the right and 1 on the left.
- **An adjusting row, `e`.** One row, charted as row 0, increases or decreases evenly to the charted width. For Horseshoe Lace on 94 it's `(p22, p2tog) 3 times, p22`. You're warned if it needs a technique that you've unticked.

`-` and `+` try other widths, and `w` begins with what to work. The stitches come from the dictionary's table, which needs whichever of `k`, `p`, `m1`, `k2tog` and `p2tog` are used, with their usual numbers. `m1p` is used on the wrong side if it's there. If it can't be done, the page says why and charts the pattern alone.

## Writing a dictionary
A dictionary is a folder like [dictionary/](dictionary), with patterns in `.txt` files and a table of abbreviations in `abbreviations.csv`.

### The table
The table needs the columns `abbreviation`, `uses` and `makes`. It may also have `technique` (blank if everyone knows the stitch, and with commas between several), `meaning`, `symbol` and `wrong side symbol`. A symbol is one character, or one for each stitch that's made. A stitch that has none is given a character of its own. An abbreviation that uses and makes 0, such as `pm`, is a marker. It shows in the written rows, but has no square, isn't in the key and needs no technique.

### A pattern
A file can hold any number of patterns, each written like this:

    Pattern: Little Arrowhead
    Note: Notes on the whole pattern go on lines like this one.
    Row 1 (RS): k1, *yo, ssk, k1, k2tog, yo, k1; rep from * to end.
    Row 2 and all WS rows: Purl (rest row).
    Row 3: k2, *yo, s2kp, yo, k3; rep from * to last 5 sts,
      yo, s2kp, yo, k2.
    Repeat rows 1-4.

- A row has a label, a colon, and then its stitches with commas between them.
- A row has at most one repeat: `*k1, p1; rep from *`, `*k1, p1*`, `(k1, p1) to end`, `k to last 2 sts`, or just `Knit` or `Purl`. It's worked at least once, so edges alone are never a fit. After any repeat, `across, end k2` works two more stitches. A row with no repeat makes the pattern a panel, which fits exactly one width.
- Brackets are worked a set number of times, as in `(yo, k1) 6 times`, `[k1, p1] twice` or `(k1, p1) x3`.
- Rows can share a line, as in `Rows 1, 3 and 5-7:`, or refer back, as in `Row 6: As row 2`.
- All of the rows are repeated, unless a line says `Repeat rows 3-10` or `Do not repeat`.
- A pattern may state its multiple on a line of its own, before or after the rows: `Multiple of 18`, `Multiple of 18 + 4` or `Multiple of 18 sts plus 4 stitches.` With 18 + 4, every row then has to come out even on all of 22, 40, 58 and so on, apart from any that are only too narrow. The pattern still fits wherever its rows come out even, stated or not.
- A line that's indented further carries on the one above, so a long row or note can wrap.
- A line that starts with `#` is ignored.

### Remarks
Any row may end with one remark in round brackets, just before or after its full stop, as in `Row 1: k2, yo, k3. (6 sts)` or `Row 3: As row 1 (change color here).` It's shown as you typed it, under the chart and in the written rows. It has no square, isn't in the key and needs no technique.

A space comes before a remark, and no comma or semicolon. It has no round or square brackets inside it. A bracket after a comma or `end with`, or one that's part of an abbreviation, is still stitches.

## Slips, and how they're flagged
You only need this part if a pattern is flagged and its message doesn't make the reason clear.

### In a repeat
- `across, k2` and `to end, end k2` are flagged, since the repeat leaves no stitches for the `k2`.
- When other stitches come before it, a repeat with no brackets or star has to be a plain `k`, `p`, `knit` or `purl` with no number. So `k2, p2 across` and `k1, kfb to last st, k1` are flagged. Write `(k2, p2) across` and `k1, (kfb) to last st, k1`.
- A row is flagged if its repeat is out of step with the rows below, as a lace of 9 is on a rib of 2, since that's usually a slip. To say that it's meant, state the pattern's multiple.

### In a label
A label with a slip flags the pattern at that row, even if another line gives that row too. An indented one can be missed, as [Limits](#limits) says. Slips include these:
- One character of `Row` or `Rows` is wrong, missing, extra or swapped with the next. So `Rwo 2:`, `R0w 2:` and even `Now 2:` are taken for row 2.
- A stray `.` or `#` comes before the number, or more comes after it, as in `Row 4 (dec):`.
- The side has full stops. `Row 1 (W.S.):` is flagged, with a message that asks for "RS" or "WS".
- The colon is missing, as in `Row 2 *k2, p2*` or `Row 2 purl (rest row)`.

### In an indented line
An indented line doesn't carry on the one above if it looks like a line of its own:
- It starts with a row's label and has its colon, as in `Row 3:` or `Roe 3:`. `Now 2 things matter:` isn't a label, and nor is `now 9:` or `RS 2:` where a remark wraps.
- Under a row, it starts with `Note:` or `Pattern:`. Or it's a row with no colon, such as `Row 2. Purl`, and the row above is complete.
- Under a note, it's a line such as `Repeat rows 3-10` or `Do not repeat`. Or it's a row that lacks only its colon, so that it starts with a row's label and all the rest of that one line reads as a row's instructions.

A remark wraps by the same rules. So don't wrap one just before `Note:`, `Pattern:` or `#`, or before words such as `row 3` if a colon follows on that line.

### In a remark
- A row is flagged if all that its remark says is one of these, with any number in digits:
  - stitches from the table, with or without `end`, `end with` or `ending with` before them, as in `(yo, k2tog)` or `(end k2)`
  - how often: `(3 times)`, `(3 more times)`, `(once)`, `(twice)` or `(x3)`
  - how far: `(across)`, `(to end)` or `(to last 2 sts)`
- A remark is flagged in a label, in the middle of a row or in square brackets, or if it's empty, isn't closed or is all that the row says. A `Repeat rows` or `Multiple of` line can't have one.
- A row's side goes in its label, as in `Row 1 (WS):`. So a row is flagged if its remark begins with `RS`, `WS`, `R.S.`, `W.S.`, `right side` or `wrong side`, as `(WS facing)` does. A side that's named later, as in `(with WS facing)`, is only for the reader, and doesn't change the side that the row is charted on.

## Limits
**Some slips aren't flagged,** so a pattern can be offered on the wrong widths, or charted wrongly.
- A note swallows an indented `Row 2; purl`, `Repeat rows 2-3 to length` or `Multiple of 4`. It also swallows a label with two wrong letters, as in `Rnd 2:`, a row with no number, and a row with no colon that has a slip in its label or its stitches too, or wraps partway through.
- A remark's wording is only checked as above. So a wrong `(9 sts)` isn't flagged, and an instruction in other words, such as `(then k2)` or `(three times)`, is left out of the widths and the chart. So is one that gives both stitches and how far: `k2 (purl to end)` fits exactly 2.
- `Rows 1, 3 and 3:` isn't flagged, though it names a row twice.
- `sl1, k` is just two stitches. To knit across, write `sl1, knit`.

**Some flags land in the wrong place.**
- A slip in `Pattern:`, or an invisible character before it partway through a file, can flag the pattern above and hide the one that it heads.
- Indented under a row, `Row 2 (WS) Purl` gets the row above flagged.
- A lost yarn over may be flagged at another row, even row 1, since it only shows where the counts stop agreeing. The message says in which row the count last changed.

**The table has to be just so.**
- A column headed `techniques` is ignored. The heading has to be `technique`.
- A table whose lines end in CR alone, as on an old Mac, is refused.

**A chart doesn't always look like the fabric.**
- Straight columns can be charted crooked. Counts can't tell which edge is straight either, so an edging that's straight on the left is lined up on the right, and one that only changes by even numbers is centered.
- Cables that touch run together.
- After some 400 stitches that have no symbol, the spare characters run out and the rest share `?`.
- A very short window can hide the chart or some techniques.

**Some patterns are out of reach.**
- Knitting in the round isn't covered.
- No written number or stitch count can be more than 9,999, nor can any row on a pattern's narrowest width. On a wider one, increases may take a row past that. Brackets go up to 31 deep. A pattern that's over either limit is flagged.

## What's proved, and what's only tested
The arithmetic is proved, which means that the compiler has checked it for every pattern and every count up to 9,999. If you're told that a pattern fits, every row comes out even on your stitches. If you're offered another width, it fits, and no closer one does. The chart has each stitch once, in the order that you work it. With borders or an adjusting row, you still start from exactly the stitches that you have.

Reading the written words and drawing the screen are only tested, which means that they've been tried on many examples. So if a row is misread, or lost in a note, you can still be told that the pattern fits when it doesn't. Compare the chart with the written rows before you cast on.

### The proofs in detail
The proofs are about a pattern as the program has read it: its rows and their stitches, the side that it starts on, which rows repeat, and any multiple that it states. They cover reading only where it's named below, and end before anything is put on the screen. `stet prove --thorough` checks them.

- **Widths.** A pattern that isn't flagged fits a count exactly when row 1's edges and whole repeats use that count, each later row's use just what the row before made, and the last row leaves what the first repeated row needs. A repeat is worked at least once. The search goes by the same rule. The widths that are offered do fit, and no closer one does. All of that holds whether or not it states its multiple.
- **Stated multiples.** A pattern that states its multiple, and isn't flagged, fits every stated width from its own narrowest width up.
- **Miscounts.** When the check of the counts blames a row, the rows before it can all be worked at some width. They bear out the stated multiple, or are in step if there's none. And one of these is true of the row that's blamed:
  - The row can't be worked at any width.
  - No multiple is stated, and it's out of step: its repeat neither divides the repeat that the rows below leave, nor is a multiple of it. With no multiple, rows that pass the check are never out of step.
  - The rows as far as that one don't bear out the stated multiple: they can't be worked on some stated width, though they can on a narrower width. Rows that pass the check always bear it out.
  - It's the first repeated row, and the rows can be worked once at a width where they can't start over. They start over at one width at most.
  - The rows as far as that one need more than 9,999 stitches, on their narrowest width or the next.
- **Counts in a row.** Stitches that are worked several times, as in `k3` or `(yo, k1) 6 times`, are written out exactly that often, and that's only refused if they'd use or make more than 9,999. A row by itself is only too wide if its edges and one repeat would pass that limit. Reading the number, and which stitches it applies to, is only tested.
- **A remark's form.** A last bracket in the form above is picked out as a possible remark. One that starts the row, has no space before it, or follows a comma or a semicolon never is. These are only tested: telling it from a side or an instruction, flagging one that's misplaced or isn't closed, that a remark changes no widths, techniques or chart, and that nothing is taken for a remark if its row can be read without doing so.
- **Techniques.** A pattern that isn't flagged needs just the techniques of its stitches, so if it's listed, none of its stitches has a technique that's unticked. A flagged pattern needs those of the rows that could be read, but that isn't proved.
- **The list.** It has just the patterns that have each word of the name, need no technique that's unticked, and fit or are within 4 stitches. With no count, or after `a`, width is left out of that. No pattern is there twice. With a count, the closest come first and the flagged ones last. Ignoring case and accents, and putting ties in order of name, are only tested.
- **The chart.** An opened pattern is charted on your own count if it fits, or else on the closest width that does. Its rows are the pattern's, in order and on alternate sides. The first uses that many stitches, and each of the others uses what the one below made. A row has the squares of each of its stitches once, in the order that they're worked, and nothing comes between two squares of one stitch. Which symbol a square has, which stitches the "no stitch" squares go between, and where the brackets go, are only tested.
- **Borders and adjusting rows.** With either, the first row uses exactly your count, and each of the others uses what the one below made. Between the borders or above row 0 are the pattern's own rows, on a width that it fits. You get the one that you chose, unless the width is your count, or it's refused. It's only refused if the table lacks a stitch or gives it unusual numbers, if every width is too wide for borders, or if a plain stretch would be empty. Then the pattern is charted alone.
  - Borders only change a width that's over your count, and then to the widest that isn't. They're equal, or the right one has one more stitch. They're the outermost squares of every row, and are the table's `k`, or its `p` on stockinette's wrong side.
  - An adjusting row is on the other side from row 1. It has one kind of increase or decrease, with plain stretches between them and at both ends. Those differ by one stitch at most, and the longer come first.
  - These are only tested: what the keys choose and where `+` stops, the written wording, the reason that's given for a refusal, the warning and the dividers. A test reads an adjusting row's wording back, and compares it with the stitches that are charted.

Any index or sum that the compiler can't prove safe is checked as the program runs, and so is the rule that a chart is only asked for on a width that fits. The proofs don't say that the program never stops with an error of its own.

### The tests
These jobs are only tested too: reading the table and the files, including stated multiples and markers, turning a bad row into a flag with its number, line and message, and the screens and keys. `stet test --thorough --scripts` runs the tests.

Patterns are made up at random, written out in the forms above with markers among their stitches and remarks after them, and read back. They have to give the same rows and techniques, and the widths or the first bad row that a model finds by knitting each width. Each kind of stitch is tried as a repeat with no brackets, random instructions are tried in a last bracket, and every slip of one letter is tried in a label. Random abbreviations each have to be read as themselves and, if they have no symbol, look like no other. The list is tried with random names, widths and screen sizes, and the chart's edges with random patterns of one width.
