# Stitches That Fit

Narrows a knitting group's stitch dictionary to the patterns that fit the stitches on your needle, and charts each one across your actual row. It runs full-screen in a terminal, and changes no files.

    stet build -o tmp/stitches
    tmp/stitches                  # browses a built-in sample
    tmp/stitches dictionary --stitches 94 --knows "yarn overs, decreases"

Type `94`, then `/feather` and Enter, and then Enter again to open it:

    4   ----------------------------------------------------------------------------------------------
        ··///·O·O·O·O·O·O//////·O·O·O·O·O·O//////·O·O·O·O·O·O//////·O·O·O·O·O·O//////·O·O·O·O·O·O///··   3
    2   ······························································································
        ······························································································ ← 1
          └────────────────┘└────────────────┘└────────────────┘└────────────────┘└────────────────┘
        94  90        80        70        60        50        40        30        20        10       1

| In the list | | In a pattern | |
|-|-|-|-|
| digits, Backspace | your stitch count | ↑ ↓ PgUp PgDn | pick a row |
| `/`, Esc | search by name, clear it | ← → Home End | scroll a wide chart |
| `t` | tick the techniques that you know | `-` `+` | chart the next width that fits |
| `a` | show far-off and flagged patterns too | `u` | use that width as your count |
| ↑ ↓ Enter | open a pattern | `w` | the written rows |
| `q` | quit | Esc | back to the list |

## A dictionary
It's a folder like [dictionary/](dictionary), with patterns in `.txt` files and a table in `abbreviations.csv`.

The table needs the columns `abbreviation`, `uses` and `makes`. It may also have `technique` (blank if everyone knows the stitch), `meaning`, `symbol` and `wrong side symbol`. A symbol is one character, or one for each stitch that's made.

    Pattern: Little Arrowhead
    Note: Any remarks go on lines like this one.
    Row 1 (RS): k1, *yo, ssk, k1, k2tog, yo, k1; rep from * to end.
    Row 2 and all WS rows: Purl.
    Row 3: k2, *yo, s2kp, yo, k3; rep from * to last 5 sts,
      yo, s2kp, yo, k2.
    Repeat rows 1-4.

- A row has at most one repeat: `*k1, p1; rep from *`, `*k1, p1*`, `(k1, p1) to end`, `k to last 2 sts`, or just `Knit` or `Purl`.
- Brackets are worked a set number of times, as in `(yo, k1) 6 times`, `[k1, p1] twice` or `(k1, p1) x3`.
- Rows can share a line, as in `Rows 1, 3 and 5-7:`, or refer back, as in `Row 6: As row 2`.
- All of the rows are repeated, unless a line says `Repeat rows 3-10` or `Do not repeat`.
- A line that's indented further carries on the one above, unless it starts with a label such as `Row 3:`. One that starts with `#` is ignored.

## What's proved, and what's only tested
Once a pattern's rows have been read into stitches, these are proved for every count up to 9,999:
- A pattern that isn't flagged fits a count exactly when each row's edges and whole repeats use just what the previous row made, and the last row leaves what the first repeated row needs.
- When the counts get a pattern flagged, the rows before the flagged one can all be worked at some width.
- The widths that are offered do fit, and no closer one does.
- The list has just the patterns that have each word of the name, need no technique that's unticked, and fit or are within 4 stitches. With no count, or after `a`, width is left out of that.
- A pattern that fits is charted on your own count, and the numbers of repeats that its rows are given add up exactly.

Only tested: reading the table and the written rows, finding a pattern's techniques, that a good pattern isn't flagged, the order of the list, where each symbol goes in the chart, and the screens and keys. The chart is compared with a model that knits a stitch at a time.
