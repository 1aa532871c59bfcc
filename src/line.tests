// What becomes of a line that's indented, or that only looks like a row.
import ./outcomes { outcome }
import ./samples

fn likeness(line: Str) -> RowLikeness { row_likeness(normalize(line), samples.sample_table()) }

test "a line with a colon is judged by its label, and one with none by its instructions" {
  expect likeness(each("Row 2: nupp", "Rwo 2:", "R2:", "Row 2 (dec):")) == :clear_label(2)
  expect likeness(each("Roe 2:", "Now 2:", "RS 2:", "Row #2:")) == :doubtful_label(2)
  expect likeness("Row 2 purl") is :no_colon(_, "purl")
  expect likeness("Row 2 {each("(WS)", "and all WS rows")} purl") is :side_and_no_colon(_, "purl")
  expect likeness(each("Roe 2 purl", "Row 2. purl")) == :slip_and_no_colon(2)
  expect likeness(each("Row 2 is easy", "Row 2")) == :mention(2)
  expect likeness(
    each("Now 2 things matter:", "Now 2 purl (tip: go slowly)", "Rnd 2: purl", "k2, p2")
  ) == :unlike
}

// Indented lines

test "a line that's indented further carries on the one above" {
  expect outcome(["Pattern: Test", "  Row 1: *k3,", "    p3*", "  Row 2: purl"])
    == "2 rows, multiple of 6"
}

test "a good pattern isn't flagged for how it's indented" {
  expect outcome(["Row 1: *k3,", each("  p3*\n  Note: Keep it loose.", "\u{a0}\u{a0}p3*")])
    == "1 row, multiple of 6"
}

test "a row that's indented under a note isn't lost in it" {
  expect outcome([
    "Row 1: knit",
    "Note: Now the rib, which starts on",
    "  row 2.",
    "  Row 2: *k3,",
    "    p3*",
  ]) == "2 rows, multiple of 6"
}

test "the line that says which rows repeat isn't lost in a note" {
  expect outcome(["Rows 1-3: knit", "Note: Keep it loose.", "  Repeat rows 1-4."])
    .starts_with("row 4, line 0:")
}

test "a multiple that's indented under a note is more of the note" {
  expect outcome(["Row 1: *k3*", "Note: Ann's was a", "  multiple of 4."]) == "1 row, multiple of 3"
  expect outcome(["Row 1: *k3*", "Note: Ann's.", "Multiple of 4."]).starts_with("row 1, line 1:")
}

test "a note that wraps doesn't cut its pattern in two" {
  expect outcome([
    "Row 1: knit",
    "Note: Ann changed this",
    "  pattern: it had bobbles.",
    "Row 2: *k3, p3*",
  ]) == "2 rows, multiple of 6"
}

test "words that only start like a row are more of a note or a remark" {
  more =
    each("Size 2: use a larger needle.", "Row 1 is easy (really).", "Now 2 things matter: both")
  expect outcome(["Row 1: Knit.", "Note: Keep it loose.", "  {more}"]) == "1 row, any number"
  expect outcome(["Row 1: k9 (you", "  have", each("  now 9: count", "  row 2 purl"), "  next)"])
    == "1 row, exactly 9"
  expect outcome(["Row 1: Knit.", "Row 2: Same as", "  row 1 (purl)."])
    .starts_with("row 2, line 2:")
}

test "a remark that wraps just before RS and a number doesn't start a row" {
  expect outcome(["Row 1: k3 (on the", "  RS 2/1 rc tip:)"]) == "1 row, exactly 3"
}

// Slips in labels

test "a line that makes no sense is never skipped" {
  expect outcome(["Row 1: knit", "Rwo 2: purl", "Row 3: knit"])
    .starts_with("row 2, line 2: expected \"Row\"")
  expect outcome(["Row 1: knit", "Rwo 2: purl"]).starts_with("row 2, line 2: expected \"Row\"")
  expect outcome(["Row 1: knit", "Next row: purl", "Row 3: knit"]).starts_with("row 2, line 2:")
  expect outcome(["Row 1: knit", each("Hello", "Row 1 is easy")]).starts_with("row 0, line 2:")
}

test "a row with a slip in its label is flagged, and not the good row above it" {
  expect outcome([
    "Row 1: *k4*",
    "Row 2 and all WS rows: purl",
    "Row 3: *k4, yo*",
    "Row 4 (dec): *p3, p2tog*",
    "Row 5: *k2, p2*",
  ]) == "row 4, line 4: expected \"RS\" or \"WS\" before \"dec)\""
}

test "a row with a slip in its label isn't lost in a note" {
  expect outcome(["Row 1: knit", "Note: Now the rib.", "  Row 2 and all even rows: *k3, p3*"])
    .starts_with("row 2, line 3:")
}

test "a note doesn't take in a row with a wrong letter, a stray mark, or a remark and no colon" {
  label = each("Roe 2", "Rpw 2", "ow 2", "Roww 2", "Row. 2", "Row #2")
  row = each("{label}: *k2, p2*", "Row 2 purl (rest row)", "Row 2 *k2, p2* (end k2)")
  expect outcome(["Row 1: Knit.", "Note: Keep it loose.", "  {row}"]).starts_with("row 2, line 3:")
}

test "a slip is flagged at its row when another line covers that row too" {
  expect outcome([
    "Row 1: k4.",
    "{each("Rows 2 and 4", "Row 2 and all WS rows")}: Purl.",
    "Row 3: k2, yo, k2.",
    "{each("Row 4 (dec):", "Roe 4:", "Roe 4 (dec):", "Row 4.", "Roe 4")} p2tog, p3.",
    "Row 5: k4.",
  ]).starts_with("row 4, line 4:")
  expect outcome(["Rows 1-4: Knit.", "Rwo 4: Purl."]).starts_with("row 4, line 2:")
}

test "a good row isn't blamed for a slip that's indented under it" {
  expect outcome(["Row 1: Knit.", each("  Roe 2: Purl.", "  Row 2 Purl.")])
    .starts_with("row 2, line 2:")
}

test "a label with W.S. is flagged, and RS or WS is asked for" {
  expect outcome(["Row 1 (W.S.): Purl."]).starts_with("row 1, line 1: expected \"RS\" or \"WS\"")
}

// Every way to write a word with one character wrong, missing, extra or swapped with the next.
fn slips_in(word: Str) -> List<Text> {
  var slips = List<Text>()
  for at in 0..=word.size {
    (start, end) = (word[..at], word[at..])
    for char in "abcdefghijklmnopqrstuvwxyz03ö'".chars {
      slips.push("{start}{char}{end}")
      if end.size > 0 { slips.push("{start}{char}{end[1..]}") }
    }

    if end.size > 0 { slips.push("{start}{end[1..]}") }
    if end.size > 1 { slips.push("{start}{end[1..2]}{end[..1]}{end[2..]}") }
  }

  slips.filter(slip => normalize(slip) is not "row" | "rows")
}

test "any one slip is flagged at its own row and line, wherever it stands and whatever covers it" {
  table = samples.sample_table()
  cover = each("Row 2", "Rows 2 and 4", "Row 2 and all WS rows")
  (above, indent) = each(("", ""), ("", "  "), ("Note: Keep it loose.", "  "))
  numbers = each("4", "4 (WS)", "4 and 6", "4 and all WS rows")
  words = slips_in("Row") + slips_in("Rows")
  for start in words.map(word => "{word} ") + ["Roe", "Row. ", "Rows.", "Row #", "Rows # "] {
    text = "Row 1: k4.\n{cover}: Purl.\nRow 3: k2, yo, k2.\n{above}\n"
      + "{indent}{start}{numbers}: p2tog, p3.\nRow 5: k4."
    expect (text, outcome([text], table).cut(':').0) == (text, "row 4, line 5")
  }
}

// Rows with no colon

test "a row with no colon is flagged, and a colon is asked for" {
  expect outcome(["Row 1: knit", "Row 2 purl"]) == "row 2, line 2: expected a colon before \"purl\""
  expect outcome(["Row 1: knit", "Row 2"]) == "row 2, line 2: expected a colon at the end"
}

test "a row with no colon isn't lost in a note" {
  row = each(
    "Row 2 *k2, p2; rep from * to end.",
    "Row 2 (k2, p2) to end",
    "Row 2 (WS) as row 1",
    "Row 2 k2, p2 across",
  )
  expect outcome(["Row 1: Knit.", "Note: Keep it loose.", "  {row}"]).starts_with("row 2, line 3:")
}

test "a row with no colon is flagged at that row, even if another line gives it too" {
  expect outcome(["Row 1: Knit.", "Note: Keep it loose.", "  Row 1 *k2, p2*"])
    .starts_with("row 1, line 3:")
}

test "a row with a remark and no colon is flagged at that row, even if it's given twice" {
  expect outcome(["Row 1: Knit.", "Row 1 (k2, p2) to end (rib)"])
    == "row 1, line 2: it's given twice"
  expect outcome(["Row 1: Knit.", "Row 2 (k2, p2) to end (rib)"])
    == "row 2, line 2: expected a colon before \"(k2, p2) to end (rib)\""
}

test "under a note, a row with a remark and no colon is flagged at that row" {
  above: List<Str> = ["Row 1: Knit.", "Note: For a softer fabric, make"]
  row = each(
    "row 2 purl (loosely).",
    "Row 2 as row 1 (loosely)",
    "Row 2 as row 1 (twice)",
    "Row 2 k2, end with (k1, p1)",
  )
  expect outcome(above + ["  {row}"]).starts_with("row 2, line 3: expected a colon")
  expect outcome(above + ["  row 1 purl (loosely)."]) == "row 1, line 3: it's given twice"
}

test "a line that lacks more than a colon to be a row is more of the note above it" {
  more = each("Row 1 is easy to pull tight.", "Row 2", "Rwo 2 purl", "Row 2 *k2,", "*k2, p2*")
  expect outcome(["Row 1: Knit.", "Note: Keep it loose.", "  {more}"]) == "1 row, any number"
}

test "an indented row with a full stop for its colon is flagged under a row, but lost in a note" {
  row = "  Row 2. *k2, p2*"
  expect outcome(["Row 1: Knit.", row]).starts_with("row 2, line 2:")
  expect outcome(["Row 1: Knit.", "Note: Keep it loose.", row]) == "1 row, any number"
}

test "an indented row with a side and no colon is flagged under a note, but carries on a row" {
  row = "  Row 2 (WS) Purl"
  expect outcome(["Row 1: Knit.", "Note: Keep it loose.", row]).starts_with("row 2, line 3:")
  expect outcome(["Row 1: Knit.", row]).starts_with("row 1, line 1:")
}
