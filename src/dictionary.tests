import system { FakeDisk }
import ./outcomes { describe, outcome }
import ./samples

with Fs, Disk, FileInfo, FileControl = FakeDisk.new()

fn by_name(patterns: [Pattern]) -> List<Text> {
  patterns.map(found => "{found.name}: {describe(found)}")
}

// These were counted by hand.
test "the sample patterns fit the widths that they're known for" {
  expect by_name(Dictionary.sample().patterns) == [
    "Basketweave: 8 rows, multiple of 8 + 5",
    "Bluebell Rib: 8 rows, multiple of 3 + 2",
    "Bobble Dots: 8 rows, multiple of 6 + 5",
    "Cat's Paw: 8 rows, multiple of 9 + 4",
    "Diamond Lace: 12 rows, multiple of 10 + 1",
    "Double Rib: 2 rows, multiple of 4 + 2",
    "Eye of Partridge: 4 rows, multiple of 2 + 3",
    "Faggot Mesh: 1 row, multiple of 2 + 2",
    "Feather and Fan: 4 rows, multiple of 18 + 4",
    "Fir Cone: row 7, line 77: it uses a multiple of 10 + 11, but row 6 makes a multiple of 9 + 1."
      + " The count last changed in row 5",
    "Gull Wings: 4 rows, multiple of 7",
    "Honeycomb: 8 rows, multiple of 8 + 2",
    "Horseshoe Lace: 8 rows, multiple of 10 + 1",
    "Little Arrowhead: 4 rows, multiple of 6 + 7",
    "Plait Panel: 8 rows, exactly 13",
    "Quatrefoil Eyelets: 8 rows, multiple of 8 + 8",
    "Razor Shell: 2 rows, multiple of 8 + 1",
    "Rope Cable Rib: 5 rows, multiple of 4 + 2",
    "Seed Stitch: 1 row, multiple of 2 + 1",
    "Stockinette: 2 rows, any number",
    "Trinity Stitch: 4 rows, multiple of 4 + 2",
    "Twisted Rib: 2 rows, multiple of 2 + 1",
    "Vine Lace: 4 rows, multiple of 9 + 4",
  ]
}

test "a file can hold one pattern with no heading, or several with" {
  lines = ["\u{feff}Row 1: *k1, p1*", "", "PATTERN:  Wide ", "# Ann's", "Row 1: *k3, p3*"]
  expect by_name(read_file("Ribs.txt", lines.join("\r\n"), samples.sample_table()))
    == ["Ribs: 1 row, multiple of 2", "Wide: 1 row, multiple of 6"]
  expect read_file("Ribs.txt", "# Nothing yet", samples.sample_table()).is_empty()
}

test "a line that's indented further carries on the one above" {
  expect outcome(["Pattern: Test", "  Row 1: *k3,", "    p3*", "  Row 2: purl"])
    == "2 rows, multiple of 6"
}

test "a row that's indented under a note isn't lost in it" {
  expect outcome([
    "Row 1: knit",
    "Note: Now the rib, which starts on",
    "  row 2.",
    "  Row 2: *k3,",
    "    p3*",
  ]) == "2 rows, multiple of 6"
}

test "nor is a row with a slip in its label" {
  expect outcome(["Row 1: knit", "Note: Now the rib.", "  Row 2 and all even rows: *k3, p3*"])
    .starts_with("row 2, line 3:")
}

test "nor is a row with one wrong letter or a stray mark, or with a remark and no colon" {
  label = each("Roe 2", "Rpw 2", "ow 2", "Roww 2", "Row. 2", "Row #2")
  row = each("{label}: *k2, p2*", "Row 2 purl (rest row)", "Row 2 *k2, p2* (end k2)")
  expect outcome(["Row 1: Knit.", "Note: Keep it loose.", "  {row}"]).starts_with("row 2, line 3:")
}

test "a slip is flagged at its row when another line covers that row too" {
  expect outcome([
    "Row 1: k4.",
    "{each("Rows 2 and 4", "Row 2 and all WS rows")}: Purl.",
    "Row 3: k2, yo, k2.",
    "{each("Row 4 (dec):", "Roe 4:", "Roe 4 (dec):", "Row 4.", "Roe 4")} p2tog, p3.",
    "Row 5: k4.",
  ]).starts_with("row 4, line 4:")
  expect outcome(["Rows 1-4: Knit.", "Rwo 4: Purl."]).starts_with("row 4, line 2:")
}

test "a good row isn't blamed for a slip that's indented under it" {
  expect outcome(["Row 1: Knit.", each("  Roe 2: Purl.", "  Row 2 Purl.")])
    .starts_with("row 2, line 2:")
}

// Every way to write a word with one character wrong, missing, extra or swapped with the next.
fn slips_in(word: Str) -> List<Text> {
  var slips = List<Text>()
  for at in 0..=word.size {
    (start, end) = (word[..at], word[at..])
    for char in "abcdefghijklmnopqrstuvwxyz03ö'".chars {
      slips.push("{start}{char}{end}")
      if end.size > 0 { slips.push("{start}{char}{end[1..]}") }
    }

    if end.size > 0 { slips.push("{start}{end[1..]}") }
    if end.size > 1 { slips.push("{start}{end[1..2]}{end[..1]}{end[2..]}") }
  }

  slips.filter(slip => normalize(slip) is not "row" | "rows")
}

test "any one slip is flagged at its own row and line, wherever it stands and whatever covers it" {
  table = samples.sample_table()
  cover = each("Row 2", "Rows 2 and 4", "Row 2 and all WS rows")
  (above, indent) = each(("", ""), ("", "  "), ("Note: Keep it loose.", "  "))
  numbers = each("4", "4 (WS)", "4 and 6", "4 and all WS rows")
  words = slips_in("Row") + slips_in("Rows")
  for start in words.map(word => "{word} ") + ["Roe", "Row. ", "Rows.", "Row #", "Rows # "] {
    text = "Row 1: k4.\n{cover}: Purl.\nRow 3: k2, yo, k2.\n{above}\n"
      + "{indent}{start}{numbers}: p2tog, p3.\nRow 5: k4."
    expect (text, outcome([text], table).cut(':').0) == (text, "row 4, line 5")
  }
}

test "words that only start like a row are more of a note or a remark" {
  more =
    each("Size 2: use a larger needle.", "Row 1 is easy (really).", "Now 2 things matter: both")
  expect outcome(["Row 1: Knit.", "Note: Keep it loose.", "  {more}"]) == "1 row, any number"
  expect outcome(["Row 1: k9 (you", "  have", each("  now 9: count", "  row 2 purl"), "  next)"])
    == "1 row, exactly 9"
  expect outcome(["Row 1: Knit.", "Row 2: Same as", "  row 1 (purl)."])
    .starts_with("row 2, line 2:")
}

test "nor is a row with no colon" {
  row = each(
    "Row 2 *k2, p2; rep from * to end.",
    "Row 2 (k2, p2) to end",
    "Row 2 (WS) as row 1",
    "Row 2 k2, p2 across",
  )
  expect outcome(["Row 1: Knit.", "Note: Keep it loose.", "  {row}"]).starts_with("row 2, line 3:")
}

test "a row with no colon is flagged at that row, even if another line gives it too" {
  expect outcome(["Row 1: Knit.", "Note: Keep it loose.", "  Row 1 *k2, p2*"])
    .starts_with("row 1, line 3:")
}

test "any other line with no colon is more of the note" {
  more = each("Row 1 is easy to pull tight.", "Row 2", "Rwo 2 purl", "Row 2 *k2,", "*k2, p2*")
  expect outcome(["Row 1: Knit.", "Note: Keep it loose.", "  {more}"]) == "1 row, any number"
}

test "nor is the line that says which rows repeat" {
  expect outcome(["Rows 1-3: knit", "Note: Keep it loose.", "  Repeat rows 1-4."])
    .starts_with("row 4, line 0:")
}

test "a multiple that's indented under a note is more of the note" {
  expect outcome(["Row 1: *k3*", "Note: Ann's was a", "  multiple of 4."]) == "1 row, multiple of 3"
  expect outcome(["Row 1: *k3*", "Note: Ann's.", "Multiple of 4."]).starts_with("row 1, line 1:")
}

test "a note that wraps doesn't cut its pattern in two" {
  expect outcome([
    "Row 1: knit",
    "Note: Ann changed this",
    "  pattern: it had bobbles.",
    "Row 2: *k3, p3*",
  ]) == "2 rows, multiple of 6"
}

test "a row isn't lost after a line that ends as some editors end them" {
  end = each("\r", "\u{2028}")
  expect outcome(["Row 1: knit", "Note: Now the rib.{end}Row 2: *k3, p3*"])
    == "2 rows, multiple of 6"
  expect outcome(["# Ann's{end}Row 1: *k3, p3*"]) == "1 row, multiple of 6"
}

test "a good pattern isn't flagged for how it's indented" {
  expect outcome(["Row 1: *k3,", each("  p3*\n  Note: Keep it loose.", "\u{a0}\u{a0}p3*")])
    == "1 row, multiple of 6"
}

test "a bad pattern or file doesn't hide the others" {
  io.make_folders("group/folder.txt")
  io.save("group/abbreviations.csv", "abbreviation,uses,makes,technique\nk,1,1,\np,1,1,Purling")
  io.save("group/a.txt", "Pattern: Zigzag\nRow 1: *k2, p1*\nPattern: Échelle\nRow 1: yo")
  io.save("group/latin.TXT", [0xe9])
  io.save("group/.draft.txt", "Row 1: knit")
  io.save("group/photo.jpg", [0xff])
  loaded = Dictionary.load("group")
  expect by_name(loaded.patterns) == [
    "Échelle: row 1, line 4: \"yo\" isn't in the table of abbreviations",
    "folder: row 0, line 0: group/folder.txt: it's a folder",
    "latin: row 0, line 0: its file isn't saved as UTF-8",
    "Zigzag: 1 row, multiple of 3",
  ]
  expect loaded.techniques == ["purling"]
}
