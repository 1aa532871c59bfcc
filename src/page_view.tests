import unicode
import ./dictionary
import ./drawn_listings { Listed, dictionary_of }
import ./samples
import ./screens { Screen, down, frame_after, lines_after, shows, up }

test "a pattern that fits says so" {
  expect shows(lines_after("94/vine\r\r"), "Vine Lace multiple of 9 + 4 lace.txt")
  expect lines_after("94/vine\r\r")[1] == "Fits your 94 stitches."
  expect lines_after("94/vine\r\r+")[1] == "Fits your 94 stitches. Charted on 103."
}

test "a pattern's widths aren't cut short on its page" {
  wide =
    samples.dictionary_of([samples.pattern_of("Wide", "Row 1: k101, *k50, p50*\nRow 2: Purl.")])
  expect not lines_after("\r", (29, 30), wide)[0].contains("multiple")
}

test "on any screen, a pattern's page has its widths whole or not at all" (one: Listed, size: u8) {
  columns = 20 + size % 130
  heading = lines_after("\r", (columns, 30), dictionary_of([one]))[0]
  if columns >= unicode.display_width(one.name()) + one.widths().size + 6 {
    expect heading.starts_with("{one.name()} {one.widths()}")
  } else {
    expect not heading.has('m')
  }
}

test "with no count, a pattern is charted closest to 36, and a tie goes to the smaller width" {
  expect lines_after("/feather\r\r")[1] == "Charted on 40 stitches."
  expect lines_after("/horse\r\r")[1] == "Charted on 31 stitches."
}

test "a near miss offers the closest width on each side, and - and + step through the widths" {
  offered = "Doesn't fit 94. Closest: 91 (3 fewer) or 101 (7 more)."
  expect shows(lines_after("94/horse\r\r"), "{offered} Charted on 91.")
  expect shows(lines_after("94/horse\r\r+"), "{offered} Charted on 101.")
  expect shows(lines_after("94/horse\r\r=--"), "{offered} Charted on 81.")
  expect shows(lines_after("9/horse\r\r-"), "Doesn't fit 9. Closest: 11 (2 more). Charted on 11.")
}

test "u takes up the charted width, and the pattern stays selected in the list" {
  expect shows(lines_after("94/lace\r{down}{down}\r+u"), "Fits your 101 stitches.")
  keys = "94/lace\r{down}{down}\r+u\x1b"
  expect shows(lines_after(keys), "Stitches 101")
    and ui.highlighted_text(frame_after(keys)).contains("Horseshoe Lace")
}

test "a flagged pattern opens at its first bad row, with the reason" {
  expect shows(
    lines_after("/fir\r\r"),
    "Flagged at row 7 (line 77): it uses a multiple of 10 + 11, but row 6 makes a",
  )
  expect shows(lines_after("/fir\r\r"), "> Rows 7, 9 and 11: k2tog")
}

test "a pattern whose trouble isn't with a row is shown as flagged" {
  var screen = Screen.new(samples.dictionary_of([samples.pattern_of("Empty", "Note: To come.")]))
  expect ui.highlighted_text(screen.draw()).contains("flagged")
  screen.press("\r")
  expect screen.draw().text().contains("Flagged: it has no rows.")
}

test "a bad row far down a long pattern is scrolled to" {
  var text = ""
  for number in 1..=80 {
    text.add("Row {number}: k{if number == 60 { 5 } else { 4 }}\n")
  }

  var screen = Screen.new(samples.dictionary_of([samples.pattern_of("Long", text)]))
  screen.press("\r")
  _ = screen.draw()
  screen.session.advance(10ms)
  expect screen.draw().text().contains("> Row 60: k5")
}

test "the selected row is written out, with its arithmetic" {
  expect shows(
    lines_after("94/feather\r\r{up}{up}"),
    "Row 3 (RS) uses 2 + 5 repeats of 18 + 2 = 94, makes 94",
  )
  expect shows(lines_after("94/feather\r\r{up}{up}"), "Row 3: k2, *(k2tog) 3 times")
  expect shows(
    lines_after("17/blue\r\r{up.repeat(4)}"),
    "Row 5 (RS) uses 2 + 5 repeats of 3 = 17, makes 27",
  )
  expect shows(lines_after("/plait\r\r{up.repeat(20)}"), "Row 8 (WS) uses 13, makes 13")
}

test "w shows the written pattern in place of the chart" {
  expect shows(lines_after("/feather\r\rw"), "Note: The cast-on edge")
    and not shows(lines_after("/feather\r\rww"), "Note:")
}

test "markers show in the written rows, but not in the chart or its key" {
  text = "Row 1: k2, pm, *yo, k2tog; rep from * to last 2 sts, pm, k2.\nRow 2: Purl."
  marked = samples.dictionary_of([samples.pattern_of("Mesh", text)])
  unmarked = samples.dictionary_of([samples.pattern_of("Mesh", text.replace("pm, ", ""))])
  page = lines_after("94\r", (110, 30), marked)
  expect page[1] == "Fits your 94 stitches."
  expect page.map(line => line.replace("pm, ", "")) == lines_after("94\r", (110, 30), unmarked)
  expect lines_after(each("94\r", "94\rw"), (110, 30), marked).has(Text(text.lines()[0]))
}

test "a rib under a lace is listed, offered and charted on the widths where they meet" {
  lines = [
    "Multiple of 18 + 4",
    "Rows 1 and 2: *k1, p1*",
    "Row 3: k2, *yo, k3, sk2p, k3, yo; rep from * to last 2 sts, k2.",
    "Row 4: Purl.",
    "Repeat rows 3-4.",
  ]
  mixed = samples.dictionary_of([samples.pattern_of("Mixed", lines.join("\n"))])
  expect lines_after("94", (110, 30), mixed)[5].starts_with("Mixed multiple of 18 + 4 fits")
  page = lines_after("94\r", (110, 30), mixed)
  expect page.has("··{"O···λ···O".repeat(10)}·· 3") and page.has("{"-·".repeat(47)} ← 1")
  expect lines_after("85a\r", (110, 30), mixed)[1].contains("Closest: 76 (9 fewer) or 94 (9 more).")
}

fn page_of(columns: Size, rows: [Text], keys: Str) -> List<Text> {
  found = dictionary.read_file("test.txt", rows.join("\n"), samples.sample_table())
  lines_after(keys, (columns, 30), samples.dictionary_of(found))
}

test "a remark shows under the chart and in the written rows, and changes nothing else" {
  rows: List<Text> = ["Row 1: k2, yo, k3, yo, k2. (9 sts)", "Row 2: p2tog, p5, p2tog (7 sts)."]
  page = page_of(80, rows, "7\r")
  expect page[1] == "Fits your 7 stitches." and page.has("· · O · · · O · · ← 1")
  expect page.has("Row 1 (RS) uses 7, makes 9") and page.has(rows[0])
  expect page_of(80, rows, "7\rw")[3..5] == rows

  keys = each("7", "7\r", "7\r{up}", "7\rw")
  expect without_counts(page_of(80, rows, keys)) == page_of(80, without_counts(rows), keys)
}

fn without_counts(lines: [Text]) -> List<Text> {
  lines.map(line => line.replace(" (9 sts)", "").replace(" (7 sts)", ""))
}

test "a pattern with remarks can have borders or an adjusting row" {
  rows: List<Text> = [
    "Row 1: k1, *yo, k2tog; rep from * to last st, k1 (keep it loose).",
    "Row 2: p (rest row).",
  ]
  expect page_of(80, rows, "94\r")[1] == "Fits your 94 stitches."
  expect page_of(80, rows, "95\rb")[2]
    == "Worked on 94, with garter borders of 1 on the right and none on the left."
  expect page_of(80, rows, "95\re").has("Row 0 (WS): p47, p2tog, p46.")
}

test "a remark that wraps is shown whole, and a row that refers back shows its own" {
  rows: List<Text> = [
    "Row 1: k2, *p2, k2; rep from * to end (no cables yet, just rib).",
    "Row 2: p2, *k2, p2; rep from * to end. (This is the side that\n  faces in.)",
    "Row 3: As row 1 (change color here).",
    "Row 4: As row 2.",
  ]
  shown = rows.map(row => row.replace("\n ", ""))
  expect page_of(100, rows, "\rw")[3..7] == shown

  picked = each(0..4)
  expect page_of(100, rows, "\r{up.repeat(picked)}")[27] == shown[picked]
}

test "under the chart, a long row gets more than two lines only to show its remark" {
  row = "Row 1: {"k1, yo, k2tog, ".repeat(12)}k1"
  remarked = "{row} (Keep the yarn overs loose.)"
  columns = each(30, 47, 80)
  page = page_of(columns, [remarked], "\r")
  expect page.join(" ").contains(remarked) and page.any(line => line.ends_with("← 1"))
  expect not page_of(columns, [row], "\r").join(" ").contains(row)
}

test "a row with no remark keeps its two lines on a very short screen" {
  expect frame_after("94/feather\r\r{up}{up}", (80, 9)).text().contains("last 2 sts, k2.")
}
