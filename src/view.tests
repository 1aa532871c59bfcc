import unicode
import ./abbreviations { Stitch }
import ./chart { Chart }
import ./design { Design }
import ./dictionary { Dictionary }
import ./page { Layout }
import ./samples
import ./screens {
  Screen, backspace, down, end, frame_after, home, left, lines_after, page_down, page_up, right,
  shows, up,
}

test "at first, every pattern is listed with its widths" {
  expect shows(lines_after(""), "23 patterns 1 flagged")
  expect shows(lines_after(""), "Feather and Fan multiple of 18 + 4")
  expect shows(lines_after(""), "Fir Cone flagged at row 7")
}

test "a stitch count narrows the list to the fits and near misses" {
  expect shows(lines_after("94"), "8 fit 13 near misses 1 further off (hidden) 1 flagged (hidden)")
  expect shows(lines_after("94"), "Feather and Fan multiple of 18 + 4 fits")
  expect shows(lines_after("94"), "Basketweave multiple of 8 + 5 93 (1 fewer)")
  expect ui.highlighted_text(frame_after("94{down}")).contains("Double Rib")
}

test "a narrow list keeps the names, and how each pattern stands" {
  expect lines_after("94", (40, 30)).has("Quatrefoil Eyelets 96 (2 more)")
  expect lines_after("94", (50, 30)).any(line => line.starts_with("Feather and Fan "))
  expect lines_after("94a", (40, 30)).has("Fir Cone flagged")
}

test "a pattern's widths aren't cut short, in the list or on its page" {
  wide =
    samples.dictionary_of([samples.pattern_of("Wide", "Row 1: k101, *k50, p50*\nRow 2: Purl.")])
  expect lines_after("", (130, 30), wide).has("Wide multiple of 100 + 101")
  expect not lines_after("\r", (29, 30), wide)[0].contains("multiple")
}

type Few = Int where 1 <= it <= 25
type Many = Int where 2 <= it <= 4_000

// A pattern for a multiple of `repeat` + `edges`, whose name has some double-width letters.
data Listed { letters: Few, wide_letters: Few, repeat: Many, edges: Many }

fn Listed.name(self) -> Text { "N".repeat(@letters) + "目".repeat(@wide_letters - 1) }
fn Listed.widths(self) -> Text { "multiple of {@repeat} + {@edges}" }
fn Listed.on_one(self) -> Text { "{@repeat + @edges} ({@repeat + @edges - 1} more)" }

fn dictionary_of(drawn: [Listed]) -> Dictionary {
  samples.dictionary_of(
    drawn.map(one => samples.pattern_of(one.name(), "Row 1: sl{one.edges}, *k{one.repeat}*"))
  )
}

fn widest(texts: [Text]) -> Int { texts.map(text => unicode.display_width(text)).max() else 0 }

test "on any screen, names and standings get room first, then whole widths, then techniques" (
  drawn: [Listed; 3],
  size: u8,
) {
  columns = 20 + size % 130
  rows = lines_after("1a", (columns, 30), dictionary_of(drawn))[5..8]
  room = columns - 3  // Less the margins and the scroll bar.
  names = drawn.map(one => one.name()) + ["Pattern"]
  needed = widest(names) + 1 + widest(drawn.map(one => one.on_one()))
  for one in drawn {
    if needed + 1 + one.widths().size <= room {
      expect rows.any(row => row.starts_with("{one.name()} {one.widths()} {one.on_one()}"))
    } else if needed <= room {
      expect rows.has("{one.name()} {one.on_one()}")
    } else {
      expect rows.any(
        row => row.replace("N", "").replace("目", "").trim_prefix("…").trim() == one.on_one()
      )
    }
  }
}

test "on any screen, a pattern's page has its widths whole or not at all" (one: Listed, size: u8) {
  columns = 20 + size % 130
  heading = lines_after("\r", (columns, 30), dictionary_of([one]))[0]
  if columns >= unicode.display_width(one.name()) + one.widths().size + 6 {
    expect heading.starts_with("{one.name()} {one.widths()}")
  } else {
    expect not heading.has('m')
  }
}

test "a shows the rest too" {
  expect not shows(lines_after("94{end}"), "Fir Cone")
    and shows(lines_after("94a{end}"), "Fir Cone flagged at row 7")
}

test "the count can be corrected, and starts afresh after another key" {
  expect shows(lines_after("95{backspace}4"), "Stitches 94_")
  expect shows(lines_after("95{down}12"), "Stitches 12_")
  expect shows(lines_after(each("0", "9{backspace}{backspace}")), "Stitches type a number")
}

test "a fifth digit is refused" {
  expect shows(lines_after("12345"), "Stitches 1234_")
    and shows(lines_after("12345"), "The most is 9999 stitches.")
}

test "the list narrows as a name is typed, and letters and digits aren't shortcuts there" {
  expect shows(lines_after("/qua"), "1 pattern")
    and shows(lines_after("/qua"), "Quatrefoil Eyelets")
  expect shows(lines_after("/lace 9"), "No pattern matches")
  expect shows(lines_after("/LACE\r94"), "Stitches 94_ Techniques all Name LACE")
    and shows(lines_after("/LACE\r94"), "1 fit 2 near misses")
}

test "the arrows move through the list while a name is typed" {
  expect ui.highlighted_text(frame_after("/lace{down}")).contains("Horseshoe Lace")
}

test "Esc clears the name" {
  expect shows(lines_after(each("/lace\x1b", "/lace\r\x1b")), "23 patterns")
}

test "techniques are ticked off in a dialog" {
  expect lines_after("t{down} ").any(line => line.contains("[ ] cables"))
  expect shows(lines_after("t{down} \r"), "20 patterns")
    and not shows(lines_after("t{down} \r"), "Honeycomb")
  expect shows(lines_after("t{down}  \r"), "23 patterns")
  expect shows(lines_after("ta\r"), "4 patterns")
    and shows(lines_after("ta\r"), "Stitches type a number Techniques 0 of 8")
}

test "an empty list says why" {
  expect shows(lines_after("94/plait"), "Nothing fits or comes close.")
}

test "a pattern that fits says so" {
  expect shows(lines_after("94/vine\r\r"), "Vine Lace multiple of 9 + 4 lace.txt")
  expect lines_after("94/vine\r\r")[1] == "Fits your 94 stitches."
  expect lines_after("94/vine\r\r+")[1] == "Fits your 94 stitches. Charted on 103."
}

test "a near miss offers the closest width on each side, and - and + step through the widths" {
  offered = "Doesn't fit 94. Closest: 91 (3 fewer) or 101 (7 more)."
  expect shows(lines_after("94/horse\r\r"), "{offered} Charted on 91.")
  expect shows(lines_after("94/horse\r\r+"), "{offered} Charted on 101.")
  expect shows(lines_after("94/horse\r\r=--"), "{offered} Charted on 81.")
  expect shows(lines_after("9/horse\r\r-"), "Doesn't fit 9. Closest: 11 (2 more). Charted on 11.")
}

test "u takes up the charted width, and the pattern stays selected in the list" {
  expect shows(lines_after("94/lace\r{down}{down}\r+u"), "Fits your 101 stitches.")
  keys = "94/lace\r{down}{down}\r+u\x1b"
  expect shows(lines_after(keys), "Stitches 101")
    and ui.highlighted_text(frame_after(keys)).contains("Horseshoe Lace")
}

test "a flagged pattern opens at its first bad row, with the reason" {
  expect shows(
    lines_after("/fir\r\r"),
    "Flagged at row 7 (line 77): it uses a multiple of 10 + 11, but row 6 makes a",
  )
  expect shows(lines_after("/fir\r\r"), "> Rows 7, 9 and 11: k2tog")
}

test "a pattern whose trouble isn't with a row is flagged too" {
  var screen = Screen.new(samples.dictionary_of([samples.pattern_of("Empty", "Note: To come.")]))
  expect ui.highlighted_text(screen.draw()).contains("flagged")
  screen.press("\r")
  expect screen.draw().text().contains("Flagged: it has no rows.")
}

test "a bad row far down a long pattern is scrolled to" {
  var text = ""
  for number in 1..=80 {
    text.add("Row {number}: k{if number == 60 { 5 } else { 4 }}\n")
  }

  var screen = Screen.new(samples.dictionary_of([samples.pattern_of("Long", text)]))
  screen.press("\r")
  _ = screen.draw()
  screen.session.advance(10ms)
  expect screen.draw().text().contains("> Row 60: k5")
}

test "the chart repeats across the row, with its brackets and stitch numbers" {
  expect frame_after("17/razor\r\r").text().lines()[3..7].map(line => line.trim_end()) == [
    " 2   · · · · · · · · · · · · · · · · ·",
    "     · O · · λ · · O · O · · λ · · O ·  ← 1",
    "     └─────────────┘ └─────────────┘",
    "     17            10                1",
  ]
}

test "a chart that's wider than the screen scrolls to both of its edges, and no further" {
  repeat = "///·O·O·O·O·O·O///"
  expect lines_after("94/feather\r\r{right}")[4].ends_with("{repeat}{repeat}·· 3")
  expect shows(lines_after("94/feather\r\r"), "« 70 60")
  expect shows(lines_after("94/feather\r\r{each(home, left.repeat(9))}"), "··{repeat}{repeat}")
  expect shows(lines_after("94/feather\r\r{home}"), "94 90 80 70 60 50 40 30 »")
  expect shows(lines_after("94/feather\r\r{left.repeat(9)}{right}"), "« 77 70")
}

test "the selected row is written out, with its arithmetic" {
  expect shows(
    lines_after("94/feather\r\r{up}{up}"),
    "Row 3 (RS) uses 2 + 5 repeats of 18 + 2 = 94, makes 94",
  )
  expect shows(lines_after("94/feather\r\r{up}{up}"), "Row 3: k2, *(k2tog) 3 times")
  expect shows(
    lines_after("17/blue\r\r{up.repeat(4)}"),
    "Row 5 (RS) uses 2 + 5 repeats of 3 = 17, makes 27",
  )
  expect shows(lines_after("/plait\r\r{up.repeat(20)}"), "Row 8 (WS) uses 13, makes 13")
}

test "w shows the written pattern in place of the chart" {
  expect shows(lines_after("/feather\r\rw"), "Note: The cast-on edge")
    and not shows(lines_after("/feather\r\rww"), "Note:")
}

test "markers show in the written rows, but not in the chart or its key" {
  text = "Row 1: k2, pm, *yo, k2tog; rep from * to last 2 sts, pm, k2.\nRow 2: Purl."
  marked = samples.dictionary_of([samples.pattern_of("Mesh", text)])
  unmarked = samples.dictionary_of([samples.pattern_of("Mesh", text.replace("pm, ", ""))])
  page = lines_after("94\r", (110, 30), marked)
  expect page[1] == "Fits your 94 stitches."
  expect page.map(line => line.replace("pm, ", "")) == lines_after("94\r", (110, 30), unmarked)
  expect lines_after(each("94\r", "94\rw"), (110, 30), marked).has(Text(text.lines()[0]))
}

test "a rib under a lace is listed, offered and charted on the widths where they meet" {
  lines = [
    "Multiple of 18 + 4",
    "Rows 1 and 2: *k1, p1*",
    "Row 3: k2, *yo, k3, sk2p, k3, yo; rep from * to last 2 sts, k2.",
    "Row 4: Purl.",
    "Repeat rows 3-4.",
  ]
  mixed = samples.dictionary_of([samples.pattern_of("Mixed", lines.join("\n"))])
  expect lines_after("94", (110, 30), mixed)[5].starts_with("Mixed multiple of 18 + 4 fits")
  page = lines_after("94\r", (110, 30), mixed)
  expect page.has("··{"O···λ···O".repeat(10)}·· 3") and page.has("{"-·".repeat(47)} ← 1")
  expect lines_after("85a\r", (110, 30), mixed)[1].contains("Closest: 76 (9 fewer) or 94 (9 more).")
}

// The lines of a screen that has room for a chart of 160 stitches, at one character each.
fn wide(keys: Str, take patterns: Dictionary = Dictionary.sample()) -> List<Text> {
  lines_after(keys, (180, 30), patterns)
}

// The sample's patterns, with a table that has lost these abbreviations.
fn sample_without(names: [Str]) -> Dictionary {
  lines = ["k,1,1", "p,1,1", "m1,0,1", "m1p,0,1", "k2tog,2,1", "p2tog,2,1"]
  kept = lines.filter(line => not names.has(line.cut(',').0))
  Dictionary.of(Dictionary.sample().patterns, samples.table_of(kept.join("\n")))
}

const horseshoe = "94/horse\r\r"

test "b works a near miss between garter borders, and it still doesn't fit" {
  page = wide("{horseshoe}b")
  expect page[1].starts_with("Doesn't fit 94.")
  expect page[2] == "Worked on 91, with garter borders of 2 on the right and 1 on the left."
  expect page.has("2 -┃{"·".repeat(91)}┃--")
  expect page.has("Row 1 (RS) uses 2 + 1 + 9 repeats of 10 + 1 = 94, makes 94")
  expect shows(page, "94 90 80")
  expect wide("{horseshoe}bw")[4..7] == [
    "RS rows start with k2 and end with k1.",
    "WS rows start with k1 and end with k2.",
    "Row 1 (RS): k1, *yo, k3, sk2p, k3, yo, k1; rep from * to end.",
  ]
}

test "with borders, - and + step through the widths, but never past the count" {
  expect wide("{horseshoe}b-")[2]
    == "Worked on 81, with garter borders of 7 on the right and 6 on the left."
  expect wide("{horseshoe}b-{each("++", "==")}") == wide("{horseshoe}b")
  expect wide("{horseshoe}+++b") == wide("{horseshoe}b")
}

test "a second b gives stockinette, and a third gives none" {
  expect wide("{horseshoe}b-++b").has("2 ·┃{"·".repeat(91)}┃··")
  expect wide("{horseshoe}b-++bb") == wide(horseshoe)
}

test "borders take the pattern down to the count, and add nothing on the count itself" {
  expect wide("94/quat\r\rb")[2]
    == "Worked on 88, with garter borders of 3 on the right and 3 on the left."
  expect wide("94a/plait\r\rb")[2]
    == "Worked on 13, with garter borders of 41 on the right and 40 on the left."
  expect wide("94a/plait\r\rb").has("Row 1 (RS) uses 41 + 13 + 40 = 94, makes 94")
  expect wide("94/feather\r\r{each("b", "+b")}")[..29] == wide("94/feather\r\r")[..29]
  expect wide("94/feather\r\rb-")[2]
    == "Worked on 76, with garter borders of 9 on the right and 9 on the left."
}

test "borders are refused if the pattern is always wider than the count" {
  page = wide("12/plait\r\rb")
  expect page[2] == "No borders: the pattern's narrowest width is 13."
  expect page.has("Row 1 (RS) uses 13, makes 13")
  expect wide("9/horse\r\r+b+-")[1..3] == [
    "Doesn't fit 9. Closest: 11 (2 more). Charted on 11.",
    "No borders: the pattern's narrowest width is 11.",
  ]
}

test "borders are refused without their stitch, and the choice stays on" {
  expect wide("{horseshoe}bb{each("", "-")}", sample_without(["p"]))[2]
    == "No borders: p isn't in the table of abbreviations."
  expect not shows(wide("94/feather\r\rb", sample_without(["k"])), "No borders")
}

test "a row's numbers count its borders, in the order that they're worked" {
  expect wide("94/blue\r\rb")[2]
    == "Worked on 92, with garter borders of 1 on the right and 1 on the left."
  expect wide("94/blue\r\rb{up.repeat(4)}").any(line => line.ends_with("= 94, makes 154"))
  expect wide("94/blue\r\rb{up.repeat(6)}").any(line => line.ends_with("= 154, makes 94"))

  rope = wide("95/rope\r\rb")
  expect rope[2] == "Worked on 94, with garter borders of 1 on the right and none on the left."
  expect rope.has("Row 1 (WS) uses 2 + 23 repeats of 4 + 1 = 95, makes 141")
  expect rope.has("1 → --{"·M·M--".repeat(23)}┃-")
}

test "dividers take no stitch's place, in a narrow chart or a scrolled one" {
  expect frame_after("12/razor\r\rb").text().lines()[4..8].map(line => line.trim_end()) == [
    " 2   - ┃ · · · · · · · · · ┃ - -",
    "     · ┃ · O · · λ · · O · ┃ · ·  ← 1",
    "         └─────────────┘",
    "     12    10                  1",
  ]
  expect shows(lines_after("{horseshoe}b"), "2 {"·".repeat(66)}┃--")
  expect shows(lines_after("{horseshoe}b{home}"), "2 -┃{"·".repeat(67)}")
}

test "u, or leaving the pattern, turns borders off" {
  expect wide("{horseshoe}bu") == wide("91/horse\r\r")
  expect wide("{horseshoe}b\x1b\r") == wide(horseshoe)
  expect wide("94/feather\r\rbu-") == wide("94/feather\r\r-")
}

test "b and e do nothing with no count, or in a flagged pattern" {
  opened = each("/horse\r\r", "94a/fir\r\r")
  expect wide("{opened}{each("b", "e")}") == wide(opened)
}

test "e adds a row 0 that takes the count to the charted width" {
  page = wide("{horseshoe}e")
  expect page[1].starts_with("Doesn't fit 94.")
  expect page[2] == "Worked on 91, after 3 decreases in row 0."
  expect page.has("0 → {"{"·".repeat(22)}/".repeat(3)}{"·".repeat(22)}")
  expect page.has("Row 0 (WS) uses 94, makes 91")
  expect page.has("Row 0 (WS): (p22, p2tog) 3 times, p22.")
  expect wide("{horseshoe}{each("ew", "we")}")[4] == "Row 0 (WS): (p22, p2tog) 3 times, p22."

  wider = wide("{horseshoe}e+")
  expect wider[2] == "Worked on 101, after 7 increases in row 0."
  expect wider.has("Row 0 (WS) uses 94, makes 101")
  expect wider.has("Row 0 (WS): (p12, m1p) 6 times, p11, m1p, p11.")
  expect shows(wide("{horseshoe}e+w"), "m1p: lift the bar")
}

test "borders and an adjusting row turn each other off, and u or leaving turns both off" {
  expect wide("{horseshoe}e+b") == wide("{horseshoe}b")
  expect wide("{horseshoe}bbe") == wide("{horseshoe}e")
  expect wide("{horseshoe}{each("e+bu", "eu")}") == wide("91/horse\r\r")
  expect wide("{horseshoe}{each("ee", "bee", "e\x1b\r")}") == wide(horseshoe)
}

test "the picked row stays picked as row 0 comes and goes" {
  expect shows(wide("{horseshoe}{up}{up}{each("e", "ee", "e+", "eb")}"), "Row 3 (RS) uses")
  expect shows(wide("{horseshoe}e{up}{each("", "e")}"), "Row 1 (RS): k1, *yo")
  expect shows(wide("{horseshoe}e{up.repeat(9)}{each("", "e")}"), "Row 8 (WS) uses")
  expect shows(wide("{horseshoe}{up}e{down}{down}"), "Row 0 (WS) uses")
}

test "an adjusting row that needs an unticked technique is shown, with a warning" {
  increased = "Row 0 (RS): k32, m1, k31, m1, k31."
  known = wide("94/quat\r\re")
  expect known.has(increased) and known.has("Row 0 (RS) uses 94, makes 96")
  expect not shows(known, "Warning")

  keys = "t{down.repeat(4)} \r94/quat\r\re"
  expect wide(keys).has(increased)
  expect wide(keys)[3] == "Warning: row 0 needs increases, which you haven't ticked."

  narrower = wide("{keys}-")
  expect narrower.has("Row 0 (RS): (k12, k2tog) 5 times, k11, k2tog, k11.")
  expect narrower.has("Row 0 (RS) uses 94, makes 88") and not shows(narrower, "Warning")
}

test "it can need a technique that no pattern does" {
  rib = samples.dictionary_of([samples.pattern_of("Rib", "Row 1: *k2, p2*")])
  expect lines_after("7\re", (80, 30), rib).has("Row 0 (WS): p4, m1p, p3.")
}

test "an adjusting row is refused if it has no room, and isn't added on the count itself" {
  expect wide("7a/plait\r\re").has("Row 0 (WS): (p1, m1p) 6 times, p1.")
  expect wide("19a/plait\r\re").has("Row 0 (WS): (p1, p2tog) 6 times, p1.")
  expect wide("13/plait\r\re")[..29] == wide("13/plait\r\r")[..29]

  (count, changes) = each((6, "increases"), (20, "decreases"))
  page = wide("{count}a/plait\r\re")
  expect page[2] == "No adjusting row: there's no room for 7 {changes} in {count} stitches."
  expect page[3..15] == wide("{count}a/plait\r\r")[2..14]
}

test "a row that's drawn twice still has one row 0" {
  page = wide("94/seed\r\re")
  expect page.has("Row 0 (WS): p46, p2tog, p46.")
  expect page[4].starts_with("1 ") and page[5].ends_with(" 1") and page[6].starts_with("0 → ")
  expect page[7].starts_with("└┘")
}

test "after a refusal for a missing stitch, another width can be tried" {
  lacking = sample_without(["p2tog", "m1p"])
  expect wide("{horseshoe}e", lacking)[2]
    == "No adjusting row: p2tog isn't in the table of abbreviations."
  expect wide("{horseshoe}e+", lacking).has("Row 0 (WS): (p12, m1) 6 times, p11, m1, p11.")
}

fn page_of(columns: Size, rows: [Text], keys: Str) -> List<Text> {
  found = dictionary.read_file("test.txt", rows.join("\n"), samples.sample_table())
  lines_after(keys, (columns, 30), samples.dictionary_of(found))
}

test "a remark shows under the chart and in the written rows, and changes nothing else" {
  rows: List<Text> = ["Row 1: k2, yo, k3, yo, k2. (9 sts)", "Row 2: p2tog, p5, p2tog (7 sts)."]
  page = page_of(80, rows, "7\r")
  expect page[1] == "Fits your 7 stitches." and page.has("· · O · · · O · · ← 1")
  expect page.has("Row 1 (RS) uses 7, makes 9") and page.has(rows[0])
  expect page_of(80, rows, "7\rw")[3..5] == rows

  keys = each("7", "7\r", "7\r{up}", "7\rw")
  expect without_counts(page_of(80, rows, keys)) == page_of(80, without_counts(rows), keys)
}

fn without_counts(lines: [Text]) -> List<Text> {
  lines.map(line => line.replace(" (9 sts)", "").replace(" (7 sts)", ""))
}

test "a pattern with remarks can have borders or an adjusting row" {
  rows: List<Text> = [
    "Row 1: k1, *yo, k2tog; rep from * to last st, k1 (keep it loose).",
    "Row 2: p (rest row).",
  ]
  expect page_of(80, rows, "94\r")[1] == "Fits your 94 stitches."
  expect page_of(80, rows, "95\rb")[2]
    == "Worked on 94, with garter borders of 1 on the right and none on the left."
  expect page_of(80, rows, "95\re").has("Row 0 (WS): p47, p2tog, p46.")
}

test "a remark that wraps is shown whole, and a row that refers back shows its own" {
  rows: List<Text> = [
    "Row 1: k2, *p2, k2; rep from * to end (no cables yet, just rib).",
    "Row 2: p2, *k2, p2; rep from * to end. (This is the side that\n  faces in.)",
    "Row 3: As row 1 (change color here).",
    "Row 4: As row 2.",
  ]
  shown = rows.map(row => row.replace("\n ", ""))
  expect page_of(100, rows, "\rw")[3..7] == shown

  picked = each(0..4)
  expect page_of(100, rows, "\r{up.repeat(picked)}")[27] == shown[picked]
}

test "under the chart, a long row gets more than two lines only to show its remark" {
  row = "Row 1: {"k1, yo, k2tog, ".repeat(12)}k1"
  remarked = "{row} (Keep the yarn overs loose.)"
  columns = each(30, 47, 80)
  page = page_of(columns, [remarked], "\r")
  expect page.join(" ").contains(remarked) and page.any(line => line.ends_with("← 1"))
  expect not page_of(columns, [row], "\r").join(" ").contains(row)
}

test "a row with no remark keeps its two lines on a very short screen" {
  expect frame_after("94/feather\r\r{up}{up}", (80, 9)).text().contains("last 2 sts, k2.")
}

const all_keys = [
  "9",
  "4",
  "0",
  "\r",
  "\r",
  "\x1b",
  "/",
  "a",
  "t",
  " ",
  "u",
  "b",
  "e",
  "w",
  "+",
  "-",
  up,
  down,
  left,
  right,
  home,
  backspace,
  page_up,
  page_down,
]

type Step = press(u8) | resize(columns: u8, rows: u8)

test "whatever is pressed, on any screen, a chart is of a width that fits" (steps: [Step]) {
  var screen = Screen.new(Dictionary.sample())
  for step in steps.first_items(40) {
    match step {
      :press(choice) => screen.press(all_keys[choice % all_keys.size])
      :resize(columns, rows) => screen.session.resize((columns % 130, rows % 40))
    }

    _ = screen.draw()
    if screen.app.mode is :reading(page) and page.layout is some(layout) {
      expect screen.app.dictionary.patterns[page.at].widths() is some(widths)
        and widths.has(layout.width)
    }
  }
}

// Each row's stitches as they're charted, from right to left.
fn charted_stitches(chart: Chart) -> List<List<Frozen<Stitch>>> {
  chart.rows.map(row => {
    squares = chart.squares(row, 0, chart.columns).filter_map(square => square?.stitch)
    var stitches = List<Frozen<Stitch>>(), at = 0
    while squares.get(at) is some(stitch) {
      stitches.push(stitch)
      at += max(stitch.tally.makes, 1)
    }

    stitches
  })
}

// Knits the chart's squares from her needle, and compares them with the pattern by itself.
fn expect_worked_on(count: Int, layout: Layout, design: Design) {
  chart = layout.chart.value
  var rows = charted_stitches(chart), on_needle = count
  for at, stitches in rows {
    expect stitches.sum(stitch => Int(stitch.tally.uses)) == on_needle
    expect chart.uses(chart.rows[at]) == on_needle
    on_needle = stitches.sum(stitch => Int(stitch.tally.makes))
    expect chart.makes(chart.rows[at]) == on_needle
  }

  if layout.choice?.remedy == :adjusting_row {
    if count != layout.width { _ = rows.remove(0) }
  } else {
    left_border = (count - layout.width) / 2
    right_border = count - layout.width - left_border
    rows = rows.map(stitches => copy stitches[right_border..stitches.size - left_border])
  }

  expect rows == charted_stitches(Chart.new(design, layout.width))
}

const page_keys = ["b", "b", "e", "e", "+", "-", "-", "u", "w", up, down, left, home]

test "whatever is pressed in a pattern, borders or row 0 work it on exactly the count" (
  count: u8,
  choice: u8,
  steps: [Step],
) {
  var screen = Screen.new(Dictionary.sample())
  screen.app.query.stitches = 1 + count % 120
  screen.app.open(choice % screen.app.dictionary.patterns.size)
  for step in steps.first_items(20) {
    match step {
      :press(key) => screen.press(page_keys[key % page_keys.size])
      :resize(columns, rows) => screen.session.resize((columns % 130, rows % 40))
    }

    _ = screen.draw()
    :reading(page) = screen.app.mode else panic("none of the keys leaves the pattern")
    :sound(design, _) = screen.app.dictionary.patterns[page.at].verdict else continue
    layout = page.layout else panic("a sound pattern has a layout")
    if layout.choice is not none and layout.refusal is none {
      expect_worked_on(screen.app.query.stitches else panic("she gave a count"), layout, design)
    } else {
      expect layout.chart.value == Chart.new(design, layout.width)
    }
  }
}

test "the key has each symbol in the chart, and the written pattern explains each stitch" {
  key = lines_after("/blue\r\r").join("\n").replace("\u{a0}", " ")
  expect key.contains("- p, k on WS · k, p on WS O yo Λ s2kp ░ no stitch")
  expect shows(
    lines_after("/blue\r\rw"),
    "s2kp: slip 2 together, knit 1, pass both over (uses 3, makes 1)",
  )
}
