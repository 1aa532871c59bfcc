// Borders and adjusting rows, as she chooses them on a pattern's page.
import ./abbreviations { Stitch }
import ./chart { Chart }
import ./design { Design }
import ./dictionary { Dictionary }
import ./page { Layout }
import ./samples
import ./screens { Screen, Step, down, home, left, lines_after, shows, up }

// The lines of a screen that has room for a chart of 160 stitches, at one character each.
fn wide(keys: Str, take patterns: Dictionary = Dictionary.sample()) -> List<Text> {
  lines_after(keys, (180, 30), patterns)
}

// The sample's patterns, with a table that has lost these abbreviations.
fn sample_without(names: [Str]) -> Dictionary {
  lines = ["k,1,1", "p,1,1", "m1,0,1", "m1p,0,1", "k2tog,2,1", "p2tog,2,1"]
  kept = lines.filter(line => not names.has(line.cut(',').0))
  Dictionary.of(Dictionary.sample().patterns, samples.table_of(kept.join("\n")))
}

const horseshoe = "94/horse\r\r"

test "b works a near miss between garter borders, and it still doesn't fit" {
  page = wide("{horseshoe}b")
  expect page[1].starts_with("Doesn't fit 94.")
  expect page[2] == "Worked on 91, with garter borders of 2 on the right and 1 on the left."
  expect page.has("2 -┃{"·".repeat(91)}┃--")
  expect page.has("Row 1 (RS) uses 2 + 1 + 9 repeats of 10 + 1 = 94, makes 94")
  expect shows(page, "94 90 80")
  expect wide("{horseshoe}bw")[4..7] == [
    "RS rows start with k2 and end with k1.",
    "WS rows start with k1 and end with k2.",
    "Row 1 (RS): k1, *yo, k3, sk2p, k3, yo, k1; rep from * to end.",
  ]
}

test "with borders, - and + step through the widths, but never past the count" {
  expect wide("{horseshoe}b-")[2]
    == "Worked on 81, with garter borders of 7 on the right and 6 on the left."
  expect wide("{horseshoe}b-{each("++", "==")}") == wide("{horseshoe}b")
  expect wide("{horseshoe}+++b") == wide("{horseshoe}b")
}

test "a second b gives stockinette, and a third gives none" {
  expect wide("{horseshoe}b-++b").has("2 ·┃{"·".repeat(91)}┃··")
  expect wide("{horseshoe}b-++bb") == wide(horseshoe)
}

test "borders take the pattern down to the count, and add nothing on the count itself" {
  expect wide("94/quat\r\rb")[2]
    == "Worked on 88, with garter borders of 3 on the right and 3 on the left."
  expect wide("94a/plait\r\rb")[2]
    == "Worked on 13, with garter borders of 41 on the right and 40 on the left."
  expect wide("94a/plait\r\rb").has("Row 1 (RS) uses 41 + 13 + 40 = 94, makes 94")
  expect wide("94/feather\r\r{each("b", "+b")}")[..29] == wide("94/feather\r\r")[..29]
  expect wide("94/feather\r\rb-")[2]
    == "Worked on 76, with garter borders of 9 on the right and 9 on the left."
}

test "borders are refused if the pattern is always wider than the count" {
  page = wide("12/plait\r\rb")
  expect page[2] == "No borders: the pattern's narrowest width is 13."
  expect page.has("Row 1 (RS) uses 13, makes 13")
  expect wide("9/horse\r\r+b+-")[1..3] == [
    "Doesn't fit 9. Closest: 11 (2 more). Charted on 11.",
    "No borders: the pattern's narrowest width is 11.",
  ]
}

test "borders are refused without their stitch, and the choice stays on" {
  expect wide("{horseshoe}bb{each("", "-")}", sample_without(["p"]))[2]
    == "No borders: p isn't in the table of abbreviations."
  expect not shows(wide("94/feather\r\rb", sample_without(["k"])), "No borders")
}

test "a row's numbers count its borders, in the order that they're worked" {
  expect wide("94/blue\r\rb")[2]
    == "Worked on 92, with garter borders of 1 on the right and 1 on the left."
  expect wide("94/blue\r\rb{up.repeat(4)}").any(line => line.ends_with("= 94, makes 154"))
  expect wide("94/blue\r\rb{up.repeat(6)}").any(line => line.ends_with("= 154, makes 94"))

  rope = wide("95/rope\r\rb")
  expect rope[2] == "Worked on 94, with garter borders of 1 on the right and none on the left."
  expect rope.has("Row 1 (WS) uses 2 + 23 repeats of 4 + 1 = 95, makes 141")
  expect rope.has("1 → --{"·M·M--".repeat(23)}┃-")
}

test "u, or leaving the pattern, turns borders off" {
  expect wide("{horseshoe}bu") == wide("91/horse\r\r")
  expect wide("{horseshoe}b\x1b\r") == wide(horseshoe)
  expect wide("94/feather\r\rbu-") == wide("94/feather\r\r-")
}

test "b and e do nothing with no count, or in a flagged pattern" {
  opened = each("/horse\r\r", "94a/fir\r\r")
  expect wide("{opened}{each("b", "e")}") == wide(opened)
}

test "e adds a row 0 that takes the count to the charted width" {
  page = wide("{horseshoe}e")
  expect page[1].starts_with("Doesn't fit 94.")
  expect page[2] == "Worked on 91, after 3 decreases in row 0."
  expect page.has("0 → {"{"·".repeat(22)}/".repeat(3)}{"·".repeat(22)}")
  expect page.has("Row 0 (WS) uses 94, makes 91")
  expect page.has("Row 0 (WS): (p22, p2tog) 3 times, p22.")
  expect wide("{horseshoe}{each("ew", "we")}")[4] == "Row 0 (WS): (p22, p2tog) 3 times, p22."

  wider = wide("{horseshoe}e+")
  expect wider[2] == "Worked on 101, after 7 increases in row 0."
  expect wider.has("Row 0 (WS) uses 94, makes 101")
  expect wider.has("Row 0 (WS): (p12, m1p) 6 times, p11, m1p, p11.")
  expect shows(wide("{horseshoe}e+w"), "m1p: lift the bar")
}

test "borders and an adjusting row turn each other off, and u or leaving turns both off" {
  expect wide("{horseshoe}e+b") == wide("{horseshoe}b")
  expect wide("{horseshoe}bbe") == wide("{horseshoe}e")
  expect wide("{horseshoe}{each("e+bu", "eu")}") == wide("91/horse\r\r")
  expect wide("{horseshoe}{each("ee", "bee", "e\x1b\r")}") == wide(horseshoe)
}

test "the picked row stays picked as row 0 comes and goes" {
  expect shows(wide("{horseshoe}{up}{up}{each("e", "ee", "e+", "eb")}"), "Row 3 (RS) uses")
  expect shows(wide("{horseshoe}e{up}{each("", "e")}"), "Row 1 (RS): k1, *yo")
  expect shows(wide("{horseshoe}e{up.repeat(9)}{each("", "e")}"), "Row 8 (WS) uses")
  expect shows(wide("{horseshoe}{up}e{down}{down}"), "Row 0 (WS) uses")
}

test "an adjusting row that needs an unticked technique is shown, with a warning" {
  increased = "Row 0 (RS): k32, m1, k31, m1, k31."
  known = wide("94/quat\r\re")
  expect known.has(increased) and known.has("Row 0 (RS) uses 94, makes 96")
  expect not shows(known, "Warning")

  keys = "t{down.repeat(4)} \r94/quat\r\re"
  expect wide(keys).has(increased)
  expect wide(keys)[3] == "Warning: row 0 needs increases, which you haven't ticked."

  narrower = wide("{keys}-")
  expect narrower.has("Row 0 (RS): (k12, k2tog) 5 times, k11, k2tog, k11.")
  expect narrower.has("Row 0 (RS) uses 94, makes 88") and not shows(narrower, "Warning")
}

test "an adjusting row can need a technique that no pattern does" {
  rib = samples.dictionary_of([samples.pattern_of("Rib", "Row 1: *k2, p2*")])
  expect lines_after("7\re", (80, 30), rib).has("Row 0 (WS): p4, m1p, p3.")
}

test "an adjusting row is refused if it has no room, and isn't added on the count itself" {
  expect wide("7a/plait\r\re").has("Row 0 (WS): (p1, m1p) 6 times, p1.")
  expect wide("19a/plait\r\re").has("Row 0 (WS): (p1, p2tog) 6 times, p1.")
  expect wide("13/plait\r\re")[..29] == wide("13/plait\r\r")[..29]

  (count, changes) = each((6, "increases"), (20, "decreases"))
  page = wide("{count}a/plait\r\re")
  expect page[2] == "No adjusting row: there's no room for 7 {changes} in {count} stitches."
  expect page[3..15] == wide("{count}a/plait\r\r")[2..14]
}

test "a row that's drawn twice still has one row 0" {
  page = wide("94/seed\r\re")
  expect page.has("Row 0 (WS): p46, p2tog, p46.")
  expect page[4].starts_with("1 ") and page[5].ends_with(" 1") and page[6].starts_with("0 → ")
  expect page[7].starts_with("└┘")
}

test "after a refusal for a missing stitch, another width can be tried" {
  lacking = sample_without(["p2tog", "m1p"])
  expect wide("{horseshoe}e", lacking)[2]
    == "No adjusting row: p2tog isn't in the table of abbreviations."
  expect wide("{horseshoe}e+", lacking).has("Row 0 (WS): (p12, m1) 6 times, p11, m1, p11.")
}

// Each row's stitches as they're charted, from right to left.
fn charted_stitches(chart: Chart) -> List<List<Frozen<Stitch>>> {
  chart.rows.map(row => {
    squares = chart.squares(row, 0, chart.columns).filter_map(square => square?.stitch)
    var stitches = List<Frozen<Stitch>>(), at = 0
    while squares.get(at) is some(stitch) {
      stitches.push(stitch)
      at += max(stitch.tally.makes, 1)
    }

    stitches
  })
}

// Knits the chart's squares from her needle, and compares them with the pattern by itself.
fn expect_worked_on(count: Int, layout: Layout, design: Design) {
  chart = layout.chart.value
  var rows = charted_stitches(chart), on_needle = count
  for at, stitches in rows {
    expect stitches.sum(stitch => Int(stitch.tally.uses)) == on_needle
    expect chart.uses(chart.rows[at]) == on_needle
    on_needle = stitches.sum(stitch => Int(stitch.tally.makes))
    expect chart.makes(chart.rows[at]) == on_needle
  }

  if layout.choice?.remedy == :adjusting_row {
    if count != layout.width { _ = rows.remove(0) }
  } else {
    left_border = (count - layout.width) / 2
    right_border = count - layout.width - left_border
    rows = rows.map(stitches => copy stitches[right_border..stitches.size - left_border])
  }

  expect rows == charted_stitches(Chart.new(design, layout.width))
}

const page_keys = ["b", "b", "e", "e", "+", "-", "-", "u", "w", up, down, left, home]

test "whatever is pressed in a pattern, borders or row 0 work it on exactly the count" (
  count: u8,
  choice: u8,
  steps: [Step],
) {
  var screen = Screen.new(Dictionary.sample())
  screen.app.query.stitches = 1 + count % 120
  screen.app.open(choice % screen.app.dictionary.patterns.size)
  for step in steps.first_items(20) {
    screen.take_step(step, page_keys)
    :reading(page) = screen.app.mode else panic("none of the keys leaves the pattern")
    :sound(design, _) = screen.app.dictionary.patterns[page.at].verdict else continue
    layout = page.layout else panic("a sound pattern has a layout")
    if layout.choice is not none and layout.refusal is none {
      expect_worked_on(screen.app.query.stitches else panic("she gave a count"), layout, design)
    } else {
      expect layout.chart.value == Chart.new(design, layout.width)
    }
  }
}
