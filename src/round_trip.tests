// Draws a pattern, writes its file in the ways that README.md allows, and reads that back.
import random { Rng }
import ./abbreviations { Side }
import ./dictionary
import ./drawn_rows {
  DrawnRow, draw_plain_row, draw_row, drawn_table, names_in, one_of, with_remark,
}
import ./fit { Shape, Tally }
import ./knitting_model
import ./multiple { Multiple }
import ./pattern { Pattern }

// A mistake in writing a row down. Miscounts are in the rows themselves.
type Slip = unknown_stitch | left_out | given_twice | bad_label | no_colon

// Rows count from 0 here. If none is repeated, they're all setup rows.
data Drawn {
  rows: List<DrawnRow>,
  setup_rows: Size,
  first_side: Side,
  stated: Multiple?,
  slip: (Size, Slip)?,
}

fn draw(edit rng: Rng) -> Drawn {
  (edges, repeat) = (rng.below(6), 2 * (1 + rng.below(5)))
  var rows = List<DrawnRow>()
  for row in 0..1 + rng.below(12) {
    next = match rng.below(6) {
      0 => draw_plain_row(edit rng)
      1 | 2 if row >= 2 => copy rows[row - 2]
      3 if row >= 1 => copy rows[row - 1]
      else => {
        shape = draw_shape(edit rng, edges, repeat)
        draw_row(edit rng, shape)
      }
    }

    rows.push(next)
  }

  Drawn {
    setup_rows: [0, rng.below(rows.size), rows.size][rng.below(3)],
    first_side: Side.all[rng.below(2)],
    stated: if rng.below(3) == 0 {
      Multiple { repeat: repeat * [1, 2, repeat + 1][rng.below(3)], edges }
    } else {
      none
    },
    slip: if rng.below(4) == 0 {
      (rng.below(rows.size), Slip.all[rng.below(Slip.all.size)])
    } else {
      none
    },
    rows,
  }
}

// Most rows suit a multiple of `repeat` + `edges`, so that many patterns pass.
fn draw_shape(edit rng: Rng, edges: Int, repeat: Int) -> Shape {
  (edge_counts, repeat_counts) = match rng.below(20) {
    0 => ((edges + 1, edges + 1), (repeat, repeat))
    1 => ((edges, edges + 1), (repeat, repeat))
    2 => ((edges, edges), (repeat + 1, repeat + 1))
    3 => ((edges, edges), (repeat, repeat - 1))
    4 => ((edges + 2 * repeat, edges + 2 * repeat), (0, 0))
    5..=7 => ((edges + repeat, edges + repeat), (repeat, repeat))
    8..=10 => ((edges, edges), (repeat / 2, repeat / 2))
    else => ((edges, edges), (repeat, repeat))
  }

  (uses, makes) = repeat_counts
  Shape {
    edges: Tally { uses: edge_counts.0, makes: edge_counts.1 },
    repeat: if uses > 0 { Tally { uses, makes } } else { none },
  }
}

fn Drawn.side_label(self, row: Int) -> Str {
  if (row % 2 == 0) == (@first_side is :right_side) { "RS" } else { "WS" }
}

// A line of the file, and the rows that it gives. One that `hides` is put under a note of its own.
data Written { text: Text, rows: List<Int> = [], hides: Bool = false }

fn Drawn.write(self, edit rng: Rng) -> List<Written> {
  ending = @write_ending(edit rng)
  var lines: List<Written> = [
    Written { text: ending },
    Written {
      text: one_of(edit rng, [
        "",
        "Note: Row 1: k3, drop",
        "Note: An old pattern: go slowly",
        "# Row 1: k3",
      ]),
    },
  ]

  if @stated is some(given) {
    plus = one_of(edit rng, ["+", "sts plus"])
    lines.push(Written { text: "Multiple of {given.repeat} {plus} {given.edges}" })
  }

  var unwritten = List.filled_by(@rows.size, row => Int(row))
  if @slip is some((row, slip)) {
    _ = unwritten.remove(row)
    lines.append(@write_slip(edit rng, row, slip))
  }

  while not unwritten.is_empty() {
    // Unless the last row is named, "all WS rows" ends at the even row after the numbered ones.
    can_fill = ending.starts_with("Rep")
      or (@rows.size % 2 == 0 and not lines.any(line => line.text.contains("and all")))
    has_remark = rng.below(3) == 0
    line =
      @write_line(edit rng, unwritten, can_fill and @slip is not some((_, :left_out)), has_remark)
    unwritten.retain(row => not line.rows.has(row))
    lines.push(line)
  }

  rng.shuffle(edit lines)
  lines
}

fn Drawn.write_ending(self, edit rng: Rng) -> Text {
  // Nothing else would show that the last row had been left out.
  if @slip == (@rows.size - 1, :left_out) { return "Repeat rows 1-{@rows.size}" }
  if @setup_rows == @rows.size { return one_of(edit rng, ["Do not repeat", "do not repeat."]) }
  if @setup_rows == 0 and rng.below(2) == 0 { return "" }

  span = "{@setup_rows + 1}-{@rows.size}"
  one_of(edit rng, ["Repeat rows {span}", "Rep rows {span} for pattern."])
}

const bad_labels: List<Text> = [
  "Row N (dec):",
  "Row N and all even rows:",
  "Rwo N:",
  "RN:",
  "Row N.",
  "Roe N:",
  "Row#N:",
]

fn Drawn.write_slip(self, edit rng: Rng, row: Size, slip: Slip) -> List<Written> {
  stitches = @rows[row].write(edit rng)
  text = "Row {row + 1}: {stitches.trim_suffix(".")}"
  match slip {
    :unknown_stitch => [Written { text: "{text}, k7tog", rows: [row] }]
    :left_out => []
    :given_twice => List.filled(2, Written { text, rows: [row] })
    :bad_label => {
      label = one_of(edit rng, bad_labels).replace("N", "{row + 1}")
      [Written { text: "{label} {stitches}", rows: [row] }]
    }
    :no_colon => {
      has_remark = rng.below(3) == 0
      later = List.filled_by(@rows.size - row, at => row + at)
      line = @write_line(edit rng, later, can_fill: true, has_remark: has_remark)
      [Written { text: line.text.replace(":", ""), rows: [row], hides: true }]
    }
  }
}

// Writes the first of the unwritten rows, along with some of the others that are just like it.
fn Drawn.write_line(
  self,
  edit rng: Rng,
  unwritten: [Int],
  can_fill: Bool,
  has_remark: Bool,
) -> Written {
  first = unwritten[0]
  side = @side_label(first)
  earlier = @rows[..first].find(@rows[first])
  var stitches = if earlier is some(row) and rng.below(2) == 0 {
    one_of(edit rng, ["As row {row + 1}", "Repeat row {row + 1}."])
  } else {
    @rows[first].write(edit rng)
  }

  if has_remark { stitches = with_remark(edit rng, stitches) }

  same_side = unwritten.filter(row => row % 2 == first % 2)
  if can_fill and same_side.all(row => @rows[row] == @rows[first]) and rng.below(2) == 0 {
    return Written { text: "Row {first + 1} and all {side} rows: {stitches}", rows: same_side }
  }

  // A pattern that starts on the wrong side has to say so.
  is_marked = (first == 0 and side == "WS") or rng.below(3) == 0
  rows = (if is_marked { same_side[..] } else { unwritten }).filter(
    row => row == first or (@rows[row] == @rows[first] and rng.below(3) > 0)
  )
  mark = if is_marked { " ({side})" } else { "" }
  Written { text: "{write_label(edit rng, rows)}{mark}: {stitches}", rows }
}

fn write_label(edit rng: Rng, rows: [Int]) -> Text {
  var spans = List<Text>()
  for row in rows {
    if rows.has(row - 1) { continue }
    var last = row
    while rows.has(last + 1) { last += 1 }
    dash = one_of(edit rng, ["-", "–", " to "])
    spans.push(if last == row { "{row + 1}" } else { "{row + 1}{dash}{last + 1}" })
  }

  final = spans.pop() else panic("a label has a row")
  if spans.is_empty() {
    return "{if rows.size == 1 { "Row" } else { "Rows" }} {final}"
  }

  "Rows {spans.join(", ")}{one_of(edit rng, [" and ", ", ", ", and "])}{final}"
}

// Returns the file's text, and the number of the last line on which each row is given.
fn write_file(edit rng: Rng, lines: [Written]) -> (Text, Map<Int, Int>) {
  var file: List<Text> = ["Pattern: Drawn"], line_numbers = Map<Int, Int>()
  margin = one_of(edit rng, ["", "  ", "\t", "\u{a0}", "\u{3000}"])
  for position, line in lines {
    if line.hides { file.push("{margin}Note: Keep it loose.") }
    for row in line.rows { line_numbers[row] = file.size + 1 }
    if line.hides {
      file.push("{margin} {line.text}")
      continue
    }

    // A bad label with no colon would be more of a note, as would the multiple, so neither is
    // indented under one.
    is_under_note = position > 0 and lines[position - 1].text.starts_with("Note")
    can_nest = line.text.starts_with("Note")
      or (is_under_note and (line.text.has(':') or line.rows.is_empty()))
    is_nested = can_nest and not line.text.starts_with("Multiple") and rng.below(2) == 0
    indent = if is_nested { "{margin} " } else { margin }
    file.push(indent)

    // A nested line has to show what it is before it wraps.
    var can_break = false
    for word in line.text.words() {
      odds = if word == "pattern:" { 2 } else { 10 }

      // A line that has a colon after "row 1" starts afresh, even if the colon is a remark's.
      starts_row = word == "Row" or (word == "row" and line.text.contains("tip:"))
      if can_break and not starts_row and rng.below(odds) == 0 { file.push("{indent}  ") }

      file[file.size - 1].add("{word} ")
      if not line.text.starts_with("#") and (word.has(':') or not is_nested) { can_break = true }
    }
  }

  line_end = one_of(edit rng, ["\n", "\r\n", "\r", "\u{b}", "\u{85}", "\u{2028}", "\u{2029}"])
  (file.join(line_end), line_numbers)
}

// Returns what became of the pattern, in a word.
fn expect_round_trip(seed: u64) -> Text {
  var rng = random.new(seed)
  drawn = draw(edit rng)
  lines = drawn.write(edit rng)
  (text, line_numbers) = write_file(edit rng, lines)
  [found] = dictionary.read_file("drawn.txt", text, drawn_table()) else panic("there's one pattern")

  shapes = drawn.rows.map(row => row.shape())
  widest = 2_000
  outcome = match drawn.slip {
    some((row, _)) => knitting_model.outcome(shapes[..row], row, widest, drawn.stated)
    none => knitting_model.outcome(shapes, drawn.setup_rows, widest, drawn.stated)
  }

  (bad_row, fault) = match (outcome, drawn.slip) {
    (:flagged(row, miscount), _) => (row, miscount.name)
    (:fits(_), some((row, slip))) => (Int(row), slip.name)
    (:fits(widths), none) => {
      expect_sound(found, drawn, widths, widest, line_numbers)
      return "sound"
    }
  }

  :flagged(flag) = found.verdict else panic("this should be flagged:\n{text}")
  expect (text, flag.row, flag.line?.number) == (text, bad_row + 1, line_numbers.get(bad_row))
  fault
}

fn expect_sound(
  found: Pattern,
  drawn: Drawn,
  widths: [Int],
  widest: Size,
  line_numbers: Map<Int, Int>,
) {
  :sound(design, row_lines) = found.verdict else panic("this was flagged: {found.lines}")
  expect design.rows.map(row => names_in(row.value)) == drawn.rows.map(row => row.names())
  expect design.setup_rows == drawn.setup_rows and design.first_side == drawn.first_side
  expect List.filled_by(widest, at => at + 1).filter(width => design.widths.has(width)) == widths
  expect found.techniques == Set.of(drawn.rows.flat_map(row => row.techniques())).keys().sorted()
  for row, number in line_numbers { expect found.lines[row_lines[row]].number == number }
}

test "a pattern comes back with its rows, widths and techniques, or its first bad row" (seed: u64) {
  _ = expect_round_trip(seed)
}

test "many drawn patterns are sound, and the others have every kind of fault" {
  outcomes = List.filled_by(300, seed => expect_round_trip(u64(seed)))
  expect outcomes.count(outcome => outcome == "sound") >= 100
  expect Set.of(outcomes).keys().sorted() == [
    "bad_label", "given_twice", "left_out", "no_colon", "off_multiple", "out_of_step", "sound",
    "unclosed", "uneven", "unknown_stitch",
  ]
}
