import random
import ./drawn_rows { draw_instruction, drawn_table, one_of }
import ./outcomes { describe, outcome, pattern_in }
import ./samples { table_of }

test "a remark can come before or after a row's full stop" {
  expect outcome(["Row 1: k2, yo, k3, yo, k2. (9 sts)", "Row 2: p2tog, p5, p2tog (7 sts)."])
    == "2 rows, exactly 7"
  expect outcome(["Row 1: k2{each(" (2 sts)", ". (2 sts).", "\u{a0}( Très: *lâche*; ) .")}"])
    == "1 row, exactly 2"
}

test "a plain row with a remark still goes all the way across" {
  expect outcome([
    "Row 1: k1, *yo, k2tog; rep from * to last st, k1 (keep it loose).",
    "Row 2: {each("p (rest row).", "P. (rest row)", "p, pm (rest row)", "Purl (3 sts)")}",
  ]) == "2 rows, multiple of 2 + 2"
}

test "a remark can wrap, can follow a row that refers back, and needs no technique" {
  found = pattern_in([
    "Row 1: k2, *p2, k2; rep from * to end (no cables yet, just rib).",
    "Row 2: p2, *k2, p2; rep from * to end. (This is the side that",
    "  faces in.)",
    "Row 3: As row 1{each(" (change color here).", ". (no c4f)")}",
    "Row 4: As row 2.",
  ])
  expect describe(found) == "4 rows, multiple of 4 + 2" and found.techniques.is_empty()
  expect found.verdict is :sound(_, [0, 1, 2, 3])
}

test "a bracket after a comma, a semicolon or end with is still stitches" {
  expect outcome(["Row 1: k2{each(",", ";", ", end with")} (yo, k2tog)."]) == "1 row, exactly 4"
  expect outcome(["Row 1: k2, (yo, k2tog) twice (eyelets)."]) == "1 row, exactly 6"
  expect outcome(["Row 1: k2{each(",", " ;", ", end with")} (loosely)."])
    == "row 1, line 1: \"loosely\" isn't in the table of abbreviations"
}

test "a bracket that ends an abbreviation isn't a remark, even if that would mend the row" {
  table = table_of("k,1,1\ndec,2,1\ndec (double),3,1")
  (row, expected) = each(
    ("dec (double)", "1 row, exactly 3"),
    ("dec (double) (tight)", "1 row, exactly 3"),
    ("dec (tight)", "1 row, exactly 2"),
    (
      "k to last 2, dec (double)",
      "row 1, line 1: its repeat leaves 2 stitches, but what follows uses 3",
    ),
  )
  expect outcome(["Row 1: {row}", "Do not repeat"], table) == expected
}

test "a remark doesn't hide a miscount" {
  expect outcome(["Row 1: k2, yo, k3 (6 sts).", "Row 2: p2tog, p5 (decrease row)."])
    .starts_with("row 2, line 2: it uses exactly 7, but row 1 makes exactly 6")
  expect outcome(["Row 1: *k2; rep from * to last 2 sts (then k1, p1)."])
    == "row 1, line 1: its repeat leaves 2 stitches, but what follows uses 0"
}

test "a bad remark is flagged before whatever is wrong with its row's repeat" {
  expect outcome(["Row 1: {each("k2, p2 across", "*k2* to last 2 sts", "k1, *yo*")} (end k2)"])
    .starts_with("row 1, line 1: its last bracket is an instruction")
}

test "an instruction in a row's last bracket is flagged" {
  row = each(
    "*k2, p2; rep from * (end k2)",
    "k2, (yo, k2tog) (3 times)",
    "k1, *yo, k2tog; rep from * (3 more times)",
    "k1, (yo, k2tog) (to end)",
    "k1, *yo, k2tog, k2; rep from * (yo, k2tog)",
    "k4, c4f (c4b)",
  )
  expect outcome(["Row 1: {row}."]).starts_with("row 1, line 1: its last bracket is an instruction")
}

test "no instruction is dropped as a remark, unless it's among other words" (seed: u64) {
  var rng = random.new(seed)
  drawn = draw_instruction(edit rng)
  said = one_of(edit rng, [drawn, "{drawn}.", " {drawn.upper_ascii()} "])
  row = one_of(edit rng, ["k4", "p", "Knit.", "*k2, p2*", "k2, (yo, k2tog)", "As row 1"])
  text = "Row 1: k4\nRow 2: {row} ({said}){one_of(edit rng, ["", "."])}"
  expect (text, outcome([text], drawn_table()).cut(':').0) == (text, "row 2, line 2")

  // A remark has no brackets inside it, whatever it says.
  if said.find_in(brackets) is not none { return }
  remarked = "Row 1: k4\nRow 2: {row} ({one_of(edit rng, ["{said} loosely", "not {said}"])})"
  expect (remarked, outcome([remarked], drawn_table())) == (remarked, "2 rows, exactly 4")
}

test "a last bracket that isn't just an instruction is a remark, and its count isn't checked" {
  expect outcome(["Row 1: k2, (yo, k2tog) 3 times ({each(8, 9, 99999)} sts)."])
    == "1 row, exactly 8"
  said = each(
    "knit the first stitch tightly",
    "end",
    "end with a purl",
    "twice as long",
    "3 times over",
    "more times",
    "3 more",
    "x",
    "across the back",
    "k7tog",
    "pm",
  )
  expect outcome(["Row 1: *k2, p2* ({said})."]) == "1 row, multiple of 4"
}

test "in a last bracket, stitches are only too many to be an instruction if no digits say so" {
  table = table_of("k,1,1\nhuge,5000,5000")
  expect outcome(["Row 1: k2 (huge x2)"], table).contains("its last bracket is an instruction")
  expect outcome(["Row 1: k2 (huge twice)"], table) == "1 row, exactly 2"
}

test "a last bracket that gives both stitches and how far is a remark" {
  expect outcome(["Row 1: k2 (purl to end)."]) == "1 row, exactly 2"
}

test "a remark is flagged unless it's one round bracket after a row's stitches" {
  line = each(
    "Row 1: k2 (loosely), p2.",
    "Row 1: k2, p2 (loosely",
    "Row 1: k2, p2 [loosely].",
    "Row 1: (rest row)",
    "Row 1: pm (rest row)",
    "Row 1 (loosely): k2, p2.",
    "Row 1: k2, p2(loosely).",
    "Row 1: k2, p2.(loosely)",
    "Row 1: k2, p2 (loosely) (4 sts).",
    "Row 1: k2, p2 (loosely). (loosely).",
    "Row 1: k2, p2 (loosely (or not)).",
    "Row 1: k2, p2 (loosely [or not]).",
    "Row 1: k2, p2 (loosely)).",
    "Row 1: k2, p2 ( ).",
    "Row 1: *k2, p2 (loosely).",
  )
  expect outcome([line]).starts_with("row 1, line 1: ")
}

test "a bad remark after As row 1 is flagged, and so is any on a line that isn't a row" {
  expect outcome(["Row 1: k2", "Row 2: As row 1{each(", (loosely)", " (loosely), k1", " (WS)")}"])
    .starts_with("row 2, line 2: expected a full stop")
  expect outcome(["Row 1: *k2*", "{each("Repeat row 1", "Multiple of 2")} (or so)."])
    .starts_with("row 0, line 2: expected a full stop")
}

test "a side isn't a remark" {
  side = each("WS", "RS", " rs ", "Right Side", "wrong-side", "Wrong side.", "wrong\n  side")
  expect outcome(["Row 1: Purl{each(" ({side}).", ". ({side})")}"]).starts_with("row 1, line 1: ")
}

test "a remark can't begin with a side" {
  said = each("WS facing", "WS row", "W.S.", "wrong side facing", "RS facing")
  expect outcome(["Row 1: Purl ({said})."]).starts_with("row 1, line 1: ")
}

test "whatever a side is called and whatever follows it, its row is flagged as for (WS)" {
  side =
    each("RS", "ws", "R.S.", "w.s.", "W.S", "Right side", "right-side", "WRONG SIDE", "wrong-side")
  said = side + each("", ".", " facing", " row, 9 sts", ", loosely", "; k2", "-facing", " – rest")
  row = each("Row 2: p", "Row 2: *k2, p2*.", "Row 2: As row 1", "Note: Go slowly.\n  Row 2 purl")
  for_ws = outcome(["Row 1: Knit.", "{row} (WS)"])
  expect for_ws.starts_with("row 2, line {2 + row.count("\n")}: ")
  expect outcome(["Row 1: Knit.", "{row} ({said})"])
    == for_ws.replace("(ws)", "({said.lower_ascii()})")
  expect pattern_in(["Row 1: Purl (not {said})."]).verdict is :sound(design, _)
    and design.first_side is :right_side
}

test "a side that's named partway through a remark is only for the reader" {
  found =
    pattern_in(["Row 1: *k2, p2* ({each("bumps show on the wrong side", "right sides match")})."])
  expect describe(found) == "1 row, multiple of 4"
  expect found.verdict is :sound(design, _) and design.first_side is :right_side
}
