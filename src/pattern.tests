import ./outcomes { outcome, pattern_in }

const lace = "k1, *yo, k1, sk2p, k1, yo, k1; rep from * to end"
const lost_yarn_over = "k1, *yo, k1, sk2p, k2; rep from * to end"
const changed_in_row_1 = ". The count last changed in row 1"

test "rows can come in any order, and share a line" {
  expect outcome(["Note: Block it.", "Rows 2 and 4: purl", "Row 1: {lace}", "Row 3: as row 1"])
    == "4 rows, multiple of 6 + 1"
}

test "all WS rows fills in the rows that have no line, up to an even number" {
  found = pattern_in(["Rows 1, 3 and 5: {lace}", "Row 2 and all WS rows: purl", "Row 4: knit"])
  expect found.verdict is :sound(_, [0, 1, 0, 2, 0, 1])
  expect outcome(["Row 1 and all WS rows: purl", "Rows 2 and 4: {lace}"])
    == "4 rows, multiple of 6 + 1"
}

test "a lost yarn over is flagged at the first row that it leaves short" {
  expect outcome(["Row 1: {lost_yarn_over}", "Row 2 and all WS rows: purl", "Rows 3, 5: {lace}"])
    == "row 3, line 3: it uses a multiple of 6 + 1, but row 2 makes a multiple of 5 + 1"
      + changed_in_row_1
}

test "a slip at an edge is flagged" {
  expect outcome(["Row 1: {lace}", "Row 2: p1, *p6*, p1"])
    == "row 2, line 2: it uses a multiple of 6 + 2, but row 1 makes a multiple of 6 + 1"
  expect outcome(["Row 1: k12", "Row 2: p11"])
    == "row 2, line 2: it uses exactly 11, but row 1 makes exactly 12"
}

test "the rows have to be repeatable, unless the pattern says that they aren't repeated" {
  rows: List<Str> = ["Row 1: {lost_yarn_over}", "Row 2: purl"]
  expect outcome(rows)
    == "row 1, line 1: where it uses 7 stitches, row 2 makes 6, so the rows can't be repeated"
      + changed_in_row_1
  expect outcome(rows + [each("Do not repeat.", "Repeat row 2.")]) == "2 rows, multiple of 6 + 1"
}

test "rows that can only be repeated at their smallest width are flagged" {
  expect outcome(["Row 1: yo, *k2tog, k1*"])
    == "row 1, line 1: where it uses 6 stitches, row 1 makes 5, so the rows can't be repeated"
      + changed_in_row_1
}

test "of a miscount and an unreadable row, the earlier one is flagged" {
  expect outcome(["Row 3: nupp", "Row 1: k4", "Row 2: p5"]).starts_with("row 2, line 3: it uses")
  expect outcome(["Row 3: k5", "Row 1: k4", "Row 2: nupp"])
    == "row 2, line 3: \"nupp\" isn't in the table of abbreviations"
  expect outcome(["Hello", "Row 1: k4", "Row 2: p5"]).starts_with("row 2, line 3: it uses")
}

expect outcome(["Row 1: knit", "Rwo 3: knit"]) == "row 2, line 0: it's missing"
expect outcome(["Row 1: knit", "Row 3: knit"]) == "row 2, line 0: it's missing"
expect outcome(["Row 1: knit", "Repeat rows 1-2"]) == "row 2, line 0: it's missing"
expect outcome(["Rows 1-3: knit", "Row 2: purl"]) == "row 2, line 2: it's given twice"

expect outcome(["Row 1 (RS): knit", "Row 2 (RS): purl"])
  == "row 2, line 2: it's marked RS, but falls on the WS"

expect outcome(["Row 1: as row 2", "Row 2: purl"]) == "row 1, line 1: row 2 doesn't come before it"

expect outcome(["Rows 1-4: knit", "Repeat rows 1-2"])
  == "row 0, line 2: the repeat has to end with the last row"

expect outcome(["Row 1: knit", "Repeat row 1", "Do not repeat"])
  == "row 0, line 3: it's already said which rows repeat"

expect outcome(["Note: To come."]) == "row 0, line 0: it has no rows"

test "a pattern needs the techniques of all of its stitches" {
  expect pattern_in(["Row 1: sl1, *yo, k2tog*, mb", "Row 2: purl"]).techniques
    == ["bobbles", "decreases", "slipped stitches", "yarn overs"]
}

const rib_and_lace: List<Str> = [
  "Rows 1 and 2: *k1, p1*",
  "Row 3: k2, *yo, k3, sk2p, k3, yo; rep from * to last 2 sts, k2.",
  "Row 4: Purl.",
  "Repeat rows 3-4.",
]

test "repeats can be out of step if the pattern states its multiple, before or after its rows" {
  stated: List<Str> = ["Multiple of 18 + 4"]
  expect outcome(each(stated + rib_and_lace, rib_and_lace + stated)) == "4 rows, multiple of 18 + 4"
  expect outcome(rib_and_lace)
    == "row 3, line 2: it uses a multiple of 9 + 4, but row 2 makes a multiple of 2"
}

test "the widths come from the rows, and not from the stated multiple" {
  expect outcome([
    "Multiple of 24 sts", "Row 1: *k2, p2*", "Row 2: *k3, p3*", "Row 3: *k6, p6*", "Row 4: Purl.",
  ]) == "4 rows, multiple of 12"
  expect outcome([
    "Multiple of 8",
    "Row 1: k4, *yo, k2tog, k6; rep from * to last 4 sts, k4.",
    "Row 2: Purl.",
  ]) == "2 rows, multiple of 8 + 8"
  expect outcome(["Multiple of 9999 + 9999", "Row 1: Knit."]) == "1 row, any number"
}

fn on_six_plus_one(row_1: Str, row_3: Str) -> Text {
  outcome(["Multiple of 6 sts plus 1.", "Row 1: {row_1}", "Row 3: {row_3}", "Rows 2 and 4: Purl."])
}

test "the first row that doesn't bear out the stated multiple is flagged, and that's named" {
  message = "the pattern states a multiple of 6 + 1, but this row doesn't come out even on all of"
  expect on_six_plus_one("k1, *k3, p3*", each("k1, *k4, p3*", "k1, *k6, p6*", "k7"))
    .starts_with("row 3, line 3: {message}")
  expect on_six_plus_one(each("k1, *k4, p3*", "k2, *k3, p3*"), "k1, *k3, p3*")
    .starts_with("row 1, line 2: {message}")
  expect on_six_plus_one(lost_yarn_over, lace)
    == "row 3, line 3: {message} those widths. It uses a multiple of 6 + 1{changed_in_row_1}"
}

test "stating a multiple doesn't hide a row that's uneven, too wide, unrepeatable or unreadable" {
  named = ". The pattern states a multiple of 6 + 1"
  expect on_six_plus_one(lace, "k2, *k6*")
    == "row 3, line 3: it uses a multiple of 6 + 2, but row 2 makes a multiple of 6 + 1{named}"
  expect on_six_plus_one(lace, "k1, *k1667*")
    == "row 3, line 3: it needs more than 9999 stitches{named}"
  expect on_six_plus_one(lace, lost_yarn_over).starts_with("row 1, line 2: where it uses 7")
  expect on_six_plus_one(lace, "nupp").starts_with("row 3, line 3: \"nupp\"")
  expect on_six_plus_one("*k4*", "nupp").starts_with("row 1, line 2: the pattern states")
}

test "a bad multiple or a second one is flagged, and not a row that's merely out of step" {
  expect outcome(rib_and_lace + ["Multiple of 0"]) == "row 0, line 5: its multiple can't be 0"
  expect outcome(rib_and_lace + ["Multiple of 18 + four"]).starts_with("row 0, line 5: expected")
  expect outcome(rib_and_lace + ["Multiple of 18 + 4", "Multiple of 18 + 4"])
    == "row 0, line 6: it's already stated its multiple"
}
