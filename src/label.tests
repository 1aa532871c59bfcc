fn numbers(written: Str) -> List<(Count, Count)> {
  read(written).spans.map(span => (span.first, span.last))
}

test "a label can list rows and ranges" {
  expect numbers("Row 3") == [(3, 3)]
  expect numbers(each("Rows 1, 3 and 5-7", "ROWS 1,3, and 5 – 7", "rows 1 & 3 & 5 to 7"))
    == [(1, 1), (3, 3), (5, 7)]
}

test "a label can give the side, and stand for the rest of that side's rows" {
  expect read("Row 1") is Label { side: none, fills_side: false, .. }
  expect read("Row 1 (WS)") is Label { side: some(:wrong_side), fills_side: false, .. }
  expect read(each("Row 2 and all WS rows", "Row 2 (wrong side) and all wrong-side rows"))
    is Label { side: some(:wrong_side), fills_side: true, .. }
}

test "a label that makes no sense is refused" {
  written = each(
    "Rwo 1",
    "Row",
    "Row 0",
    "Rows 4-2",
    "Rows 1-10000",
    "Row 1 (XS)",
    "Row 1 (RS",
    "Row 1 and",
    "Row 1 and all rows",
    "Row 1 and all RS",
    "Row 1 (RS) and all WS rows",
  )
  expect read(written) fails Unreadable { .. }
}

test "an ending says which rows are repeated" {
  expect read_ending(normalize(each("Repeat rows 3-4.", "Rep rows 3 and 4 for pattern")))
    == :repeat_rows(Span { first: 3, last: 4 })
  expect read_ending(normalize("Do not repeat.")) == :stop
  expect read_ending(normalize("Row 1: knit")) is none
  expect read_ending(
    normalize(each("Repeat rows 1 and 3", "Repeat", "Repeat rows 1-2 twice"))
  ) fails Unreadable { .. }
}
