import ./abbreviations { normalize }

test "a multiple can be written as books write it" {
  (first, second) = (each("", " sts", " Stitches"), each("", " STS", " stitches"))
  (start, stop) = (each("Multiple of", "MULTIPLE  OF"), each("", "."))
  expect read(normalize("{start} 18{first}{stop}")) == Multiple { repeat: 18, edges: 0 }
  expect read(normalize("{start} 18{first}{each(" + ", "+", " Plus ")}4{second}{stop}"))
    == Multiple { repeat: 18, edges: 4 }
}

test "a multiple that's out of range or oddly worded is refused" {
  rest = each("", "0", "0 + 4", "10000", "six", "6 +", "6 - 1", "6 + 1 + 2", "6 rows")
  expect read(normalize("Multiple of {rest}")) fails Unreadable { .. }
}

expect read(normalize(each("Row 1: knit", "Note: Multiple of 6"))) is none
