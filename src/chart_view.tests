import ./screens { end, frame_after, home, left, lines_after, page_down, page_up, right, shows }

test "the chart repeats across the row, with its brackets and stitch numbers" {
  expect frame_after("17/razor\r\r").text().lines()[3..7].map(line => line.trim_end()) == [
    " 2   · · · · · · · · · · · · · · · · ·",
    "     · O · · λ · · O · O · · λ · · O ·  ← 1",
    "     └─────────────┘ └─────────────┘",
    "     17            10                1",
  ]
}

test "a chart that's wider than the screen scrolls to both of its edges, and no further" {
  repeat = "///·O·O·O·O·O·O///"
  expect lines_after("94/feather\r\r{right}")[4].ends_with("{repeat}{repeat}·· 3")
  expect shows(lines_after("94/feather\r\r"), "« 70 60")
  expect shows(lines_after("94/feather\r\r{each(home, left.repeat(9))}"), "··{repeat}{repeat}")
  expect shows(lines_after("94/feather\r\r{home}"), "94 90 80 70 60 50 40 30 »")
  expect shows(lines_after("94/feather\r\r{left.repeat(9)}{right}"), "« 77 70")
}

test "End scrolls a chart back to where it started" {
  expect frame_after("94/feather\r\r{home}{end}").text() == frame_after("94/feather\r\r").text()
}

test "PgUp and PgDn pick the top and bottom rows of a short chart" {
  expect shows(lines_after("94/feather\r\r{page_up}"), "Row 4 (WS) uses")
  expect shows(lines_after("94/feather\r\r{page_up}{page_down}"), "Row 1 (RS) uses")
}

test "dividers take no stitch's place, in a narrow chart or a scrolled one" {
  expect frame_after("12/razor\r\rb").text().lines()[4..8].map(line => line.trim_end()) == [
    " 2   - ┃ · · · · · · · · · ┃ - -",
    "     · ┃ · O · · λ · · O · ┃ · ·  ← 1",
    "         └─────────────┘",
    "     12    10                  1",
  ]
  expect shows(lines_after("94/horse\r\rb"), "2 {"·".repeat(66)}┃--")
  expect shows(lines_after("94/horse\r\rb{home}"), "2 -┃{"·".repeat(67)}")
}

test "the key has each symbol in the chart, and the written pattern explains each stitch" {
  key = lines_after("/blue\r\r").join("\n").replace("\u{a0}", " ")
  expect key.contains("- p, k on WS · k, p on WS O yo Λ s2kp ░ no stitch")
  expect shows(
    lines_after("/blue\r\rw"),
    "s2kp: slip 2 together, knit 1, pass both over (uses 3, makes 1)",
  )
}
