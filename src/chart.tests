import random
import ./dictionary { Dictionary }
import ./borders { BorderStyle }
import ./drawn_rows { one_of }
import ./samples { pattern_of, sample_table }

fn design_of(lines: [Str]) -> Design {
  :sound(found, _) = pattern_of("Test", lines.join("\n")).verdict else panic("it's flagged")
  found
}

// The chart as it's printed, with the last row first.
fn picture(lines: [Str], width: Count) -> List<Text> { printed(Chart.new(design_of(lines), width)) }

fn printed(chart: Chart) -> List<Text> {
  chart.rows.reversed().map(
    row => chart.squares(row, 0, chart.columns)
      .reversed()
      .map(square => "{square?.symbol else '#'}")
      .join("")
  )
}

test "a right-side row starts at the right, with its repeat across the whole width" {
  expect picture(["Row 1: p2, *yo, k2tog, k1*, k1", "Row 2: purl"], 12)
    == ["············", "··/O·/O·/O--"]
}

test "a wrong-side row starts at the left, and is shown as it looks from the front" {
  expect picture(["Row 1 (WS): k2, *yo, p2tog, p1*, p1", "Row 2: knit"], 9)
    == ["·········", "--O/·O/··"]
}

test "a row with a remark is on the side that its label gives" {
  expect picture(["Row 1 (WS): Purl (rest row).", "Row 2: Knit."], 3) == ["···", "···"]
}

test "a symbol of several squares reads the same way on both sides" {
  expect picture(["Row 1: kpk, p3tog, c4f"], 8) == ["(V)⋌<<<<", "<<<<Δ(V)"]
}

test "an odd number of repeated rows is shown on both sides" {
  expect picture(["Row 1: k1, *p1, k1*"], 5) == ["-·-·-", "·-·-·"]
  expect picture(["Row 1: knit", "Do not repeat"], 3) == ["···"]
}

test "the repeats stay above one another when the count changes" {
  lines = [
    "Row 1: p1, *yo, k1, yo, p1*",
    "Row 2: purl",
    "Row 3: p1, *s2kp, p1*",
    "Row 4: k1, *p1, k1*",
  ]
  expect picture(lines, 5) == ["-·##-·##-", "-Λ##-Λ##-", "·········", "-O·O-O·O-"]
  expect Chart.new(design_of(lines), 5).repeats() == Repeats { start: 1, size: 4, count: 2 }
}

test "a narrower row of a panel is centered" {
  expect picture(["Row 1: yo, k1, yo", "Row 2: p3tog"], 1) == ["#⋌#", "O·O"]
}

test "an edging's rows line up on the right" {
  lines = ["Row 1: k3, yo, k1.", "Row 2: Purl.", "Row 3: k4, yo, k1.", "Row 4: p3tog, p3."]
  expect picture(lines, 4) == ["##⋌···", "·O····", "#·····", "#·O···"]
}

test "a panel that grows at both edges stays centered" {
  lines = [
    "Row 1: k1, yo, k3, yo, k1.",
    "Row 2: Purl.",
    "Row 3: k1, yo, k5, yo, k1.",
    "Row 4: p3tog, p3, p3tog.",
  ]
  expect picture(lines, 5) == ["##⋌···⋌##", "·O·····O·", "#·······#", "#·O···O·#"]
}

fn bordered(take chart: Chart, style: BorderStyle, spare: Count) -> Chart {
  chart.add_borders(Borders.new(style, spare, sample_table()) catch _ { panic("it has k and p") })
  chart
}

test "borders go outside the no stitch squares, on every row" {
  lines = ["Row 1: yo, p1, yo", "Row 2: p3tog", "Do not repeat"]
  chart = bordered(Chart.new(design_of(lines), 1), :garter, 3)
  expect printed(chart) == ["-#⋌#--", "·O-O··"]
  expect chart.rows.map(row => (chart.uses(row), chart.makes(row))) == [(4, 6), (6, 4)]
}

test "borders are in the key, move the repeats along, and aren't gaps" {
  chart = bordered(Chart.new(design_of(["Row 1: *yo, ssk*"]), 4), :stockinette, 3)
  expect chart.key().get("·")?.map(entry => entry.stitch.name) == ["k", "p"]
  expect chart.repeats() == Repeats { start: 2, size: 2, count: 2 }
  expect not chart.has_gaps()
}

test "no stitch squares go beside a cable, and not through it" {
  found = design_of([
    "Row 1: k1, *yo, k4, yo, p2*, k1",
    "Row 3: k1, *ssk, k2, k2tog, p2*, k1",
    "Row 5: *c4f, p2*, k2",
    "Rows 2, 4 and 6: p",
  ])
  drawn = printed(Chart.new(found, 20))
  expect drawn.all(row => row.char_count() == 26)
  expect drawn[1] == "··--<<<<##--<<<<##--<<<<##"
  expect drawn[5] == "·--O····O--O····O--O····O·"
  expect printed(bordered(Chart.new(found, 20), :garter, 2))[1] == "·{drawn[1]}·"
}

test "no stitch squares go at a cable's nearer end, or on its right if that's a tie" {
  (row, charted) =
    each(("k3, *c4f, k2*, k3", "·····##<<<<···##"), ("k4, *c4f, k2*, k2", "····<<<<##····##"))
  drawn = picture(
    ["Row 1: *k6, yo, yo*", "Row 2: *p2tog, p2tog, p4*", "Row 3: {row}", "Do not repeat"],
    12,
  )
  expect drawn[0] == charted
}

fn adjusted(lines: [Str], count: Count, width: Count) -> Chart {
  found = design_of(lines)
  var chart = Chart.new(found, width)
  adjusting = AdjustingRow.new(count, width, found.first_side.other, sample_table()) catch _ {
    panic("there's room for it")
  }

  chart.add_adjusting_row(adjusting, found.widths.step)
  chart
}

test "an adjusting row is charted once, as row 0, and the others keep their numbers and sides" {
  chart = adjusted(["Row 1: k1, *p1, k1*"], 6, 5)
  expect printed(chart) == ["-·-·-", "·-·-·", "··/··"]
  expect chart.rows.map(row => (row.number, row.side.label)) == [(0, "WS"), (1, "RS"), (1, "WS")]
}

test "an adjusting row is spaced out under the repeats that it feeds" {
  chart = adjusted(["Row 1: p1, *yo, k1, yo, p1*", "Row 2: k1, *p3tog, k1*"], 4, 5)
  expect printed(chart) == ["-⋌##-⋌##-", "-O·O-O·O-", "··##P·##·"]
  expect chart.repeats() == Repeats { start: 1, size: 4, count: 2 }
}

test "an adjusting row can be the widest row, and doesn't make a panel into an edging" {
  chart = adjusted(["Row 1: k2tog, k3", "Row 2: p2tog, p2tog", "Do not repeat"], 4, 5)
  expect printed(chart) == ["##//#", "#···/", "··P··"]
  expect printed(adjusted(["Row 1: *k2tog*", "Do not repeat"], 7, 8)) == ["##////##", "····P···"]
}

// Knits each row from the needle, a stitch at a time, and compares the stitches with the chart's.
// Each one's squares have to be side by side. Then it checks that borders change nothing between
// them.
fn expect_true_chart(found: Design, width: Count) {
  chart = Chart.new(found, width)
  var on_needle: Int = width
  for row in chart.rows {
    written = found.rows[row.number - 1]
    var worked = copy written.before.stitches
    while (worked + written.after.stitches).sum(stitch => Int(stitch.tally.uses)) < on_needle {
      worked.extend(written.repeat.stitches)
    }

    worked.extend(written.after.stitches)
    expect worked.sum(stitch => Int(stitch.tally.uses)) == on_needle
    on_needle = worked.sum(stitch => Int(stitch.tally.makes))

    squares = chart.squares(row, 0, chart.columns)
    var drawn = squares.filter_map(square => square?.stitch.name)
    if row.side is :wrong_side { drawn.reverse() }
    expect drawn == worked.flat_map(stitch => List.filled(max(stitch.tally.makes, 1), stitch.name))
    expect chart.squares(row, 1, chart.columns - 1) == squares[1..]

    var rest = if row.side is :right_side { copy squares } else { squares.reversed() }
    for stitch in worked {
      start = rest.find_where(square => square is not none) else panic("each stitch was drawn")
      end = start + max(stitch.tally.makes, 1)
      expect rest[start..end].all(square => square?.stitch == stitch)
      rest.remove_range(0, end)
    }
  }

  garter = chart.rows.reversed().map(row => if row.side is :right_side { "·" } else { "-" })
  alone = printed(chart)
  for down, line in printed(bordered(chart, :garter, 3)) {
    expect line == garter[down] + alone[down] + garter[down].repeat(2)
  }
}

test "each sample's chart has every stitch once, in order, at each width up to 100" {
  for sample in Dictionary.sample().patterns {
    :sound(found, _) = sample.verdict else continue
    for width in 1..=100 {
      if found.widths.has(width) { expect_true_chart(found, width) }
    }
  }
}

table Move | written: Str {
  knit     | "k1"
  over     | "yo"
  decrease | "k2tog"
  increase | "kfb"
  cable    | "c4f"
}

fn write(moves: [Move]) -> Text {
  moves.first_items(3).map(move => ", {move.written}").join("")
}

test "the chart of any rows that add up has every stitch once, in order" (
  rows: [([Move], [Move], [Move])],
  edges: u8?,
) {
  stated = if edges is some(count) { "Multiple of 2520 + {count % 4}\n" } else { "" }
  var lines: List<Text> = ["Do not repeat"]
  for (before, repeat, after) in rows.first_items(8) {
    lines.push("Row {lines.size}: p0{write(before)}, *p1{write(repeat)}*{write(after)}")
    :sound(found, _) = pattern_of("Test", stated + lines.join("\n")).verdict else {
      _ = lines.pop()
      continue
    }

    widths = found.widths
    for width in [widths.first, widths.first + widths.step] {
      if width < 100 { expect_true_chart(found, width) }
    }
  }
}

test "a row of wide stitches that's spaced out has each once, in order and uncut" (seed: u64) {
  var rng = random.new(seed)
  stitches: List<Text> = ["k1", "kfb", "kpk", "kyokyok", "c4f", "c6b", "k2tog"]
  runs = List.filled_by(
    3,
    _ => List.filled_by(1 + rng.below(3), _ => one_of(edit rng, stitches)).join(", "),
  )
  plain = 1 + rng.below(6)
  lines = [
    "Row 1 ({one_of(edit rng, ["RS", "WS"])}): *k{plain}, yo {4 * plain} times*",
    "Row 2: *p5tog*",
    "Row 3: {runs[0]}, *{one_of(edit rng, [runs[1], "p1"])}*, {runs[2]}",
    "Do not repeat",
  ]
  :sound(found, _) = pattern_of("Test", lines.join("\n")).verdict else return
  for repeats in 0..3 {
    expect_true_chart(found, found.widths.first + repeats * found.widths.step)
  }
}

test "a panel whose rows can't all be centered lines up on the right, and no other chart does" (
  rows: [[Move]],
  is_panel: Bool,
) {
  var lines: List<Text> = ["Do not repeat", if is_panel { "Row 1: k40" } else { "Row 1: knit" }]
  for moves in rows.first_items(6) { lines.push("Row {lines.size}: *p1*{write(moves)}") }
  drawn = picture(lines.map(line => line[..]), 40)
  can_center = drawn.all(row => row.count("#") % 2 == 0)
  for row in drawn {
    on_right = if is_panel and not can_center { 0 } else { row.count("#") / 2 }
    expect row
      == "#".repeat(row.count("#") - on_right) + row.replace("#", "") + "#".repeat(on_right)
  }
}
