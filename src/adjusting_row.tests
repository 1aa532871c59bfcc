import ./instruction
import ./samples { sample_table, table_of }

fn written_with(table: Abbreviations, count: Count, width: Count, side: Side) -> Text {
  AdjustingRow.new(count, width, side, table).written() catch refusal { refusal.describe() }
}

fn written(count: Count, width: Count, side: Side) -> Text {
  written_with(sample_table(), count, width, side)
}

test "equal steps are bracketed, and the longer stretches come first" {
  expect written(94, 91, :wrong_side) == "(p22, p2tog) 3 times, p22"
  expect written(94, 101, :wrong_side) == "(p12, m1p) 6 times, p11, m1p, p11"
  expect written(94, 96, :right_side) == "k32, m1, k31, m1, k31"
  expect written(94, 88, :right_side) == "(k12, k2tog) 5 times, k11, k2tog, k11"
  expect written(94, 93, :wrong_side) == "p46, p2tog, p46"
  expect written(12, 16, :right_side) == "(k3, m1) 2 times, (k2, m1) 2 times, k2"
}

test "an adjusting row is refused if a stretch would be empty" {
  expect written(7, 13, :wrong_side) == "(p1, m1p) 6 times, p1"
  expect written(19, 13, :wrong_side) == "(p1, p2tog) 6 times, p1"
  expect written(6, 13, :wrong_side) == "there's no room for 7 increases in 6 stitches"
  expect written(20, 13, :wrong_side) == "there's no room for 7 decreases in 20 stitches"
  expect written(1, 2, :right_side) == "there's no room for 1 increase in 1 stitch"
}

test "a table with no m1p gets m1, but any other stitch that's missing is refused" {
  table = table_of("p,1,1\nm1,0,1")
  expect written_with(table, 94, 101, :wrong_side) == "(p12, m1) 6 times, p11, m1, p11"
  expect written_with(table, 94, 91, :wrong_side) == "p2tog isn't in the table of abbreviations"
  expect written_with(table, 94, 101, :right_side) == "k isn't in the table of abbreviations"
  expect written_with(table_of("p,1,1"), 94, 101, :wrong_side)
    == "m1 isn't in the table of abbreviations"
}

test "a stitch with unusual numbers is refused, even if m1 could stand in" {
  expect written_with(table_of("p,1,1\nm1,0,1\nm1p,{each("1,2", "0,0")}"), 94, 101, :wrong_side)
    == "the table's m1p has to use 0 and make 1"
  expect written_with(table_of("k,1,1\nk2tog,3,1"), 94, 91, :right_side)
    == "the table's k2tog has to use 2 and make 1"
}

// Deals the plain stitches out among the stretches, one at a time. It's none if one gets none.
fn dealt(count: Int, width: Int, side: Side) -> List<Text>? {
  plain = if side is :right_side { "k" } else { "p" }
  increase = if side is :right_side { "m1" } else { "m1p" }
  var stretches = List.filled((width - count).abs() + 1, List<Text>())
  left = if width > count { count } else { width - (count - width) }
  for stitch in 0..left { stretches[stitch % stretches.size].push(plain) }
  if stretches.any(stretch => stretch.is_empty()) { return none }

  var names = stretches.remove(0)
  for stretch in stretches {
    names.push(if width > count { increase } else { "{plain}2tog" })
    names.extend(stretch)
  }

  names
}

fn expect_dealt(count: Count, width: Count, side: Side, table: Abbreviations) {
  if count == width { return }
  adjusting = AdjustingRow.new(count, width, side, table) catch _ {
    expect dealt(count, width, side) is none
    return
  }

  stitches = adjusting.row.before
  expect dealt(count, width, side) == stitches.stitches.map(stitch => stitch.name)
  expect stitches.tally.uses == count and stitches.tally.makes == width
  expect instruction.read(adjusting.written(), table) == :stitches(adjusting.row)
}

test "on small counts, an adjusting row has the stitches that dealing gives, and reads back" {
  table = sample_table()
  for count in 1..=40 {
    for width in 1..=80 { expect_dealt(count, width, Side.all[count % 2], table) }
  }
}

test "on any count, an adjusting row has the stitches that dealing gives, and reads back" (
  count: Count,
  width: Count,
  side: Side,
) {
  expect_dealt(count, width, side, sample_table())
}

test "at the limit, an adjusting row has the stitches that dealing gives, and reads back" {
  (count, width) = each((9_999, 9_998), (9_998, 9_999), (5_000, 9_999), (9_999, 6_667))
  expect_dealt(count, width, :wrong_side, sample_table())
}
