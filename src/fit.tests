import ./knitting_model { Outcome }

fn row(edges: (Count, Count), repeat: (Count, Count)) -> Shape {
  Shape {
    edges: Tally { uses: edges.0, makes: edges.1 },
    repeat: if repeat.0 > 0 { Tally { uses: repeat.0, makes: repeat.1 } } else { none },
  }
}

fn level(edges: Count, repeat: Count) -> Shape { row((edges, edges), (repeat, repeat)) }

fn from(first: Count, step: Count) -> Series { Series { first, step } }

const plain = level(0, 1)

test "plain rows fit any width, and don't widen a lace row's" {
  expect widths_of([plain, plain], 0) == from(1, 1)
  expect widths_of([plain, level(1, 6), plain], 0) == from(7, 6)
}

test "an offset row needs room for its wider edges" {
  expect widths_of([level(1, 6), plain, level(7, 6), plain], 0) == from(13, 6)
}

test "a short repeat can sit on a longer one, or under it" {
  expect widths_of([level(1, 2), level(3, 6), level(0, 3)], 0) == from(9, 6)
}

test "a row with no repeat makes a panel of one width" {
  expect widths_of([plain, level(12, 0), level(0, 4)], 0) == from(12, 0)
  expect widths_of([level(12, 0), level(13, 0)], 0) fails BadRow { row: 1, reason: :uneven(_) }
}

test "the count may grow in one row and shrink in another" {
  expect widths_of([row((1, 1), (4, 6)), plain, row((1, 1), (6, 4)), plain], 0) == from(5, 4)
}

test "the first row that can't use what the previous one made is flagged" {
  shapes = [level(1, 6), plain, level(2, 6), level(3, 6)]
  expect widths_of(shapes, 0) fails BadRow { row: 2, reason: :uneven(Series { first: 7, step: 6 }) }
}

test "a repeat of 7 on a repeat of 6 is flagged, though they meet at 43 stitches" {
  expect widths_of([level(1, 6), level(1, 7)], 0) fails BadRow { row: 1, reason: :out_of_step(_) }
}

test "a slip in the last row shows when the rows start over" {
  shapes = [level(1, 6), row((1, 1), (6, 5))]
  expect widths_of(shapes, 0) fails BadRow { row: 0, reason: :unclosed(_, _) }
  expect widths_of(shapes, 1) fails BadRow { row: 1, reason: :unclosed(_, _) }
  expect widths_of(shapes, 2) == from(7, 6)
}

test "a setup row may change the count" {
  expect widths_of([row((0, 0), (2, 3)), level(0, 6), plain], 1) == from(4, 4)
}

test "a count that doubles in every row is flagged before it can overflow" {
  expect widths_of(List.filled(100, row((0, 0), (1, 2))), 100) fails BadRow {
    row: 13,
    reason: :too_wide,
  }
}

// Knits one repeat at a time, and returns the stitches that are made if the row comes out even.
fn knit(shape: Shape, on_needle: Int) -> Int? {
  var left = on_needle - shape.edges.uses, made: Int = shape.edges.makes
  if shape.repeat is some(tally) {
    loop {
      left -= tally.uses
      made += tally.makes
      if left <= 0 { break }
    }
  }

  if left == 0 { made } else { none }
}

fn knit_all(shapes: [Shape], width: Int) -> Int? {
  var on_needle = width
  for shape in shapes { on_needle = try knit(shape, on_needle) }
  on_needle
}

type Few = Int where 0 <= it <= 4
type SmallRow { edges: (Few, Few), repeat_uses: Few, repeat_makes: Few }

test "the widths are those that can be knitted, stitch by stitch" (rows: [SmallRow]) {
  shapes =
    rows.first_items(5).map(small => row(small.edges, (small.repeat_uses, small.repeat_makes + 1)))
  widths = widths_of(shapes, shapes.size) catch bad {
    expect any width in 1..=max_stitches { knit_all(shapes[..bad.row], width) is not none }
    if bad.reason is :uneven(_) {
      for width in 1..=120 { expect knit_all(shapes[..bad.row + 1], width) is none }
    }

    return
  }

  for width in 1..=120 {
    expect widths.has(width) == (knit_all(shapes, width) is not none)
  }
}

fn outcome_of(
  shapes: [Shape],
  setup_rows: Size,
  widest: Size,
  stated: Multiple? = none,
) -> Outcome {
  widths = widths_of(shapes, setup_rows, stated) catch bad {
    return :flagged(bad.row, match bad.reason {
      :uneven(_) => :uneven
      :out_of_step(_) => :out_of_step
      :off_multiple(_) => :off_multiple
      :unclosed(_, _) => :unclosed
      :too_wide => :too_wide
    })
  }

  :fits(List.filled_by(widest, at => at + 1).filter(width => widths.has(width)))
}

// Level rows let a pattern get as far as starting over, and flared ones take it to the limit.
type Growth = level | changed | flared

fn shape_of(small: SmallRow, growth: Growth) -> Shape {
  match growth {
    :level => level(small.edges.0, small.repeat_uses)
    :changed => row(small.edges, (small.repeat_uses, small.repeat_makes + 1))
    :flared => row(small.edges, (small.repeat_uses, 60 * (small.repeat_makes + 1)))
  }
}

test "rows that are repeated have the model's widths, or its bad row and reason" (
  rows: [(SmallRow, Growth)],
  setup: u8,
) {
  shapes = rows.first_items(5).map(((small, growth)) => shape_of(small, growth))
  setup_rows = setup % (shapes.size + 1)
  widest = 4_000  // Five rows that each make 1 of every 4 stitches have two widths below this.
  expect outcome_of(shapes, setup_rows, widest)
    == knitting_model.outcome(shapes, setup_rows, widest)
}

test "every pair of rows with small numbers has the model's widths, or its bad row and reason" {
  var shapes = List<Shape>()
  for edges in [(0, 0), (0, 1), (1, 0), (1, 1), (2, 1)] {
    shapes.push(row(edges, (0, 0)))
    for uses in 1..=3 {
      for makes in 1..=3 { shapes.push(row(edges, (uses, makes))) }
    }
  }

  setup_rows = each(0, 1, 2)
  for first in shapes {
    for second in shapes {
      expect outcome_of([first, second], setup_rows, 40)
        == knitting_model.outcome([first, second], setup_rows, 40)
    }
  }
}

test "rows with a stated multiple have the model's widths, or its bad row and reason" (
  rows: [(SmallRow, Growth)],
  setup: u8,
  repeat: u8,
  edges: Few,
) {
  shapes = rows.first_items(5).map(((small, growth)) => shape_of(small, growth))
  setup_rows = setup % (shapes.size + 1)
  stated = Multiple { repeat: [12, 24, 36, 6, 4, 3, 2, 1][repeat % 8], edges }
  expect outcome_of(shapes, setup_rows, 4_000, stated)
    == knitting_model.outcome(shapes, setup_rows, 4_000, stated)
}

test "every pair of small repeats with a stated multiple agrees with the model" {
  var shapes = List<Shape>()
  for edges in 0..=5 {
    for repeat in 0..=6 { shapes.push(level(edges, repeat)) }
  }

  stated = Multiple { repeat: each(2, 6, 12, 30), edges: each(0, 1, 5, 8) }
  for first in shapes {
    for second in shapes {
      expect outcome_of([first, second], 0, 120, stated)
        == knitting_model.outcome([first, second], 0, 120, stated)
    }
  }
}

test "9,999 stitches aren't too many, wherever the count is highest" {
  expect widths_of([row((0, 0), (101, 1)), level(0, 99)], 2) == from(9_999, 9_999)
  expect widths_of([level(0, 99), row((0, 0), (1, 101))], 2) == from(99, 99)
  expect widths_of([level(1, 2), level(9_998, 1)], 0) == from(9_999, 2)
}

test "10,000 stitches are too many, wherever the count is highest" {
  shapes = each(
    [row((0, 0), (100, 1)), level(0, 100)],
    [level(0, 100), row((0, 0), (1, 100))],
    [level(0, 2), level(9_998, 1)],
    [row((0, 99), (100, 1)), level(0, 100)],  // Its widths are 100, 10,100 and so on.
  )
  expect widths_of(shapes, 2) fails BadRow { row: 1, reason: :too_wide }
}

test "a row is in step with all the rows below it, and not just the last" {
  expect widths_of([level(0, 12), level(0, 4), level(0, 6)], 0) == from(12, 12)
  expect widths_of([level(0, 4), plain, level(0, 6)], 0) fails BadRow {
    row: 2,
    reason: :out_of_step(_),
  }
}
