// Why a chart has each stitch of a row once, and in order.
part of chart

// Where a square's stitch starts and ends, counting from the right.
spec fn stitch_of(row: ChartRow, square: Int) -> (Int, Int) {
  piece = from_the_right(row).get(square) else return (square, square + 1)
  size = max(piece.stitch.tally.makes, 1)
  first = square - if row.side is :right_side { piece.part } else { size - 1 - piece.part }
  (first, first + size)
}

spec fn middle_of(row: ChartRow, square: Int) -> Int {
  (first, end) = stitch_of(row, square)
  (first + end) / 2
}

// How far the gaps move a stitch that has this middle square.
spec fn shift_of(row: ChartRow, spacing: Spacing, middle: Int) -> Int {
  claim if row.period <= spacing.size {
    0 <= result <= row.gaps(spacing) * (spacing.size - row.period)
  }

  past_edge = middle - spacing.edge
  if past_edge < 0 or row.period == 0 { return 0 }
  min(past_edge / row.period + 1, row.gaps(spacing)) * (spacing.size - row.period)
}

// The column that a square goes in: the inverse of `Chart.square_in`.
spec fn column_of(chart: Chart, row: ChartRow, square: Int) -> Int {
  chart.indent(row) + square + shift_of(row, chart.spacing, middle_of(row, square))
}

proof fn find_in_copies(stitches: [Piece], count: Int, at: Int) {
  require 0 <= at < count * stitches.size
  claim copies_of(stitches, count)[at] == stitches[at % stitches.size]

  if at < (count - 1) * stitches.size { find_in_copies(stitches, count - 1, at) }
}

// The piece at `at` has room for its whole stitch, and `other` is of that stitch if it's in that
// room.
spec fn is_whole_at(pieces: [Piece], at: Int, other: Int) -> Bool {
  piece = pieces.get(at) else return true
  first = at - piece.part
  end = first + max(piece.stitch.tally.makes, 1)
  0 <= first <= at < end <= pieces.size
    and if first <= other < end {
      pieces[other] == Piece { stitch: piece.stitch, part: other - first }
    }
}

proof fn run_is_whole(stitches: [Frozen<Stitch>], at: Int, other: Int) {
  claim is_whole_at(by_square(stitches), at, other)

  if not stitches.is_empty() { run_is_whole(stitches[..stitches.size - 1], at, other) }
}

proof fn repeats_are_whole(stitches: [Frozen<Stitch>], count: Int, at: Int, other: Int) {
  claim is_whole_at(copies_of(by_square(stitches), count), at, other)

  if count <= 0 { return }
  earlier = copies_of(by_square(stitches), count - 1)
  repeats_are_whole(stitches, count - 1, at, other)
  run_is_whole(stitches, at - earlier.size, other - earlier.size)
}

proof fn row_is_whole(row: Row, repeats: Int, at: Int, other: Int) {
  claim is_whole_at(as_knitted(row, repeats), at, other)

  edge = by_square(row.before.stitches)
  repeated = copies_of(by_square(row.repeat.stitches), repeats)
  done = edge.size + repeated.size
  run_is_whole(row.before.stitches, at, other)
  repeats_are_whole(row.repeat.stitches, repeats, at - edge.size, other - edge.size)
  run_is_whole(row.after.stitches, at - done, other - done)
}

// A stitch's squares all agree on where it starts and ends.
proof fn stitches_do_not_overlap(row: ChartRow, square: Int, other: Int) {
  require 0 <= square < row.squares
  claim {
    (first, end) = stitch_of(row, square)
    0 <= first <= square < end <= row.squares
      and if first <= other < end { stitch_of(row, other) == (first, end) }
  }

  row_is_whole(row.row.value, row.working.repeats, square, other)
  row_is_whole(
    row.row.value,
    row.working.repeats,
    row.squares - 1 - square,
    row.squares - 1 - other,
  )
}

proof fn columns_are_in_order(chart: Chart, row: ChartRow, right: Int, left: Int) {
  require chart.rows.has(row), 0 <= right <= left < row.squares
  claim column_of(chart, row, right) <= column_of(chart, row, left)

  stitches_do_not_overlap(row, right, stitch_of(row, left).0)
  stitches_do_not_overlap(row, left, stitch_of(row, left).0)
  stitches_do_not_overlap(row, left, right)
  gaps_are_in_order(row, chart.spacing, middle_of(row, right), middle_of(row, left))
}

proof fn gaps_are_in_order(row: ChartRow, spacing: Spacing, right: Int, left: Int) {
  require right <= left, row.period <= spacing.size
  claim shift_of(row, spacing, right) <= shift_of(row, spacing, left)
}

proof fn found_in_its_column(chart: Chart, spelled: SpelledRow, column: Size) {
  require chart.rows.has(spelled.row)
  claim if chart.square_in(spelled, column) is some(square) {
    square < spelled.row.squares and column_of(chart, spelled.row, square) == column
  }

  square = chart.square_in(spelled, column) else return
  near = spelled.row.square_near(chart.spacing, column - chart.indent(spelled.row))
  stitches_do_not_overlap(spelled.row, near, square)
}

// `square_near` reaches a square just where that would be, if a gap could go through a stitch.
proof fn near_is_exact(row: ChartRow, spacing: Spacing, square: Int, along: Size) {
  require row.period <= spacing.size, square >= 0
  claim if row.square_near(spacing, along) returns near {
    uncut = square + shift_of(row, spacing, square)
    (along < uncut or near >= square) and (along > uncut or near <= square)
  }
}

proof fn its_column_finds_it(chart: Chart, spelled: SpelledRow, square: Size) {
  require chart.rows.has(spelled.row), square < spelled.row.squares
  claim Size.of(column_of(chart, spelled.row, square)) is some(column)
    and chart.square_in(spelled, column) == square

  row = spelled.row
  middle = middle_of(row, square)
  along = square + shift_of(row, chart.spacing, middle)
  prove 0 <= along < row.span(chart.spacing)
  stitches_do_not_overlap(row, square, middle)
  gaps_are_in_order(row, chart.spacing, min(square, middle), max(square, middle))
  near_is_exact(row, chart.spacing, square, along)
  near_is_exact(row, chart.spacing, middle, along)
  stitches_do_not_overlap(row, square, row.square_near(chart.spacing, along))
}
