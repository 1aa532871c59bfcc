// Places each row's squares in the chart's columns.
//
// A row's `span` has its squares and the gaps between them, and starts after its `indent`. A place
// that's `along` a row is counted from the right-hand end of that span.
part of chart

// How rows are spaced out, so that their repeats are above one another. After a row's first `edge`
// squares from the right, there's room for `count` repeats of `size` columns each.
data Spacing { edge: Size, size: Size, count: Size }

// Finds the row that shows the repeats best: the one with the most squares in a repeat of the whole
// pattern. Of those it takes the longest written repeat, so a lace row wins over a plain one.
fn choose_guide_row(rows: [ChartRow]) -> Size {
  rows.find_max_by(row => (row.period, squares_in(row.row.repeat))) else panic("a design has rows")
}

fn Spacing.of(guide: ChartRow) -> Spacing {
  Spacing {
    edge: squares_in(if guide.side is :right_side { guide.row.before } else { guide.row.after }),
    size: guide.period,
    count: if guide.period > 0 {
      guide.working.repeats * squares_in(guide.row.repeat) / guide.period
    } else {
      0
    },
  }
}

// The columns that the pattern's repeats take up, `size` for each, from column `start`.
pub data Repeats { start: Size, size: Size, count: Size }

pub fn Chart.repeats(self) -> Repeats {
  Repeats {
    start: @indent(@rows[@guide_row]) + @spacing.edge,
    size: @spacing.size,
    count: @spacing.count,
  }
}

// Whether some squares stand for no stitch.
pub fn Chart.has_gaps(self) -> Bool {
  @rows.any(row => row.squares + width_of(@borders) < @columns)
}

// A row with fewer stitches in each repeat has a gap at the start of each, which keeps the repeats
// above one another. This is how many of those it has.
fn ChartRow.gaps(self, spacing: Spacing) -> Size {
  if @period == 0 {
    0
  } else {
    min(spacing.count, max(@squares - spacing.edge, 0) / @period)
  }
}

fn ChartRow.span(self, spacing: Spacing) -> Size {
  @squares + @gaps(spacing) * (spacing.size - @period)
}

// A row that's narrower even with its gaps is centered, except in an edging.
fn Chart.indent(self, row: ChartRow) -> Size {
  spare = @columns - width_of(@borders) - row.span(@spacing)
  (@borders?.right else 0) + if @is_edging { 0 } else { spare / 2 }
}

// How many of its gaps would be to the right of a square, if a gap could go through a stitch.
fn ChartRow.gaps_before(self, spacing: Spacing, square: Int) -> Size {
  if square < spacing.edge or @period == 0 { return 0 }
  min((square - spacing.edge) / @period + 1, @gaps(spacing))
}

// A first guess at which square is this far along the row, or else is next after the gap there. It
// puts each gap exactly at the start of its repeat, even inside a stitch, which `square_in` mends.
fn ChartRow.square_near(self, spacing: Spacing, along: Size) -> Size {
  if along < spacing.edge { return along }

  gap = spacing.size - @period
  gaps = @gaps(spacing)
  past_edge = along - spacing.edge
  if past_edge >= gaps * spacing.size { return along - gaps * gap }
  spacing.edge + past_edge / spacing.size * @period + max(past_edge % spacing.size - gap, 0)
}

// Which of the row's squares is in this column, counting from the right. A stitch's squares stay
// with its middle one, so a gap that would cut it goes to its nearer end.
fn Chart.square_in(self, spelled: SpelledRow, column: Size) -> Size? {
  row = spelled.row
  along = column - @indent(row)
  if not 0 <= along < row.span(@spacing) { return none }

  (first, end) = spelled.stitch_around(row.square_near(@spacing, along))
  square = along - row.gaps_before(@spacing, (first + end) / 2) * (@spacing.size - row.period)
  if first <= square < end { square } else { none }
}

// Each of a row's squares has one column in the chart, between any borders, and they're in order.
pub proof fn each_square_is_placed_once(
  chart: Chart,
  spelled: SpelledRow,
  right: Size,
  left: Size,
  square: Size,
) {
  require chart.rows.has(spelled.row)
  claim if chart.square_in(spelled, right) is some(found) {
    (chart.borders?.right else 0) <= right < chart.columns - (chart.borders?.left else 0)
      and found < spelled.row.squares
  }

  claim if right < left
      and chart.square_in(spelled, right) is some(first)
      and chart.square_in(spelled, left) is some(second) {
    first < second
  }

  claim if square < spelled.row.squares {
    Size.of(column_of(chart, spelled.row, square)) is some(column)
      and chart.square_in(spelled, column) == square
  }

  found_in_its_column(chart, spelled, right)
  found_in_its_column(chart, spelled, left)  // So both are in the order of `column_of`.
  if chart.square_in(spelled, right) is some(first)
      and chart.square_in(spelled, left) is some(second)
      and second <= first {
    columns_are_in_order(chart, spelled.row, second, first)
  }

  if square < spelled.row.squares { its_column_finds_it(chart, spelled, square) }
}

// Nothing comes between two squares of one stitch. A stitch's first square has `part` 0.
pub proof fn no_stitch_is_cut(chart: Chart, spelled: SpelledRow, column: Size, square: Size) {
  require chart.rows.has(spelled.row), square + 1 < spelled.row.squares

  spec worked_later = if spelled.row.side is :right_side { square + 1 } else { square }
  claim if chart.square_in(spelled, column) == square
      and from_the_right(spelled.row)[worked_later].part > 0 {
    Size.of(column + 1) is some(next) and chart.square_in(spelled, next) == square + 1
  }

  stitches_do_not_overlap(spelled.row, square, square + 1)
  stitches_do_not_overlap(spelled.row, square + 1, square)
  found_in_its_column(chart, spelled, column)
  its_column_finds_it(chart, spelled, square + 1)
}
