// Lays a pattern out in squares across one width, as it looks from the right side of the fabric.
//
// Columns count from 0 at the right-hand edge, where a right-side row begins. Squares are only
// worked out for the part that's asked for, so a wide chart costs no more than a narrow one.
import ./abbreviations { Side, Stitch, side_of, squares_for }
import ./adjusting_row { AdjustingRow }
import ./borders { Borders }
import ./design { Design, Working, adds_up }
import ./row { Row, Run, copies_of }
import ./series { Count }

part chart_rows, chart_columns, chart_symbols, chart_lemmas

// `rows` starts from the bottom. The borders count in `columns`, but not in a row's `working`.
pub type Chart {
  pub readonly rows: List<ChartRow>,
  pub readonly columns: Size,
  pub readonly borders: Borders? = none,
  pub readonly adjusting_row: AdjustingRow? = none,  // It's also the first of the rows.
  spacing: Spacing,
  guide_row: Size,  // The position of the row that sets the spacing and the brackets.
  is_edging: Bool,  // If so, narrow rows line up on the right, and aren't centered.
}
  claim every row in @rows {
    row.period <= @spacing.size and row.span(@spacing) + width_of(@borders) <= @columns
  }

fn width_of(borders: Borders?) -> Size {
  if borders is some(both) { both.right + both.left } else { 0 }
}

pub spec fn is_pattern_alone(chart: Chart) -> Bool {
  chart.borders is none and chart.adjusting_row is none
}

// The rows above any adjusting row.
pub spec fn pattern_rows(chart: Chart) -> [ChartRow] {
  if chart.adjusting_row is none or chart.rows.is_empty() {
    chart.rows[..]
  } else {
    chart.rows[1..]
  }
}

spec fn in_borders(chart: Chart) -> Int {
  (chart.borders?.right else 0) + (chart.borders?.left else 0)
}

// With any borders, the first row uses `count` stitches, and each of the others uses what the one
// below it made.
pub spec fn is_knitted_from(chart: Chart, count: Int) -> Bool {
  chart.rows.size > 0 and every up, row in chart.rows {
    adds_up(row.row.value, row.working)
      and row.working.uses + in_borders(chart)
        == if up == 0 { count } else { chart.rows[up - 1].working.makes + in_borders(chart) }
  }
}

pub fn Chart.new(design: Design, width: Count) -> Chart {
  require design.widths.has(width)
  claim is_worked_on(result.rows, design, width) and is_pattern_alone(result)

  rows = rows_of(design, width)

  guide_row = choose_guide_row(rows)
  spacing = Spacing.of(rows[guide_row])
  columns = rows.map(row => row.span(spacing)).max() else panic("a design has rows")

  // A panel whose rows can't all be centered is taken to have a straight right-hand edge.
  is_edging = design.widths.step == 0 and rows.any(row => row.squares % 2 != columns % 2)
  Chart { rows, columns, spacing, guide_row, is_edging }
}

pub fn Chart.add_borders(edit self, borders: Borders) {
  require @borders is none and @adjusting_row is none
  claim @borders == borders and @rows == old @rows and @adjusting_row is none

  @columns += borders.right + borders.left
  @borders = borders
}

// Puts it under the other rows, and spaces it out like a plain row. `step` is the design's repeat.
pub fn Chart.add_adjusting_row(edit self, adjusting: AdjustingRow, step: Count) {
  require @borders is none and @adjusting_row is none
  claim @adjusting_row == adjusting and @borders is none
  claim @rows.size == (old @rows).size + 1 and @rows[1..] == old @rows
  claim @rows[0].number == 0
    and @rows[0].row == adjusting.row
    and @rows[0].side == adjusting.side
    and adds_up(adjusting.row.value, @rows[0].working)

  stitches = adjusting.row.before
  bottom = ChartRow {
    number: 0,
    row: adjusting.row,
    side: adjusting.side,
    working: Working { repeats: 0, uses: stitches.tally.uses, makes: stitches.tally.makes },
    squares: squares_in(stitches),
    period: min(step, @spacing.size),
  }

  @columns = max(@columns, bottom.span(@spacing))
  @rows.insert(0, bottom)
  @guide_row += 1
  @adjusting_row = adjusting
}

// What a row uses and makes from edge to edge. A border's stitches each use one and make one.
pub fn Chart.uses(self, row: ChartRow) -> Size {
  claim result == row.working.uses + in_borders(self)

  row.working.uses + width_of(@borders)
}

pub fn Chart.makes(self, row: ChartRow) -> Size {
  claim result == row.working.makes + in_borders(self)

  row.working.makes + width_of(@borders)
}
