// Lays a pattern out in squares across one width, as it looks from the right side of the fabric.
//
// Columns count from 0 at the right-hand edge, where a right-side row begins. Squares are only
// worked out for the part that's asked for, so a wide chart costs no more than a narrow one.
import ./abbreviations { Side, Stitch, side_of, squares_for }
import ./adjusting_row { AdjustingRow }
import ./borders { Borders }
import ./design { Design, Working, adds_up }
import ./row { Row, Run, copies_of }
import ./series { Count }

part chart_lemmas

// `part` counts the stitch's squares from 0, in the order that they're worked.
pub data Square { symbol: Char, stitch: Frozen<Stitch>, part: Size }

// `number` counts the design's rows from 1, and is 0 for an adjusting row. `period` is how many of
// its squares go with one repeat of the whole pattern.
pub type ChartRow {
  pub readonly number: Size,
  pub readonly row: Frozen<Row>,
  pub readonly side: Side,
  pub readonly working: Working,
  squares: Size,
  period: Size,
}
  claim @squares == as_knitted(@row.value, @working.repeats).size

// A square without its symbol.
spec data Piece { stitch: Frozen<Stitch>, part: Int }

spec fn piece_in(square: Square) -> Piece { Piece { stitch: square.stitch, part: square.part } }

// A row's squares, in the order that they're worked.
spec fn as_knitted(row: Row, repeats: Int) -> [Piece] {
  by_square(row.before.stitches)
    + copies_of(by_square(row.repeat.stitches), repeats)
    + by_square(row.after.stitches)
}

spec fn from_the_right(row: ChartRow) -> [Piece] {
  knitted = as_knitted(row.row.value, row.working.repeats)
  if row.side is :right_side { knitted } else { knitted.reversed() }
}

spec fn by_square(stitches: [Frozen<Stitch>]) -> [Piece] {
  claim result.size == stitches.sum(stitch => max(stitch.tally.makes, 1))

  last = stitches.last() else return []
  by_square(stitches[..stitches.size - 1]) + pieces_of(last, max(last.tally.makes, 1))
}

spec fn pieces_of(stitch: Frozen<Stitch>, count: Int) -> [Piece] {
  range_list(0, count).map(part => Piece { stitch, part })
}

// The columns that the pattern's repeats take up, `size` for each, from column `start`.
pub data Repeats { start: Size, size: Size, count: Size }

// `rows` starts from the bottom. The borders count in `columns`, but not in a row's `working`.
pub type Chart {
  pub readonly rows: List<ChartRow>,
  pub readonly columns: Size,
  pub readonly borders: Borders? = none,
  pub readonly adjusting_row: AdjustingRow? = none,  // It's also the first of the rows.
  spacing: Repeats,
  lead: Size,
  is_edging: Bool,
}
  claim every row in @rows {
    row.period <= @spacing.size and row.span(@spacing) + width_of(@borders) <= @columns
  }

fn width_of(borders: Borders?) -> Size {
  if borders is some(both) { both.right + both.left } else { 0 }
}

// The rows are the design's, in order and on alternate sides. The first uses `width` stitches,
// and each of the others uses what the one below it made.
pub spec fn is_worked_on(rows: [ChartRow], design: Design, width: Int) -> Bool {
  rows.size >= design.rows.size and every up, row in rows {
    row.number - 1
        == (if up < design.rows.size { up } else { up - design.rows.size + design.setup_rows })
      and design.rows.get(row.number - 1) == row.row
      and (row.side == design.first_side) == (up % 2 == 0)
      and adds_up(row.row.value, row.working)
      and row.working.uses == if up == 0 { width } else { rows[up - 1].working.makes }
  }
}

pub spec fn is_pattern_alone(chart: Chart) -> Bool {
  chart.borders is none and chart.adjusting_row is none
}

// The rows above any adjusting row.
pub spec fn pattern_rows(chart: Chart) -> [ChartRow] {
  if chart.adjusting_row is none or chart.rows.is_empty() {
    chart.rows[..]
  } else {
    chart.rows[1..]
  }
}

spec fn in_borders(chart: Chart) -> Int {
  (chart.borders?.right else 0) + (chart.borders?.left else 0)
}

// With any borders, the first row uses `count` stitches, and each of the others uses what the one
// below it made.
pub spec fn is_knitted_from(chart: Chart, count: Int) -> Bool {
  chart.rows.size > 0 and every up, row in chart.rows {
    adds_up(row.row.value, row.working)
      and row.working.uses + in_borders(chart)
        == if up == 0 { count } else { chart.rows[up - 1].working.makes + in_borders(chart) }
  }
}

pub fn Chart.new(design: Design, width: Count) -> Chart {
  require design.widths.has(width)
  claim is_worked_on(result.rows, design, width) and is_pattern_alone(result)

  rows = rows_of(design, width)

  // The repeats are marked out by the row that shows them best.
  lead = rows.find_max_by(row => (row.period, squares_in(row.row.repeat)))
    else panic("a design has rows")
  best = rows[lead]
  spacing = Repeats {
    start: squares_in(if best.side is :right_side { best.row.before } else { best.row.after }),
    size: best.period,
    count: if best.period > 0 {
      best.working.repeats * squares_in(best.row.repeat) / best.period
    } else {
      0
    },
  }

  columns = rows.map(row => row.span(spacing)).max() else panic("a design has rows")

  // A panel whose rows can't all be centered is taken to have a straight right-hand edge.
  is_edging = design.widths.step == 0 and rows.any(row => row.squares % 2 != columns % 2)
  Chart { rows, columns, spacing, lead, is_edging }
}

pub fn Chart.add_borders(edit self, borders: Borders) {
  require @borders is none and @adjusting_row is none
  claim @borders == borders and @rows == old @rows and @adjusting_row is none

  @columns += borders.right + borders.left
  @borders = borders
}

// Puts it under the other rows, and spaces it out like a plain row. `step` is the design's repeat.
pub fn Chart.add_adjusting_row(edit self, adjusting: AdjustingRow, step: Count) {
  require @borders is none and @adjusting_row is none
  claim @adjusting_row == adjusting and @borders is none
  claim @rows.size == (old @rows).size + 1 and @rows[1..] == old @rows
  claim @rows[0].number == 0
    and @rows[0].row == adjusting.row
    and @rows[0].side == adjusting.side
    and adds_up(adjusting.row.value, @rows[0].working)

  stitches = adjusting.row.before
  bottom = ChartRow {
    number: 0,
    row: adjusting.row,
    side: adjusting.side,
    working: Working { repeats: 0, uses: stitches.tally.uses, makes: stitches.tally.makes },
    squares: squares_in(stitches),
    period: min(step, @spacing.size),
  }

  @columns = max(@columns, bottom.span(@spacing))
  @rows.insert(0, bottom)
  @lead += 1
  @adjusting_row = adjusting
}

// What a row uses and makes from edge to edge. A border's stitches each use one and make one.
pub fn Chart.uses(self, row: ChartRow) -> Size {
  claim result == row.working.uses + in_borders(self)

  row.working.uses + width_of(@borders)
}

pub fn Chart.makes(self, row: ChartRow) -> Size {
  claim result == row.working.makes + in_borders(self)

  row.working.makes + width_of(@borders)
}

fn rows_of(design: Design, width: Count) -> List<ChartRow> {
  claim is_worked_on(result, design, width)

  var rows = List<ChartRow>(), step: Int = design.widths.step
  workings = design.work(width)
  for at, working in workings {
    invariant rows.size == at and every up, row in rows {
      row.number == up + 1
        and row.row == design.rows[up]
        and row.working == workings[up]
        and row.side == side_of(up + 1, design.first_side)
    }

    row = design.rows[at]
    per_step = if row.shape.repeat is some(tally) { step / tally.uses } else { 0 }
    step = per_step * row.repeat.tally.makes
    rows.push(ChartRow {
      number: at + 1,
      row,
      side: side_of(at + 1, design.first_side),
      working,
      squares: squares_in(row.before)
        + working.repeats * squares_in(row.repeat)
        + squares_in(row.after),
      period: per_step * squares_in(row.repeat),
    })
  }

  // An odd number of rows falls on the other side the next time through, so that's shown too.
  repeated = rows[design.setup_rows..]
  if repeated.size % 2 == 1 {
    rows.append(repeated.map(row => ChartRow { ..row, side: row.side.other }))
  }

  rows
}

fn squares_in(run: Run) -> Size {
  claim result == by_square(run.stitches).size

  run.stitches.sum(stitch => Int(squares_for(stitch.tally)))
}

pub fn Chart.repeats(self) -> Repeats {
  Repeats { ..@spacing, start: @indent(@rows[@lead]) + @spacing.start }
}

// A row with fewer stitches in each repeat has a gap at the start of each, which keeps the repeats
// above one another. This is how many of those it has.
fn ChartRow.gaps(self, spacing: Repeats) -> Size {
  if @period == 0 {
    0
  } else {
    min(spacing.count, max(@squares - spacing.start, 0) / @period)
  }
}

fn ChartRow.span(self, spacing: Repeats) -> Size {
  @squares + @gaps(spacing) * (spacing.size - @period)
}

// A row that's narrower even with its gaps is centered, except in an edging.
fn Chart.indent(self, row: ChartRow) -> Size {
  spare = @columns - width_of(@borders) - row.span(@spacing)
  (@borders?.right else 0) + if @is_edging { 0 } else { spare / 2 }
}

// The row's square in this column, if that's in a border.
fn Chart.border_square(self, row: ChartRow, column: Size) -> Square? {
  borders = try @borders
  if column >= borders.right and not @columns - borders.left <= column < @columns { return none }
  stitch = borders.stitch(row.side)
  Square { symbol: stitch.symbol(row.side)[0], stitch, part: 0 }
}

// How many of its gaps would be to the right of a square, if a gap could go through a stitch.
fn ChartRow.gaps_before(self, spacing: Repeats, square: Int) -> Size {
  if square < spacing.start or @period == 0 { return 0 }
  min((square - spacing.start) / @period + 1, @gaps(spacing))
}

// The square that would then be this far along the row, or else just after the gap that's there.
fn ChartRow.square_near(self, spacing: Repeats, along: Size) -> Size {
  if along < spacing.start { return along }

  gap = spacing.size - @period
  gaps = @gaps(spacing)
  past_edge = along - spacing.start
  if past_edge >= gaps * spacing.size { return along - gaps * gap }
  spacing.start + past_edge / spacing.size * @period + max(past_edge % spacing.size - gap, 0)
}

// Which of the row's squares is in this column, counting from the right. A stitch's squares stay
// with its middle one, so a gap that would cut it goes to its nearer end.
fn Chart.square_in(self, spelled: SpelledRow, column: Size) -> Size? {
  row = spelled.row
  along = column - @indent(row)
  if not 0 <= along < row.span(@spacing) { return none }

  (first, end) = spelled.stitch_around(row.square_near(@spacing, along))
  square = along - row.gaps_before(@spacing, (first + end) / 2) * (@spacing.size - row.period)
  if first <= square < end { square } else { none }
}

// Each of a row's squares has one column in the chart, between any borders, and they're in order.
pub proof fn each_square_is_placed_once(
  chart: Chart,
  spelled: SpelledRow,
  right: Size,
  left: Size,
  square: Size,
) {
  require chart.rows.has(spelled.row)
  claim if chart.square_in(spelled, right) is some(found) {
    (chart.borders?.right else 0) <= right < chart.columns - (chart.borders?.left else 0)
      and found < spelled.row.squares
  }

  claim if right < left
      and chart.square_in(spelled, right) is some(first)
      and chart.square_in(spelled, left) is some(second) {
    first < second
  }

  claim if square < spelled.row.squares {
    Size.of(column_of(chart, spelled.row, square)) is some(column)
      and chart.square_in(spelled, column) == square
  }

  found_in_its_column(chart, spelled, right)
  found_in_its_column(chart, spelled, left)  // So both are in the order of `column_of`.
  if chart.square_in(spelled, right) is some(first)
      and chart.square_in(spelled, left) is some(second)
      and second <= first {
    columns_are_in_order(chart, spelled.row, second, first)
  }

  if square < spelled.row.squares { its_column_finds_it(chart, spelled, square) }
}

// Nothing comes between two squares of one stitch. A stitch's first square has `part` 0.
pub proof fn no_stitch_is_cut(chart: Chart, spelled: SpelledRow, column: Size, square: Size) {
  require chart.rows.has(spelled.row), square + 1 < spelled.row.squares

  spec worked_later = if spelled.row.side is :right_side { square + 1 } else { square }
  claim if chart.square_in(spelled, column) == square
      and from_the_right(spelled.row)[worked_later].part > 0 {
    Size.of(column + 1) is some(next) and chart.square_in(spelled, next) == square + 1
  }

  stitches_do_not_overlap(spelled.row, square, square + 1)
  stitches_do_not_overlap(spelled.row, square + 1, square)
  found_in_its_column(chart, spelled, column)
  its_column_finds_it(chart, spelled, square + 1)
}

// The squares in `count` columns from `first`, from right to left. One with no stitch is none.
pub fn Chart.squares(self, row: ChartRow, first: Size, count: Size) -> List<Square?> {
  claim result.size == count
  claim every offset, square in result {
    match @square_in(SpelledRow.new(row), first + offset) {
      some(at) => square is some(drawn) and from_the_right(row).get(at) == piece_in(drawn)
      none => square?.stitch == border_stitch(self, row.side, first + offset)
    }
  }

  spelled = SpelledRow.new(row)
  List.filled_by(count, offset => {
    from_right = @square_in(spelled, first + offset) else return @border_square(row, first + offset)
    spelled.square(from_right)
  })
}

// Every row's outermost columns are its borders.
spec fn border_stitch(chart: Chart, side: Side, column: Int) -> Frozen<Stitch>? {
  borders = try chart.borders
  from_left = chart.columns - 1 - column
  if column < borders.right or 0 <= from_left < borders.left { borders.stitch(side) } else { none }
}

// A row with the squares of its edges and of one repeat.
type SpelledRow { row: ChartRow, before: List<Square>, repeat: List<Square>, after: List<Square> }
  claim @before.map(square => piece_in(square)) == by_square(@row.row.before.stitches)
  claim @repeat.map(square => piece_in(square)) == by_square(@row.row.repeat.stitches)
  claim @after.map(square => piece_in(square)) == by_square(@row.row.after.stitches)

fn SpelledRow.new(row: ChartRow) -> SpelledRow {
  SpelledRow {
    row,
    before: spell_out(row.row.before, row.side),
    repeat: spell_out(row.row.repeat, row.side),
    after: spell_out(row.row.after, row.side),
  }
}

fn SpelledRow.square(self, from_right: Size) -> Square {
  claim if from_right < @row.squares { piece_in(result) == from_the_right(@row)[from_right] }

  worked = if @row.side is :right_side { from_right } else { @row.squares - 1 - from_right }
  past_edge = worked - @before.size
  repeated = @row.working.repeats * @repeat.size
  if past_edge < 0 {
    @before[worked]
  } else if past_edge < repeated {
    proof find_in_copies(by_square(@row.row.repeat.stitches), @row.working.repeats, past_edge)
    @repeat[past_edge % @repeat.size]
  } else {
    @after[past_edge - repeated]
  }
}

// Where a square's stitch starts and ends, counting from the right.
fn SpelledRow.stitch_around(self, from_right: Size) -> (Int, Int) {
  claim if from_right < @row.squares { result == stitch_of(@row, from_right) }

  square = @square(from_right)
  size = squares_for(square.stitch.tally)
  first = from_right - if @row.side is :right_side { square.part } else { size - 1 - square.part }
  (first, first + size)
}

// The run's squares in the order that they're worked.
fn spell_out(run: Run, side: Side) -> List<Square> {
  claim result.map(square => piece_in(square)) == by_square(run.stitches)

  var squares = List<Square>()
  for at, stitch in run.stitches {
    invariant squares.map(square => piece_in(square)) == by_square(run.stitches[..at])

    symbol = stitch.symbol(side)
    for part in 0..symbol.size {
      invariant squares.map(square => piece_in(square))
        == by_square(run.stitches[..at]) + pieces_of(stitch, part)

      squares.push(Square {
        symbol: symbol[if side is :right_side { symbol.size - 1 - part } else { part }],
        stitch,
        part,
      })
    }
  }

  squares
}

// A stitch that's in the chart, and the side that it's worked on.
pub data KeyEntry { stitch: Frozen<Stitch>, side: Side }

// What each of the chart's symbols stands for, with the right side's stitches first.
pub fn Chart.key(self) -> Map<Text, List<KeyEntry>> {
  var key = Map<Text, List<KeyEntry>>()
  for side in Side.all {
    for row in @rows {
      if row.side != side { continue }
      var kinds = row.row.kinds()
      if @borders is some(borders) { kinds.push(borders.stitch(side)) }
      for stitch in kinds {
        edit entries = key.get_or_insert(stitch.symbol(side).map(char => "{char}").join(""), [])
        if not entries.any(entry => entry.side == side and entry.stitch.name == stitch.name) {
          entries.push(KeyEntry { stitch, side })
        }
      }
    }
  }

  key
}

// Whether some squares stand for no stitch.
pub fn Chart.has_gaps(self) -> Bool {
  @rows.any(row => row.squares + width_of(@borders) < @columns)
}
