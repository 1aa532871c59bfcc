// Works out a chart's rows: the side of each, and how many repeats and squares it has.
part of chart

// `number` counts the design's rows from 1, and is 0 for an adjusting row. `period` is how many of
// its squares go with one repeat of the whole pattern.
pub type ChartRow {
  pub readonly number: Size,
  pub readonly row: Frozen<Row>,
  pub readonly side: Side,
  pub readonly working: Working,
  squares: Size,
  period: Size,
}
  claim @squares == as_knitted(@row.value, @working.repeats).size

// The rows are the design's, in order and on alternate sides. The first uses `width` stitches,
// and each of the others uses what the one below it made.
pub spec fn is_worked_on(rows: [ChartRow], design: Design, width: Int) -> Bool {
  rows.size >= design.rows.size and every up, row in rows {
    row.number - 1
        == (if up < design.rows.size { up } else { up - design.rows.size + design.setup_rows })
      and design.rows.get(row.number - 1) == row.row
      and (row.side == design.first_side) == (up % 2 == 0)
      and adds_up(row.row.value, row.working)
      and row.working.uses == if up == 0 { width } else { rows[up - 1].working.makes }
  }
}

fn rows_of(design: Design, width: Count) -> List<ChartRow> {
  claim is_worked_on(result, design, width)

  var rows = List<ChartRow>(), step: Int = design.widths.step
  workings = design.work(width)
  for at, working in workings {
    invariant rows.size == at and every up, row in rows {
      row.number == up + 1
        and row.row == design.rows[up]
        and row.working == workings[up]
        and row.side == side_of(up + 1, design.first_side)
    }

    row = design.rows[at]
    per_step = if row.shape.repeat is some(tally) { step / tally.uses } else { 0 }
    step = per_step * row.repeat.tally.makes
    rows.push(ChartRow {
      number: at + 1,
      row,
      side: side_of(at + 1, design.first_side),
      working,
      squares: squares_in(row.before)
        + working.repeats * squares_in(row.repeat)
        + squares_in(row.after),
      period: per_step * squares_in(row.repeat),
    })
  }

  // An odd number of rows falls on the other side the next time through, so that's shown too.
  repeated = rows[design.setup_rows..]
  if repeated.size % 2 == 1 {
    rows.append(repeated.map(row => ChartRow { ..row, side: row.side.other }))
  }

  rows
}

fn squares_in(run: Run) -> Size {
  claim result == by_square(run.stitches).size

  run.stitches.sum(stitch => Int(squares_for(stitch.tally)))
}

// A square without its symbol.
spec data Piece { stitch: Frozen<Stitch>, part: Int }

spec fn piece_in(square: Square) -> Piece { Piece { stitch: square.stitch, part: square.part } }

// A row's squares, in the order that they're worked.
spec fn as_knitted(row: Row, repeats: Int) -> [Piece] {
  by_square(row.before.stitches)
    + copies_of(by_square(row.repeat.stitches), repeats)
    + by_square(row.after.stitches)
}

spec fn from_the_right(row: ChartRow) -> [Piece] {
  knitted = as_knitted(row.row.value, row.working.repeats)
  if row.side is :right_side { knitted } else { knitted.reversed() }
}

spec fn by_square(stitches: [Frozen<Stitch>]) -> [Piece] {
  claim result.size == stitches.sum(stitch => max(stitch.tally.makes, 1))

  last = stitches.last() else return []
  by_square(stitches[..stitches.size - 1]) + pieces_of(last, max(last.tally.makes, 1))
}

spec fn pieces_of(stitch: Frozen<Stitch>, count: Int) -> [Piece] {
  range_list(0, count).map(part => Piece { stitch, part })
}
