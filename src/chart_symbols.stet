// Spells a chart's stitches out as symbols, and gives the key to those.
part of chart

// `part` counts the stitch's squares from 0, in the order that they're worked.
pub data Square { symbol: Char, stitch: Frozen<Stitch>, part: Size }

// The squares in `count` columns from `first`, from right to left. One with no stitch is none.
pub fn Chart.squares(self, row: ChartRow, first: Size, count: Size) -> List<Square?> {
  claim result.size == count
  claim every offset, square in result {
    match @square_in(SpelledRow.new(row), first + offset) {
      some(at) => square is some(drawn) and from_the_right(row).get(at) == piece_in(drawn)
      none => square?.stitch == border_stitch(self, row.side, first + offset)
    }
  }

  spelled = SpelledRow.new(row)
  List.filled_by(count, offset => {
    from_right = @square_in(spelled, first + offset) else return @border_square(row, first + offset)
    spelled.square(from_right)
  })
}

// The row's square in this column, if that's in a border.
fn Chart.border_square(self, row: ChartRow, column: Size) -> Square? {
  borders = try @borders
  if column >= borders.right and not @columns - borders.left <= column < @columns { return none }
  stitch = borders.stitch(row.side)
  Square { symbol: stitch.symbol(row.side)[0], stitch, part: 0 }
}

// Every row's outermost columns are its borders.
spec fn border_stitch(chart: Chart, side: Side, column: Int) -> Frozen<Stitch>? {
  borders = try chart.borders
  from_left = chart.columns - 1 - column
  if column < borders.right or 0 <= from_left < borders.left { borders.stitch(side) } else { none }
}

// A row with the squares of its edges and of one repeat.
type SpelledRow { row: ChartRow, before: List<Square>, repeat: List<Square>, after: List<Square> }
  claim @before.map(square => piece_in(square)) == by_square(@row.row.before.stitches)
  claim @repeat.map(square => piece_in(square)) == by_square(@row.row.repeat.stitches)
  claim @after.map(square => piece_in(square)) == by_square(@row.row.after.stitches)

fn SpelledRow.new(row: ChartRow) -> SpelledRow {
  SpelledRow {
    row,
    before: spell_out(row.row.before, row.side),
    repeat: spell_out(row.row.repeat, row.side),
    after: spell_out(row.row.after, row.side),
  }
}

fn SpelledRow.square(self, from_right: Size) -> Square {
  claim if from_right < @row.squares { piece_in(result) == from_the_right(@row)[from_right] }

  worked = if @row.side is :right_side { from_right } else { @row.squares - 1 - from_right }
  past_edge = worked - @before.size
  repeated = @row.working.repeats * @repeat.size
  if past_edge < 0 {
    @before[worked]
  } else if past_edge < repeated {
    proof find_in_copies(by_square(@row.row.repeat.stitches), @row.working.repeats, past_edge)
    @repeat[past_edge % @repeat.size]
  } else {
    @after[past_edge - repeated]
  }
}

// Where a square's stitch starts and ends, counting from the right.
fn SpelledRow.stitch_around(self, from_right: Size) -> (Int, Int) {
  claim if from_right < @row.squares { result == stitch_of(@row, from_right) }

  square = @square(from_right)
  size = squares_for(square.stitch.tally)
  first = from_right - if @row.side is :right_side { square.part } else { size - 1 - square.part }
  (first, first + size)
}

// The run's squares in the order that they're worked.
fn spell_out(run: Run, side: Side) -> List<Square> {
  claim result.map(square => piece_in(square)) == by_square(run.stitches)

  var squares = List<Square>()
  for at, stitch in run.stitches {
    invariant squares.map(square => piece_in(square)) == by_square(run.stitches[..at])

    symbol = stitch.symbol(side)
    for part in 0..symbol.size {
      invariant squares.map(square => piece_in(square))
        == by_square(run.stitches[..at]) + pieces_of(stitch, part)

      squares.push(Square {
        symbol: symbol[if side is :right_side { symbol.size - 1 - part } else { part }],
        stitch,
        part,
      })
    }
  }

  squares
}

// A stitch that's in the chart, and the side that it's worked on.
pub data KeyEntry { stitch: Frozen<Stitch>, side: Side }

// What each of the chart's symbols stands for, with the right side's stitches first.
pub fn Chart.key(self) -> Map<Text, List<KeyEntry>> {
  var key = Map<Text, List<KeyEntry>>()
  for side in Side.all {
    for row in @rows {
      if row.side != side { continue }
      var kinds = row.row.kinds()
      if @borders is some(borders) { kinds.push(borders.stitch(side)) }
      for stitch in kinds {
        edit entries = key.get_or_insert(stitch.symbol(side).map(char => "{char}").join(""), [])
        if not entries.any(entry => entry.side == side and entry.stitch.name == stitch.name) {
          entries.push(KeyEntry { stitch, side })
        }
      }
    }
  }

  key
}
