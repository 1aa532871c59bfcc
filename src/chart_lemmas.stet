// Why a chart has each stitch of a row once, and in order.
part of chart

// The column that a square goes in: the inverse of `Chart.square_in`.
spec fn column_of(chart: Chart, row: ChartRow, square: Int) -> Int {
  past_edge = square - chart.spacing.start
  gaps = if past_edge < 0 or row.period == 0 {
    0
  } else {
    min(past_edge / row.period + 1, row.gaps(chart.spacing))
  }

  chart.indent(row) + square + gaps * (chart.spacing.size - row.period)
}

proof fn find_in_copies(stitches: [Frozen<Stitch>], count: Int, at: Int) {
  require 0 <= at < count * stitches.size
  claim copies_of(stitches, count)[at] == stitches[at % stitches.size]

  if at < (count - 1) * stitches.size { find_in_copies(stitches, count - 1, at) }
}
