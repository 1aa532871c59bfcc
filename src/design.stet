// The rows of a pattern that has passed the check, and the widths that they fit.
import ./abbreviations { Side }
import ./fit { BadRow, fits }
import ./multiple { Multiple }
import ./row { Row }
import ./series { Count, Series, is_in }

pub type Design {
  pub readonly rows: List<Frozen<Row>>,
  pub readonly setup_rows: Size,  // These are worked once, and the others over and over.
  pub readonly first_side: Side,
  pub readonly widths: Series,
}
  claim 0 < @rows.size and @setup_rows <= @rows.size
  claim every width: Count {
    is_in(@widths, width) == fits(@rows.map(row => row.shape), @setup_rows, width)
  }

pub fn Design.new(
  take rows: List<Frozen<Row>>,
  setup_rows: Size,
  first_side: Side,
  stated: Multiple?,
) -> Design fails BadRow {
  require 0 < rows.size and setup_rows <= rows.size
  claim if succeeds {
    result.rows == rows and result.setup_rows == setup_rows and result.first_side == first_side
  }

  widths = fit.widths_of(rows.map(row => row.shape), setup_rows, stated)
  Design { rows, setup_rows, first_side, widths }
}

// How a row is worked on one particular width.
pub data Working { repeats: Size, uses: Size, makes: Size }

pub fn Design.work(self, width: Count) -> List<Working> {
  require @widths.has(width)
  claim result.size == @rows.size
  claim every at, working in result {
    adds_up(@rows[at].value, working)
      and working.uses == if at == 0 { width } else { result[at - 1].makes }
  }

  claim if @setup_rows < @rows.size { result[@setup_rows].uses == result[result.size - 1].makes }

  spec shapes = @rows.map(row => row.shape)
  proof fit.earlier_rows_work(shapes, 0, shapes.size, width)
  var workings = List<Working>(), on_needle: Size = width
  for at, row in @rows {
    invariant workings.size == at and fit.made_after(shapes, at, width) == on_needle
    invariant every done, working in workings {
      fit.made_after(shapes, done, width) == working.uses
    }

    invariant on_needle == if at == 0 { width } else { workings[at - 1].makes }

    proof fit.earlier_rows_work(shapes, at + 1, shapes.size, width)
    edges = row.shape.edges
    repeats = if row.shape.repeat is some(tally) {
      (on_needle - edges.uses) / tally.uses
    } else {
      0
    }

    makes = edges.makes + repeats * row.repeat.tally.makes
    workings.push(Working { repeats, uses: on_needle, makes })
    on_needle = makes
  }

  workings
}

// The row's edges and that many whole repeats use and make just what's said.
pub spec fn adds_up(row: Row, working: Working) -> Bool {
  (working.repeats == 0) == row.repeat.stitches.is_empty()
    and working.uses
      == row.before.tally.uses + working.repeats * row.repeat.tally.uses + row.after.tally.uses
    and working.makes
      == row.before.tally.makes + working.repeats * row.repeat.tally.makes + row.after.tally.makes
}
