// The rows of a pattern that has passed the check, and the widths that they fit.
import ./abbreviations { Side }
import ./fit { BadRow, fits }
import ./row { Row }
import ./series { Count, Series, is_in }

pub type Design {
  pub readonly rows: List<Frozen<Row>>,
  pub readonly setup_rows: Size,  // These are worked once, and the others over and over.
  pub readonly first_side: Side,
  pub readonly widths: Series,
}
  claim 0 < @rows.size and @setup_rows <= @rows.size
  claim every width: Count {
    is_in(@widths, width) == fits(@rows.map(row => row.shape), @setup_rows, width)
  }

pub fn Design.new(take rows: List<Frozen<Row>>, setup_rows: Size, first_side: Side) -> Design
    fails BadRow {
  require 0 < rows.size and setup_rows <= rows.size

  widths = fit.widths_of(rows.map(row => row.shape), setup_rows)
  Design { rows, setup_rows, first_side, widths }
}
