// Words the flag for a row whose stitches don't add up.
import ./fit { BadRow }
import ./multiple { Multiple }
import ./row { Row }
import ./series { Series, max_stitches }

pub fn describe(bad: BadRow, rows: [Frozen<Row>], stated: Multiple?) -> Text {
  explain(bad, rows) + name_multiple(bad, stated) + hint(bad, rows)
}

fn explain(bad: BadRow, rows: [Frozen<Row>]) -> Text {
  match bad.reason {
    :uneven(made) | :out_of_step(made) =>
      "it uses {amount(rows[bad.row].shape.uses())}, but row {bad.row} makes {amount(made)}"
    :off_multiple(stated) =>
      "the pattern states a {stated.describe()}, but this row doesn't come out even on all of "
        + "those widths. It uses {amount(rows[bad.row].shape.uses())}"
    :unclosed(made, used) => {
      // If the two agree on the smallest width, they differ on the next.
      extra = if made.first == used.first { 1 } else { 0 }
      needed = (used.first + extra * used.step).with_noun("stitch", "stitches")
      left = made.first + extra * made.step
      "where it uses {needed}, row {rows.size} makes {left}, so the rows can't be repeated"
    }
    :too_wide => "it needs more than {max_stitches} stitches"
  }
}

// A row that can't be worked, or not within the limit, doesn't bear out the multiple either.
fn name_multiple(bad: BadRow, given: Multiple?) -> Text {
  stated = given else return ""
  if bad.reason is :uneven(_) | :too_wide {
    ". The pattern states a {stated.describe()}"
  } else {
    ""
  }
}

// A lost yarn over only shows some rows later, so this points back to where it may have been lost.
fn hint(bad: BadRow, rows: [Frozen<Row>]) -> Text {
  worked = if bad.reason is :unclosed(_, _) { rows[..] } else { rows[..bad.row] }
  at = worked.find_last_where(row => row.shape.uses() != row.shape.makes()) else return ""
  ". The count last changed in row {at + 1}"
}

fn amount(counts: Series) -> Text {
  if counts.step > 1 { "a {counts.describe()}" } else { counts.describe() }
}
