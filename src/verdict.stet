// Decides whether a pattern is sound, and if it isn't, which of its faults to flag.
import ./design { Design }
import ./draft { Draft }
import ./flag { Flag }
import ./line { Line }
import ./miscount
import ./multiple { is_stated }
import ./ordered_rows { OrderedRows }
import ./row { Row }
import ./series { Count, is_in }

// `row_lines` has the position in the pattern's lines of each row.
pub type Verdict = sound(design: Design, row_lines: List<Size>) | flagged(Flag)

// If several things are wrong with a pattern, the first of these is flagged:
// 1. a miscount in the rows that come before any that can't be read
// 2. the first row that can't be read
// 3. the first line that makes no sense
// 4. a repeat that stops short of the last row
pub fn Verdict.of(draft: Draft, lines: [Line]) -> Verdict {
  // The design has every row that's written out, and no other.
  claim if result is :sound(design, _) {
    every row: Frozen<Row> {
      design.rows.has(row) == any entry in draft.entries { entry.instruction == :stitches(row) }
    }
  }

  claim if result is :sound(design, _) and draft.stated is some(given) {
    every width: Count {
      if is_stated(given, width) and width >= design.widths.first { is_in(design.widths, width) }
    }
  }

  ordered = OrderedRows.of(draft, lines)
  rows = ordered.rows
  trouble = ordered.unreadable
    else draft.strays.first()?.flag(none)
    else short_repeat(draft, rows.size, lines)
  if rows.is_empty() {
    return :flagged(trouble else Flag { row: none, line: none, message: "it has no rows" })
  }

  // After other trouble, it isn't known which rows are repeated, so each is only worked once.
  setup_rows = if trouble is none { count_setup_rows(draft, rows.size) } else { rows.size }
  design = Design.new(rows, setup_rows, ordered.first_side, draft.stated) catch bad {
    // The row may be fine, once the line that states the multiple has been mended.
    if bad.reason is :out_of_step(_)
        and draft.strays.first_where(stray => stray.intent is :state_multiple) is some(misstated) {
      return :flagged(misstated.flag(none))
    }

    message = miscount.describe(bad, rows, draft.stated)
    return :flagged(Flag { row: bad.row + 1, line: lines[ordered.row_lines[bad.row]], message })
  }

  if trouble is some(flag) { :flagged(flag) } else { :sound(design, ordered.row_lines) }
}

fn short_repeat(draft: Draft, row_count: Size, lines: [Line]) -> Flag? {
  (at, :repeat_rows(span)) = (try draft.ending) else return none
  if span.last == row_count { return none }
  Flag { row: none, line: lines[at], message: "the repeat has to end with the last row" }
}

// How many rows come before those that are repeated.
fn count_setup_rows(draft: Draft, row_count: Size) -> Size {
  match draft.ending {
    none => 0
    some((_, :repeat_rows(span))) => span.first - 1
    some((_, :stop)) => row_count
  }
}
