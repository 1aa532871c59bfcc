// Finds the line for each of a pattern's rows, from row 1 up.
import ./abbreviations { Side, side_of }
import ./draft { Draft, Entry, Stray }
import ./flag { Flag }
import ./line { Line }
import ./row { Row }

// A pattern's rows in the order that they're worked, as far as any that's `unreadable`. `row_lines`
// has the position in the pattern's lines of each.
pub data OrderedRows {
  first_side: Side,
  rows: List<Frozen<Row>> = [],
  row_lines: List<Size> = [],
  unreadable: Flag? = none,
}

pub fn OrderedRows.of(draft: Draft, lines: [Line]) -> OrderedRows {
  claim if result.unreadable is none {
    every row: Frozen<Row> {
      result.rows.has(row) == any entry in draft.entries { entry.instruction == :stitches(row) }
    }
  }

  var ordered = OrderedRows { first_side: first_side(draft) }
  for number in 1..row_count(draft) + 1 {
    invariant every row in ordered.rows {
      any entry in draft.entries { entry.instruction == :stitches(row) }
    }

    invariant every entry in draft.entries {
      if entry.first_row() < number and entry.instruction is :stitches(row) {
        ordered.rows.has(row)
      }
    }

    ordered.add(number, source_of(draft, number), lines) catch flag {
      ordered.unreadable = flag
      break
    }
  }

  ordered
}

fn OrderedRows.add(edit self, number: Int, source: Source, lines: [Line]) fails Flag {
  entry = match source {
    :entry(only) => only
    :twice(at) => fail Flag { row: number, line: lines[at], message: "it's given twice" }
    :stray(stray) => fail stray.flag(number)
    :missing => fail Flag { row: number, line: none, message: "it's missing" }
  }

  side = side_of(number, @first_side)
  flag = Flag { row: number, line: lines[entry.at], message: "" }
  if entry.label.side == side.other {
    fail Flag { ..flag, message: "it's marked {side.other.label}, but falls on the {side.label}" }
  }

  row = match entry.instruction {
    :stitches(row) => row
    :same_as(other) => @rows.get(other - 1)
      else fail Flag { ..flag, message: "row {other} doesn't come before it" }
    :unreadable(message) => fail Flag { ..flag, message }
  }

  @rows.push(row)
  @row_lines.push(entry.at)
}

// The line that gives a row, or was meant to. `twice` has the position of the second that does.
type Source = entry(Entry) | twice(Size) | stray(Stray) | missing

fn source_of(draft: Draft, number: Int) -> Source {
  claim if result is :entry(only) {
    draft.entries.has(only) and every entry in draft.entries {
      if entry.first_row() == number { entry == only }
    }
  }

  // A line that only mentions the row is taken for it if no good line names it.
  var found = draft.entries.filter(entry => entry.names(number))
  if draft.strays.first_where(
    stray => stray.row() == number and (stray.intent is :give_row(_) or found.is_empty())
  ) is some(stray) {
    return :stray(stray)
  }

  if found.is_empty() { found = draft.entries.filter(entry => entry.fills(number)) }
  match found {
    [only] => :entry(only)
    [_, second, ..] => :twice(second.at)
    [] => {
      // A line that made no sense and has no number, such as "Next row:", is likely to be this one.
      unplaced = draft.strays.first_where(stray => stray.row() is none) else return :missing
      :stray(unplaced)
    }
  }
}

fn row_count(draft: Draft) -> Int {
  claim every entry in draft.entries { entry.first_row() <= result }

  labeled = draft.entries.flat_map(entry => entry.label.spans.map(span => span.last)).max() else 0
  numbered = max(labeled, draft.strays.filter_map(stray => stray.row()).max() else 0)
  if draft.ending is some((_, :repeat_rows(span))) { return max(numbered, span.last) }

  // "Row 2 and all WS rows" also stands for the row that follows the last numbered one.
  if numbered % 2 == 1 and draft.entries.any(entry => entry.fills(numbered + 1)) {
    numbered + 1
  } else {
    numbered
  }
}

// Row 1 is on the right side, unless the earliest row that's marked says otherwise.
fn first_side(draft: Draft) -> Side {
  marked =
    draft.entries.filter_map(entry => entry.label.side.map(side => (entry.first_row(), side)))
  (number, side) = marked.min_by(mark => mark.0) else return :right_side
  side_of(number, side)
}
