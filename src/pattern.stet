// Checks a written pattern, and either finds its widths or flags its first bad row.
import ./abbreviations { Abbreviations, Side, side_of }
import ./design { Design }
import ./instruction { Instruction }
import ./label { Ending, Label }
import ./line { Intent, Line, meaning_of }
import ./miscount
import ./multiple { Multiple, is_stated }
import ./names { search_key }
import ./row { Row, needs }
import ./series { Count, Series, is_in }

// `row` counts from 1. It's none if the trouble isn't with a row, and `line` if it has no line.
pub data Flag { row: Int?, line: Line?, message: Text }

// `row_lines` has the position in the pattern's lines of each row.
pub type Verdict = sound(design: Design, row_lines: List<Size>) | flagged(Flag)

pub type Pattern {
  pub readonly name: Text,
  pub readonly key: Text,  // The name as it's sorted and searched.
  pub readonly file: Text,
  pub readonly lines: List<Line>,
  pub readonly techniques: List<Text>,
  pub readonly verdict: Verdict,
}
  claim if @verdict is :sound(design, _) {
    every technique: Text {
      @techniques.has(technique) == any row in design.rows { needs(row.value, technique) }
    }
  }

pub fn Pattern.widths(self) -> Series? {
  if @verdict is :sound(design, _) { design.widths } else { none }
}

pub fn Pattern.check(
  name: Str,
  file: Str,
  take lines: List<Line>,
  table: Abbreviations,
) -> Pattern {
  draft = Draft.read(lines, table)
  verdict = draft.verdict(lines)
  Pattern { name, key: search_key(name), file, techniques: draft.techniques(), verdict, lines }
}

pub fn Pattern.unreadable(name: Str, file: Str, message: Str) -> Pattern {
  flag = Flag { row: none, line: none, message }
  Pattern { name, key: search_key(name), file, lines: [], techniques: [], verdict: :flagged(flag) }
}

// A line that gives one or more rows. `at` is its position in the pattern's lines.
data Entry { at: Size, label: Label, instruction: Instruction }

// A line that made no sense.
data Stray { line: Line, message: Text, intent: Intent = :unknown }

fn Stray.row(self) -> Count? {
  if @intent is :give_row(number) | :about_row(number) { number } else { none }
}

fn Stray.flag(self, row: Int?) -> Flag { Flag { row, line: @line, message: @message } }

// A pattern's lines, each read by itself.
data Draft {
  entries: List<Entry> = [],
  stated: Multiple? = none,
  ending: (Size, Ending)? = none,
  strays: List<Stray> = [],
}

fn Draft.read(lines: [Line], table: Abbreviations) -> Draft {
  var draft = Draft {}
  for at, line in lines {
    match meaning_of(line.text, table) {
      :note => {}
      :ending(_) if draft.ending is not none =>
        draft.strays.push(Stray { line, message: "it's already said which rows repeat" })
      :ending(ending) => draft.ending = (at, ending)
      :multiple(_) if draft.stated is not none =>
        draft.strays.push(Stray { line, message: "it's already stated its multiple" })
      :multiple(stated) => draft.stated = stated
      :rows(label, instruction) => draft.entries.push(Entry { at, label, instruction })
      :stray(message, intent) => draft.strays.push(Stray { line, message, intent })
    }
  }

  draft
}

fn Draft.techniques(self) -> List<Text> {
  claim every technique: Text { result.has(technique) == is_needed_by(@entries, technique) }

  var found = Set<Text>()
  for at, entry in @entries {
    invariant every technique: Text {
      found.has(technique) == is_needed_by(@entries[..at], technique)
    }

    if entry.instruction is :stitches(row) { row.add_techniques_to(edit found) }
  }

  found.keys().sorted()
}

spec fn is_needed_by(entries: [Entry], technique: Text) -> Bool {
  any entry in entries {
    entry.instruction is :stitches(row) and needs(row.value, technique)
  }
}

// If several things are wrong with a pattern, the first of these is flagged:
// 1. a miscount in the rows that come before any that can't be read
// 2. the first row that can't be read
// 3. the first line that makes no sense
// 4. a repeat that stops short of the last row
fn Draft.verdict(self, lines: [Line]) -> Verdict {
  // The design has every row that's written out, and no other.
  claim if result is :sound(design, _) {
    every row: Frozen<Row> {
      design.rows.has(row) == any entry in @entries { entry.instruction == :stitches(row) }
    }
  }

  claim if result is :sound(design, _) and @stated is some(given) {
    every width: Count {
      if is_stated(given, width) and width >= design.widths.first { is_in(design.widths, width) }
    }
  }

  ordered = Rows.of(self, lines)
  rows = ordered.rows
  trouble = ordered.unreadable else @strays.first()?.flag(none) else @short_repeat(rows.size, lines)
  if rows.is_empty() {
    return :flagged(trouble else Flag { row: none, line: none, message: "it has no rows" })
  }

  // After other trouble, it isn't known which rows are repeated, so each is only worked once.
  setup_rows = if trouble is none { @setup_rows(rows.size) } else { rows.size }
  design = Design.new(rows, setup_rows, ordered.first_side, @stated) catch bad {
    // The row may be fine, once the line that states the multiple has been mended.
    if bad.reason is :out_of_step(_)
        and @strays.first_where(stray => stray.intent is :state_multiple) is some(misstated) {
      return :flagged(misstated.flag(none))
    }

    message = miscount.describe(bad, rows, @stated)
    return :flagged(Flag { row: bad.row + 1, line: lines[ordered.row_lines[bad.row]], message })
  }

  if trouble is some(flag) { :flagged(flag) } else { :sound(design, ordered.row_lines) }
}

fn Draft.short_repeat(self, row_count: Size, lines: [Line]) -> Flag? {
  (at, :repeat_rows(span)) = (try @ending) else return none
  if span.last == row_count { return none }
  Flag { row: none, line: lines[at], message: "the repeat has to end with the last row" }
}

// How many rows come before those that are repeated.
fn Draft.setup_rows(self, row_count: Size) -> Size {
  match @ending {
    none => 0
    some((_, :repeat_rows(span))) => span.first - 1
    some((_, :stop)) => row_count
  }
}

fn Draft.row_count(self) -> Int {
  claim every entry in @entries { entry.first_row() <= result }

  labeled = @entries.flat_map(entry => entry.label.spans.map(span => span.last)).max() else 0
  numbered = max(labeled, @strays.filter_map(stray => stray.row()).max() else 0)
  if @ending is some((_, :repeat_rows(span))) { return max(numbered, span.last) }

  // "Row 2 and all WS rows" also stands for the row that follows the last numbered one.
  if numbered % 2 == 1 and @entries.any(entry => entry.fills(numbered + 1)) {
    numbered + 1
  } else {
    numbered
  }
}

// Row 1 is on the right side, unless the earliest row that's marked says otherwise.
fn Draft.first_side(self) -> Side {
  marked = @entries.filter_map(entry => entry.label.side.map(side => (entry.first_row(), side)))
  (number, side) = marked.min_by(mark => mark.0) else return :right_side
  side_of(number, side)
}

fn Entry.first_row(self) -> Int { @label.spans[0].first }

fn Entry.names(self, number: Int) -> Bool {
  @label.spans.any(span => span.first <= number <= span.last)
}

fn Entry.fills(self, number: Int) -> Bool {
  @label.fills_side and number > @first_row() and (number - @first_row()) % 2 == 0
}

// A pattern's rows in the order that they're worked, as far as any that's `unreadable`. `row_lines`
// has the position in the pattern's lines of each.
data Rows {
  first_side: Side,
  rows: List<Frozen<Row>> = [],
  row_lines: List<Size> = [],
  unreadable: Flag? = none,
}

fn Rows.of(draft: Draft, lines: [Line]) -> Rows {
  claim if result.unreadable is none {
    every row: Frozen<Row> {
      result.rows.has(row) == any entry in draft.entries { entry.instruction == :stitches(row) }
    }
  }

  var ordered = Rows { first_side: draft.first_side() }
  for number in 1..draft.row_count() + 1 {
    invariant every row in ordered.rows {
      any entry in draft.entries { entry.instruction == :stitches(row) }
    }

    invariant every entry in draft.entries {
      if entry.first_row() < number and entry.instruction is :stitches(row) {
        ordered.rows.has(row)
      }
    }

    ordered.add(number, draft.source_of(number), lines) catch flag {
      ordered.unreadable = flag
      break
    }
  }

  ordered
}

fn Rows.add(edit self, number: Int, source: Source, lines: [Line]) fails Flag {
  entry = match source {
    :entry(only) => only
    :twice(at) => fail Flag { row: number, line: lines[at], message: "it's given twice" }
    :stray(stray) => fail stray.flag(number)
    :missing => fail Flag { row: number, line: none, message: "it's missing" }
  }

  side = side_of(number, @first_side)
  flag = Flag { row: number, line: lines[entry.at], message: "" }
  if entry.label.side == side.other {
    fail Flag { ..flag, message: "it's marked {side.other.label}, but falls on the {side.label}" }
  }

  row = match entry.instruction {
    :stitches(row) => row
    :same_as(other) => @rows.get(other - 1)
      else fail Flag { ..flag, message: "row {other} doesn't come before it" }
    :unreadable(message) => fail Flag { ..flag, message }
  }

  @rows.push(row)
  @row_lines.push(entry.at)
}

// The line that gives a row, or was meant to. `twice` has the position of the second that does.
type Source = entry(Entry) | twice(Size) | stray(Stray) | missing

fn Draft.source_of(self, number: Int) -> Source {
  claim if result is :entry(only) {
    @entries.has(only) and every entry in @entries {
      if entry.first_row() == number { entry == only }
    }
  }

  // A line that only mentions the row is taken for it if no good line names it.
  var found = @entries.filter(entry => entry.names(number))
  if @strays.first_where(
    stray => stray.row() == number and (stray.intent is :give_row(_) or found.is_empty())
  ) is some(stray) {
    return :stray(stray)
  }

  if found.is_empty() { found = @entries.filter(entry => entry.fills(number)) }
  match found {
    [only] => :entry(only)
    [_, second, ..] => :twice(second.at)
    [] => {
      // A line that made no sense and has no number, such as "Next row:", is likely to be this one.
      unplaced = @strays.first_where(stray => stray.row() is none) else return :missing
      :stray(unplaced)
    }
  }
}
