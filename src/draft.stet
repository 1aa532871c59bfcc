// A pattern's lines, each read by itself, and sorted by what they say.
import ./abbreviations { Abbreviations }
import ./flag { Flag }
import ./instruction { Instruction }
import ./label { Ending, Label }
import ./line { Intent, Line, meaning_of }
import ./multiple { Multiple }
import ./row { needs }
import ./series { Count }

// A line that gives one or more rows. `at` is its position in the pattern's lines.
pub data Entry { at: Size, label: Label, instruction: Instruction }

pub fn Entry.first_row(self) -> Int { @label.spans[0].first }

pub fn Entry.names(self, number: Int) -> Bool {
  @label.spans.any(span => span.first <= number <= span.last)
}

pub fn Entry.fills(self, number: Int) -> Bool {
  @label.fills_side and number > @first_row() and (number - @first_row()) % 2 == 0
}

// A line that made no sense.
pub data Stray { line: Line, message: Text, intent: Intent = :unknown }

pub fn Stray.row(self) -> Count? {
  if @intent is :give_row(number) | :about_row(number) { number } else { none }
}

pub fn Stray.flag(self, row: Int?) -> Flag { Flag { row, line: @line, message: @message } }

// `ending` has its line's position too.
pub data Draft {
  entries: List<Entry> = [],
  stated: Multiple? = none,
  ending: (Size, Ending)? = none,
  strays: List<Stray> = [],
}

pub fn Draft.read(lines: [Line], table: Abbreviations) -> Draft {
  var draft = Draft {}
  for at, line in lines {
    match meaning_of(line.text, table) {
      :note => {}
      :ending(_) if draft.ending is not none =>
        draft.strays.push(Stray { line, message: "it's already said which rows repeat" })
      :ending(ending) => draft.ending = (at, ending)
      :multiple(_) if draft.stated is not none =>
        draft.strays.push(Stray { line, message: "it's already stated its multiple" })
      :multiple(stated) => draft.stated = stated
      :rows(label, instruction) => draft.entries.push(Entry { at, label, instruction })
      :stray(message, intent) => draft.strays.push(Stray { line, message, intent })
    }
  }

  draft
}

pub fn Draft.techniques(self) -> List<Text> {
  claim every technique: Text { result.has(technique) == is_needed_by(@entries, technique) }

  var found = Set<Text>()
  for at, entry in @entries {
    invariant every technique: Text {
      found.has(technique) == is_needed_by(@entries[..at], technique)
    }

    if entry.instruction is :stitches(row) { row.add_techniques_to(edit found) }
  }

  found.keys().sorted()
}

pub spec fn is_needed_by(entries: [Entry], technique: Text) -> Bool {
  any entry in entries {
    entry.instruction is :stitches(row) and needs(row.value, technique)
  }
}
