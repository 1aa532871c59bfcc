// One line of a pattern file: what it is, and whether it carries on the line above.
import unicode
import ./abbreviations { Abbreviations, normalize }
import ./instruction { Instruction }
import ./label { Ending, Label }
import ./multiple { Multiple }
import ./series { Count }
import ./words { Unreadable, Words }

// `number` is the line's place in its file.
pub data Line { number: Int, text: Text }

// The name in a line such as "Pattern: Vine Lace".
pub fn heading_in(line: Str) -> Str? {
  (heading, name) = line.cut(':')
  if normalize(heading) == "pattern" { unicode.trim(try name) } else { none }
}

pub fn is_note(line: Str) -> Bool { normalize(line.cut(':').0) is "note" | "notes" }

// What one of a pattern's lines says, once any that carry it on have been joined to it.
pub type Meaning =
  | note
  | ending(Ending)
  | multiple(Multiple)
  | rows(Label, Instruction)
  | stray(message: Text, intent: Intent)

// What a line that makes no sense seems to be meant for. One that's only `about_row` may not be
// meant to give that row, as "Row 1 is easy" isn't.
pub type Intent = give_row(Count) | about_row(Count) | state_multiple | unknown

pub fn meaning_of(line: Str, table: Abbreviations) -> Meaning {
  if is_note(line) { return :note }

  text = normalize(line)
  ending = label.read_ending(text) catch e { return :stray(e.message, :unknown) }
  if ending is some(found) { return :ending(found) }

  stated = multiple.read(text) catch e { return :stray(e.message, :state_multiple) }
  if stated is some(found) { return :multiple(found) }

  read_rows(line, table) catch e {
    match row_likeness(text, table) {
      :no_colon(exact, rest) | :side_and_no_colon(exact, rest) =>
        :rows(exact, :unreadable(Words.new(rest).expected("a colon").message))
      :clear_label(number) | :doubtful_label(number) | :slip_and_no_colon(number) =>
        :stray(e.message, :give_row(number))
      :mention(number) => :stray(e.message, :about_row(number))
      :unlike => :stray(e.message, :unknown)
    }
  }
}

// Fails if the label or its colon is wrong, but not if the instructions are.
fn read_rows(line: Str, table: Abbreviations) -> Meaning fails Unreadable {
  (start, after_colon) = line.cut(':')
  found = label.read(start)
  written = after_colon else fail Unreadable { message: "expected a colon at the end" }
  :rows(found, instruction.read(written, table))
}

// Whether a line that's indented further than the one above is more of it.
pub fn carries_on(line: Str, above: Str, is_in_note: Bool, table: Abbreviations) -> Bool {
  if is_in_note { carries_on_note(line, table) } else { carries_on_row(line, above, table) }
}

// Whatever a note takes in is never checked, so a row that's lost in one lets its pattern fit too
// many widths. But notes often talk about rows, so only a strong likeness to a row ends a note.
fn carries_on_note(line: Str, table: Abbreviations) -> Bool {
  text = normalize(line)
  strong_likeness(text, table) is none and (label.read_ending(text) catch _ { none }) is none
}

// This goes for a line under anything but a note. One that's less plainly a row may be the rest of
// the row above, as "now 9: count)" or "RS 2: x)" is.
fn carries_on_row(line: Str, above: Str, table: Abbreviations) -> Bool {
  if heading_in(line) is not none or is_note(line) { return false }
  match row_likeness(normalize(line), table) {
    :clear_label(_) => false
    :doubtful_label(_) | :no_colon(_, _) | :slip_and_no_colon(_) => is_unfinished(above)
    :side_and_no_colon(_, _) | :mention(_) | :unlike => true
  }
}

// Whether a row stops inside a bracket, or just where more has to follow.
fn is_unfinished(row: Str) -> Bool {
  (row.cut_last('(').1 is some(opened) and not opened.has(')'))
    or row.bytes.last() is some(',' | ';')
    or normalize(row.last_bytes("repeat".size)).words().last() is some("as" | "rep" | "repeat")
}

// How much a line looks like a row, and the first row that it seems to be for. A line with a colon
// is judged by what comes before that. With none, only its instructions tell it from a mention.
type RowLikeness =
  // These are strong.
  | clear_label(Count)                           // "Row 2:", "Rwo 2:" or "Row 2 (dec):"
  | doubtful_label(Count)                        // "Roe 2:", "Now 2:" or "RS 2:"
  | no_colon(label: Label, rest: Text)           // "Row 2 purl"
  | side_and_no_colon(label: Label, rest: Text)  // "Row 2 (WS) purl"
  // These are weak.
  | slip_and_no_colon(Count)                     // "Roe 2 purl" or "Row 2. purl"
  | mention(Count)                               // "Row 2 is easy"
  | unlike

// From here on, `text` has to be normalized.
fn row_likeness(text: Str, table: Abbreviations) -> RowLikeness {
  strong_likeness(text, table) else weak_likeness(text, table)
}

// A row's label with its colon, or a row that lacks nothing but the colon.
fn strong_likeness(text: Str, table: Abbreviations) -> RowLikeness? {
  if text.cut(':') is (start, some(_)) { return label_likeness(start.trim_end()) }

  var words = Words.new(text)
  exact = label.read_prefix(edit words) catch _ { return none }
  if not instruction.is_worded_as_row(words.rest, table) { return none }

  // Most labels end with their numbers, and then there's no need to read the row again.
  if numbers_after_row_word(text) is some((_, rest))
      and (past_colon_slip(rest) == words.rest
        or instruction.is_worded_as_row(past_colon_slip(rest), table)) {
    return :no_colon(exact, words.rest)
  }

  :side_and_no_colon(exact, words.rest)
}

fn weak_likeness(text: Str, table: Abbreviations) -> RowLikeness {
  if not text.has(':')
      and numbers_after_row_word(text) is some((first, rest))
      and instruction.is_worded_as_row(past_colon_slip(rest), table) {
    return :slip_and_no_colon(first)
  }

  if mentioned_row(text) is some(number) { :mention(number) } else { :unlike }
}

fn label_likeness(text: Str) -> RowLikeness? {
  mentioned = mentioned_row(text)

  // After a word such as "Now", only more of a label may follow the numbers, or "Now 2 things
  // matter:" would count.
  number = if numbers_after_row_word(text) is some((first, rest))
      and (rest.is_empty() or ["(", "and all", "& all"].any(more => rest.starts_with(more))) {
    first
  } else {
    try mentioned
  }

  // "RS" is made of the letters of "rows", but is likelier to be a side.
  is_clear = mentioned is not none and text[..text.skip(0, row_letters)] != "rs"
  if is_clear { :clear_label(number) } else { :doubtful_label(number) }
}

const colon_slips = ascii_set(".;,-")

// Leaves out whatever was typed in place of a colon.
fn past_colon_slip(rest: Str) -> Str { rest[rest.skip(0, colon_slips)..].trim_start() }

const row_letters = ascii_set("rows")

// The number after a first "r" and any more of the letters of "rows", as in "r2" or "rwo 2".
fn mentioned_row(text: Str) -> Count? {
  if not text.starts_with("r") { return none }
  var words = Words.new(text[text.skip(0, row_letters)..])
  words.eat_count() catch _ { none }
}

const row_words = ["row".char_list(), "rows".char_list()]
const stray_marks = ascii_set(" .#")
const longest_slip = "rows".size + 4  // An extra character has up to four bytes.

// The first of the numbers after "row" or "rows", and what follows the last. The word may have one
// slip, and a full stop or "#" after it.
fn numbers_after_row_word(text: Str) -> (Count, Str)? {
  // The slip may be any character, as in "r0w", so each place where the word could end is tried.
  for end in reverse 1..=longest_slip {
    word = text.slice(0, end) else continue
    if word[end - 1].is_digit() and text.get(end) is some('0'..='9') { continue }
    numbers = text[text.skip(end, stray_marks)..]
    if numbers.get(0) is not some('0'..='9') { continue }
    typed = word.char_list()
    if not row_words.any(meant => is_within_one_slip(typed, meant)) { continue }

    var words = Words.new(numbers)
    spans = label.read_numbers(edit words) catch _ { continue }
    return (spans[0].first, words.rest)
  }

  none
}

// Whether at most one character is wrong, missing, extra or swapped with the next.
fn is_within_one_slip(typed: [Char], meant: [Char]) -> Bool {
  if typed.is_empty() or meant.is_empty() { return typed.size + meant.size <= 1 }
  if typed[0] == meant[0] { return is_within_one_slip(typed[1..], meant[1..]) }
  typed[1..] == meant[1..]
    or typed == meant[1..]
    or typed[1..] == meant
    or (typed.size > 1
      and meant.size > 1
      and typed[..2].reversed() == meant[..2]
      and typed[2..] == meant[2..])
}
