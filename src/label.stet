// Reads the parts of a pattern that say which rows are which, such as "Rows 1 and 3 (RS)".
import ./abbreviations { Side, normalize }
import ./series { Count }
import ./words { Unreadable, Words }

// Some row numbers, with both ends included.
pub data Span { first: Count, last: Count } where 1 <= first <= last

// `fills_side` is for "Row 2 and all WS rows", which stands for any later row on the same side that
// has no line of its own.
pub data Label { spans: List<Span>, side: Side?, fills_side: Bool } where spans.size > 0

pub fn read(written: Str) -> Label {
  text = normalize(written)
  var words = Words.new(text)
  spans = read_spans(edit words)
  marked = read_marked_side(edit words)
  found = finish_label(edit words, spans, marked)
  if not words.is_done() { fail words.expected("a colon") }
  found
}

// The label that a line starts with, and the rest of the line, where no colon divides them.
pub fn split_off(written: Str) -> (Label, Text) {
  text = normalize(written)
  var words = Words.new(text)
  spans = read_spans(edit words)

  // A bracket that isn't a side belongs to the rest, as in "Row 2 (k1, p1) to end".
  var ahead = copy words
  marked = read_marked_side(edit ahead) catch _ { none }
  if marked is not none { words = copy ahead }

  found = finish_label(edit words, spans, marked)
  (found, Text(words.rest))
}

fn read_spans(edit words: Words) -> List<Span> {
  if not words.eat_any(["rows", "row"]) { fail words.expected("\"Row\", \"Note\" or \"Repeat\"") }
  read_numbers(edit words)
}

fn read_numbers(edit words: Words) -> List<Span> {
  var spans: List<Span> = [read_span(edit words)]
  while eat_list_separator(edit words) { spans.push(read_span(edit words)) }
  spans
}

// Reads any "and all WS rows".
fn finish_label(edit words: Words, take spans: List<Span>, marked: Side?) -> Label {
  if not words.eat_any(["and all", "& all"]) {
    return Label { spans, side: marked, fills_side: false }
  }

  filled = read_side(edit words) else fail words.expected("\"RS\" or \"WS\"")
  if not words.eat("rows") { fail words.expected("\"rows\"") }
  if marked == filled.other { fail Unreadable { message: "it's marked both RS and WS" } }
  Label { spans, side: filled, fills_side: true }
}

const row_letters = ascii_set("rows")

// The row that a line seems to start on, even if its label has a slip, as "Rwo 4" and "Row 4 (dec)"
// do.
pub fn guess_row(written: Str) -> Count? {
  text = normalize(written)
  if not text.starts_with("r") { return none }
  var words = Words.new(text[text.skip(0, row_letters)..])
  words.eat_count() catch _ { none }
}

// The first row of a line that has a label and a colon, even if the label has a slip. After a word
// such as "Now", only more of a label may follow the numbers, or "Now 2 things matter:" would
// count.
pub fn row_before_colon(written: Str) -> Count? {
  (heading, some(_)) = written.cut(':') else return none
  if split_despite_slip(heading) is some((number, rest))
      and (rest.is_empty() or ["(", "and all", "& all"].any(more => rest.starts_with(more))) {
    return number
  }

  guess_row(heading)
}

const stray_marks = ascii_set(" .#")
const longest_slip = "rows".size + 4  // An extra character has up to four bytes.

// The first of the row numbers that a line starts with, and what follows the last. The word before
// them may have one slip, and a full stop or "#" after it.
pub fn split_despite_slip(written: Str) -> (Count, Text)? {
  text = normalize(written)

  // The slip may be any character, as in "R0w", so each place where the word could end is tried.
  for end in reverse 1..=longest_slip {
    word = text.slice(0, end) else continue
    if word[end - 1].is_digit() and text.get(end) is some('0'..='9') { continue }
    if not ["row", "rows"].any(meant => is_within_one_slip(word.char_list(), meant.char_list())) {
      continue
    }

    var words = Words.new(text[text.skip(end, stray_marks)..])
    spans = read_numbers(edit words) catch _ { continue }
    return (spans[0].first, Text(words.rest))
  }

  none
}

// Whether at most one character is wrong, missing, extra or swapped with the next.
fn is_within_one_slip(typed: [Char], meant: [Char]) -> Bool {
  if typed.is_empty() or meant.is_empty() { return typed.size + meant.size <= 1 }
  if typed[0] == meant[0] { return is_within_one_slip(typed[1..], meant[1..]) }
  typed[1..] == meant[1..]
    or typed == meant[1..]
    or typed[1..] == meant
    or (typed.size > 1
      and meant.size > 1
      and typed[..2].reversed() == meant[..2]
      and typed[2..] == meant[2..])
}

// Takes a comma or an "and", if another number follows it.
fn eat_list_separator(edit words: Words) -> Bool {
  var ahead = copy words
  if not ahead.eat_any([", and", ",", "and", "&"]) { return false }
  if ahead.rest.get(0) is not some('0'..='9') { return false }
  words = ahead
  true
}

fn read_span(edit words: Words) -> Span {
  first = read_row_number(edit words)
  last = if words.eat_any(["-", "–", "to"]) { read_row_number(edit words) } else { first }
  if not 1 <= first <= last {
    fail Unreadable { message: "rows are numbered upward from 1" }
  }

  Span { first, last }
}

pub fn read_row_number(edit words: Words) -> Count {
  words.eat_count() else fail words.expected("a row number")
}

fn read_marked_side(edit words: Words) -> Side? {
  if not words.eat("(") { return none }
  side = read_side(edit words) else fail words.expected("\"RS\" or \"WS\"")
  if not words.eat(")") { fail words.expected("\")\"") }
  side
}

fn read_side(edit words: Words) -> Side? {
  if words.eat_any(["rs", "right side", "right-side"]) { return :right_side }
  if words.eat_any(["ws", "wrong side", "wrong-side"]) { return :wrong_side }
  none
}

// `text` has to be normalized.
pub fn begins_with_side(text: Str) -> Bool {
  var words = Words.new(text)
  read_side(edit words) is not none or words.eat_any(["r.s", "w.s"])
}

pub fn is_note(line: Str) -> Bool { normalize(line.cut(':').0) is "note" | "notes" }

// What a pattern says to do after its last row.
pub type Ending = repeat_rows(Span) | stop

// Returns none if the line isn't about that at all.
pub fn read_ending(written: Str) -> Ending? {
  text = normalize(written)
  var words = Words.new(text.trim_suffix("."))
  if words.rest == "do not repeat" { return :stop }
  if not words.eat_any(["repeat", "rep"]) { return none }
  if not words.eat_any(["rows", "row"]) { fail words.expected("\"rows\"") }

  var span = read_span(edit words)
  while eat_list_separator(edit words) {
    next = read_span(edit words)
    if next.first != span.last + 1 { fail Unreadable { message: "the repeated rows have a gap" } }
    span = Span { first: span.first, last: next.last }
  }

  _ = words.eat("for pattern")
  if not words.is_done() { fail words.expected("a full stop") }
  :repeat_rows(span)
}
