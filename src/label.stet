// Reads the parts of a pattern that say which rows are which, such as "Rows 1 and 3 (RS)".
import ./abbreviations { Side, normalize }
import ./series { Count }
import ./words { Unreadable, Words }

// Some row numbers, with both ends included.
pub data Span { first: Count, last: Count } where 1 <= first <= last

// `fills_side` is for "Row 2 and all WS rows", which stands for any later row on the same side that
// has no line of its own.
pub data Label { spans: List<Span>, side: Side?, fills_side: Bool } where spans.size > 0

pub fn read(written: Str) -> Label {
  text = normalize(written)
  var words = Words.new(text)
  spans = read_spans(edit words)
  marked = read_marked_side(edit words)
  found = finish_label(edit words, spans, marked)
  if not words.is_done() { fail words.expected("a colon") }
  found
}

// Reads a label that has no colon to show where it ends, and leaves whatever follows it.
pub fn read_prefix(edit words: Words) -> Label {
  spans = read_spans(edit words)

  // A bracket that isn't a side belongs to the rest, as in "Row 2 (k1, p1) to end".
  var ahead = copy words
  marked = read_marked_side(edit ahead) catch _ { none }
  if marked is not none { words = copy ahead }

  finish_label(edit words, spans, marked)
}

fn read_spans(edit words: Words) -> List<Span> {
  if not words.eat_any(["rows", "row"]) { fail words.expected("\"Row\", \"Note\" or \"Repeat\"") }
  read_numbers(edit words)
}

pub fn read_numbers(edit words: Words) -> List<Span> {
  var spans: List<Span> = [read_span(edit words)]
  while eat_list_separator(edit words) { spans.push(read_span(edit words)) }
  spans
}

// Reads any "and all WS rows".
fn finish_label(edit words: Words, take spans: List<Span>, marked: Side?) -> Label {
  if not words.eat_any(["and all", "& all"]) {
    return Label { spans, side: marked, fills_side: false }
  }

  filled = read_side(edit words) else fail words.expected("\"RS\" or \"WS\"")
  if not words.eat("rows") { fail words.expected("\"rows\"") }
  if marked == filled.other { fail Unreadable { message: "it's marked both RS and WS" } }
  Label { spans, side: filled, fills_side: true }
}

// Takes a comma or an "and", if another number follows it.
fn eat_list_separator(edit words: Words) -> Bool {
  var ahead = copy words
  if not ahead.eat_any([", and", ",", "and", "&"]) { return false }
  if ahead.rest.get(0) is not some('0'..='9') { return false }
  words = ahead
  true
}

fn read_span(edit words: Words) -> Span {
  first = read_row_number(edit words)
  last = if words.eat_any(["-", "–", "to"]) { read_row_number(edit words) } else { first }
  if not 1 <= first <= last {
    fail Unreadable { message: "rows are numbered upward from 1" }
  }

  Span { first, last }
}

pub fn read_row_number(edit words: Words) -> Count {
  words.eat_count() else fail words.expected("a row number")
}

fn read_marked_side(edit words: Words) -> Side? {
  if not words.eat("(") { return none }
  side = read_side(edit words) else fail words.expected("\"RS\" or \"WS\"")
  if not words.eat(")") { fail words.expected("\")\"") }
  side
}

pub fn read_side(edit words: Words) -> Side? {
  if words.eat_any(["rs", "right side", "right-side"]) { return :right_side }
  if words.eat_any(["ws", "wrong side", "wrong-side"]) { return :wrong_side }
  none
}

// What a pattern says to do after its last row.
pub type Ending = repeat_rows(Span) | stop

// Takes a normalized line, and returns none if it isn't about that at all.
pub fn read_ending(text: Str) -> Ending? {
  var words = Words.new(text.trim_suffix("."))
  if words.rest == "do not repeat" { return :stop }
  if not words.eat_any(["repeat", "rep"]) { return none }
  if not words.eat_any(["rows", "row"]) { fail words.expected("\"rows\"") }

  var span = read_span(edit words)
  while eat_list_separator(edit words) {
    next = read_span(edit words)
    if next.first != span.last + 1 { fail Unreadable { message: "the repeated rows have a gap" } }
    span = Span { first: span.first, last: next.last }
  }

  _ = words.eat("for pattern")
  if not words.is_done() { fail words.expected("a full stop") }
  :repeat_rows(span)
}
