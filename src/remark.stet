// A remark for the reader at the end of a row, such as "(9 sts)".
import ./abbreviations { Abbreviations }
import ./label
import ./phrases { Named }
import ./row { Run }
import ./words { Unreadable, Words }

const brackets = ascii_set("()[]")

// The end of a normalized row that has the form of a remark, with any full stop after it, or else
// nothing. It may still turn out to be stitches, as it does in "end with (k1, p1)".
pub fn at_end_of(text: Str) -> Str {
  claim text.ends_with(result)

  // It's never a whole row, nor a bracket that follows a comma or a semicolon.
  claim if not result.is_empty() {
    start = text.size - result.size
    start > 0
      and text[start] == '('
      and text[start - 1] == ' '
      and text.get(start - 2) is not some(',' | ';')
  }

  closed = text.trim_suffix(".").trim_end().strip_suffix(")") else return ""
  (before, some(inside)) = closed.cut_last('(') else return ""
  if not before.ends_with(" ") or before.ends_with(", ") or before.ends_with("; ") { return "" }
  if inside.is_blank() or inside.find_in(brackets) is not none { return "" }
  text[before.size..]
}

// Whatever has that form is found, with or without a full stop after it.
pub proof fn is_found(text: Str, stitches: Str, said: Str, stop: Str) {
  require text.bytes == stitches.bytes + [' ', '('] + said.bytes + [')'] + stop.bytes
  require stop is "" | ".", stitches.bytes.last() is not some(',' | ';')
  require not said.is_blank()
  require every byte in said.bytes { byte is not '(' | ')' | '[' | ']' }
  claim at_end_of(text).size == text.size - stitches.size - 1
}

// Takes what's left of a row that's been read, and fails if leaving that out could change the
// fabric. A side is flagged like any text that's out of place, by what was `expected` there.
pub fn check(left: Words, table: Abbreviations, expected: Str) fails Unreadable {
  (_, some(opened)) = left.rest.cut('(') else return
  said = Words.new(opened.cut(')').0)
  if begins_with_side(said) { fail left.expected(expected) }
  if is_instruction(said, table) {
    fail Unreadable {
      message: "its last bracket is an instruction, not a remark. Write it as part of the row",
    }
  }
}

fn begins_with_side(take said: Words) -> Bool {
  label.read_side(edit said) is not none or said.eat_any(["r.s", "w.s"])
}

// Whether all that it says is some stitches, how often or how far, with any number in digits.
fn is_instruction(said: Words, table: Abbreviations) -> Bool {
  is_stitches(said, table) or is_how_often(said) or is_how_far(said)
}

fn is_stitches(take words: Words, table: Abbreviations) -> Bool {
  var has_stitch = false
  while not words.is_row_done() {
    _ = phrases.eat_end_with(edit words, (edit ahead) => {
      _ = skip_abbreviation(edit ahead, table)
    })

    named = skip_abbreviation(edit words, table) catch _ { return false }
    if named is not :marker { has_stitch = true }
    _ = words.eat_separator()
  }

  has_stitch
}

// Takes an abbreviation, and how often it's worked. Numbers in digits aren't counted, but "twice"
// is, so a stitch that's too wide to be worked twice fails here as it would in a row.
fn skip_abbreviation(edit words: Words, table: Abbreviations) -> Named {
  named = phrases.eat_abbreviation(edit words, table) else fail NoAbbreviation {}
  if named is :stitch(stitch, _) and words.eat("twice") {
    _ = Run.of(stitch).times(2)
  } else {
    _ = phrases.read_times(edit words)
  }

  named
}

data NoAbbreviation {}

fn is_how_often(take words: Words) -> Bool {
  is_found = if words.eat_number() is not none {
    words.eat_any(["times", "time", "more times", "more time"])
  } else {
    (phrases.read_times(edit words) catch _ { none }) is not none
  }

  is_found and words.is_row_done()
}

fn is_how_far(take words: Words) -> Bool {
  phrases.eat_extent(edit words) is not none and words.is_row_done()
}
