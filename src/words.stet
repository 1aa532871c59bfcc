// Takes the words and numbers off the front of a line that's been normalized.
import ./series { Count, max_stitches }

pub data Unreadable { message: Text }

const digits = ascii_set("0123456789")
const word_breaks = ascii_set(" ,;*()[]")

// `rest` never starts with a space. `remark` is the end of the line that a row may leave unread.
pub type Words { pub readonly rest: Str, remark: Str, is_skimming: Bool = false }

pub fn Words.new(text: Str, remark: Str = "") -> Words { Words { rest: text.trim_start(), remark } }

// Takes every number for 1, however large, for when only the wording matters.
pub fn Words.skimming(text: Str) -> Words { Words { ..Words.new(text), is_skimming: true } }

pub fn Words.is_done(self) -> Bool { @rest.is_empty() }

// The full stop and the remark aren't trimmed off beforehand, since they may belong to an
// abbreviation such as "inc." or "m1 (left)".
pub fn Words.is_row_done(self) -> Bool { @rest.trim_suffix(@remark).trim_end() is "" | "." }

pub fn Words.next_word(self) -> Str {
  @rest[..@rest.find_in(word_breaks) else @rest.size].trim_suffix(".")
}

// Takes the phrase if it comes next, and isn't just the start of a longer word.
pub fn Words.eat(edit self, phrase: Str) -> Bool {
  after = @rest.strip_prefix(phrase) else return false
  if phrase.bytes.last() is some('a'..='z') and after.get(0) is some('a'..='z') { return false }
  @rest = after.trim_start()
  true
}

// Takes the first of the phrases that comes next.
pub fn Words.eat_any(edit self, phrases: [Str]) -> Bool {
  for phrase in phrases {
    if @eat(phrase) { return true }
  }

  false
}

pub fn Words.eat_separator(edit self) -> Bool { @eat_any([",", ";"]) }

pub fn Words.eat_number(edit self) -> Count? {
  written = @rest[..@rest.skip(0, digits)]
  if written.is_empty() { return none }

  @rest = @rest[written.size..].trim_start()
  if @is_skimming { return 1 }
  if written.to_int() is some(number) and Count.of(number) is some(count) { return count }
  fail Unreadable { message: "{written} is more than {max_stitches}" }
}

pub fn Words.expected(self, what: Str) -> Unreadable {
  rest = @rest.trim_suffix(".")
  place = if rest.is_empty() { "at the end" } else { "before \"{rest}\"" }
  Unreadable { message: "expected {what} {place}" }
}
