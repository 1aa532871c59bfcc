// Takes the words and numbers off the front of a line that's been normalized.
import ./series { Count, max_stitches }

pub data Unreadable { message: Text }

const digits = ascii_set("0123456789")
const word_breaks = ascii_set(" ,;*()[]")

// `rest` never starts with a space. `remark` is the end of the line that a row may leave unread.
pub type Words { pub readonly rest: Str, remark: Str }

pub fn Words.new(text: Str, remark: Str = "") -> Words { Words { rest: text.trim_start(), remark } }

pub fn Words.is_done(self) -> Bool { @rest.is_empty() }

// The full stop and the remark aren't trimmed off beforehand, since they may belong to an
// abbreviation such as "inc." or "m1 (left)".
pub fn Words.is_row_done(self) -> Bool { @rest.trim_suffix(@remark).trim_end() is "" | "." }

pub fn Words.next_word(self) -> Str {
  @rest[..@rest.find_in(word_breaks) else @rest.size].trim_suffix(".")
}

// Takes the phrase if it comes next, and isn't just the start of a longer word.
pub fn Words.eat(edit self, phrase: Str) -> Bool {
  after = @rest.strip_prefix(phrase) else return false
  if phrase.bytes.last() is some('a'..='z') and after.get(0) is some('a'..='z') { return false }
  @rest = after.trim_start()
  true
}

// Takes the first of the phrases that comes next.
pub fn Words.eat_any(edit self, phrases: [Str]) -> Bool {
  for phrase in phrases {
    if @eat(phrase) { return true }
  }

  false
}

pub fn Words.eat_separator(edit self) -> Bool { @eat_any([",", ";"]) }

// A number as it's written. One that's too large is only a mistake where it has to be counted.
pub type Number = within_limit(Count) | too_large(Text)

pub fn Number.count(self) -> Count fails Unreadable {
  match self {
    :within_limit(count) => count
    :too_large(written) => fail Unreadable { message: "{written} is more than {max_stitches}" }
  }
}

pub fn Number.check(self) fails Unreadable { _ = @count() }

pub fn Words.eat_number(edit self) -> Number? {
  written = @rest[..@rest.skip(0, digits)]
  if written.is_empty() { return none }

  @rest = @rest[written.size..].trim_start()
  if written.to_int() is some(number) and Count.of(number) is some(count) {
    return :within_limit(count)
  }

  :too_large(written)
}

pub fn Words.eat_count(edit self) -> Count? { (try @eat_number()).count() }

pub fn Words.expected(self, what: Str) -> Unreadable {
  rest = @rest.trim_suffix(".")
  place = if rest.is_empty() { "at the end" } else { "before \"{rest}\"" }
  Unreadable { message: "expected {what} {place}" }
}
