// The phrases that a row is made of. This only takes their wording, and counts no stitches, so that
// it can also tell whether a remark is worded as an instruction.
import ./abbreviations { Abbreviations, Stitch }
import ./words { Number, Words }

// An abbreviation from the table. A stitch has the number that comes straight after it, or else 1.
pub type Named = stitch(Frozen<Stitch>, Number) | marker

// Takes the longest abbreviation that comes next, so that "k2tog" isn't "k2", and then any count.
pub fn eat_abbreviation(edit words: Words, table: Abbreviations) -> Named? {
  var ahead = copy words
  for size in reverse 1..=max(table.longest_name, "knit".size) {
    name = words.rest.slice(0, size) else continue
    stitch = table.get(name) else table.get(short_form(name))
    if stitch is none and not table.is_marker(name) { continue }
    takes_count =
      stitch is some(found) and is_countable(found.value) and not name[size - 1].is_digit()
    if not takes_count and words.rest.get(size) is some('0'..='9') { continue }
    if not ahead.eat(name) { continue }

    count = if takes_count { ahead.eat_number() } else { none }
    if count is not none {
      _ = ahead.eat_any(["times", "time", "stitches", "stitch", "sts", "st"])
    }

    // The word may go on, as "k7tog" does. A number that's too large is then the earlier mistake.
    if words.next_word().size > words.rest.size - ahead.rest.size {
      if count is some(number) { number.check() }
      break
    }

    words = ahead
    return if stitch is some(found) { :stitch(found, count else :within_limit(1)) } else { :marker }
  }

  none
}

table short_form(name: Str) -> Str {
  "knit" => "k"
  "purl" => "p"
  else   => ""
}

// "k3" is three knit stitches, but "inc3" is likelier a stitch of its own than three of "inc".
fn is_countable(stitch: Stitch) -> Bool { stitch.tally.uses <= 1 and stitch.tally.makes == 1 }

// Reads how often something is worked.
pub fn read_times(edit words: Words) -> Number? {
  if words.eat("once") { return :within_limit(1) }
  if words.eat("twice") { return :within_limit(2) }
  if words.eat_any(["x", "×"]) {
    return words.eat_number() else fail words.expected("a number")
  }

  number = try words.eat_number()
  if words.eat_any(["times", "time"]) { return number }
  number.check()  // If it's too large, that's the earlier mistake.
  fail words.expected("\"times\"")
}

// Takes how far a repeat goes, and returns the number of stitches that it's said to leave.
pub fn eat_extent(edit words: Words) -> Number? {
  if words.eat_any(["to end of row", "to end", "to the end", "across"]) { return :within_limit(0) }
  if not words.eat_any(["to last", "to the last"]) { return none }

  number = words.eat_number() else :within_limit(1)
  _ = words.eat_any(["stitches", "stitch", "sts", "st"])
  number
}

// Takes the "end" off "end k1", unless the table has a stitch of that name. `skip_item` takes a
// stitch, or whatever else may follow, and fails if there's none.
pub fn eat_end_with<E>(edit words: Words, skip_item: fn(edit Words) fails E) -> Bool {
  var ahead = copy words
  if not ahead.eat_any(["ending with", "end with", "end"]) { return false }
  if left_after(ahead, skip_item) >= left_after(words, skip_item) { return false }
  words = ahead
  true
}

// How much of the text comes after the next item, or all of it if there's no item.
fn left_after<E>(take words: Words, skip_item: fn(edit Words) fails E) -> Size {
  all = words.rest.size
  skip_item(edit words) catch _ { return all }
  words.rest.size
}
