// Reads a row as knitters write it, such as "k1, *yo, k2tog; rep from * to last st, k1".
import ./abbreviations { Abbreviations, normalize }
import ./label
import ./phrases
import ./remark
import ./row { Row, Run }
import ./series { Count, TooWide, max_stitches }
import ./words { Unreadable, Words }

// What a row says after its label.
pub type Instruction = stitches(Frozen<Row>) | same_as(Count) | unreadable(Text)

pub fn read(written: Str, table: Abbreviations) -> Instruction {
  text = normalize(written)
  read_words(Words.new(text, remark.at_end_of(text)), table) catch e {
    :unreadable(match e {
      Unreadable(problem) => problem.message
      TooWide(_) => "it has more than {max_stitches} stitches"
      TooDeep(_) => "it has too many brackets inside one another"
    })
  }
}

// Refuses wording that a knitter may mean another way, as well as what can't be read at all.
fn read_words(take words: Words, table: Abbreviations) -> Instruction {
  if read_reference(edit words) is some(number) {
    remark.check(words, table, expected: "a full stop")
    return :same_as(number)
  }

  parts = read_parts(edit words, table)
  remark.check(words, table, expected: "a comma")
  if parts.repeat is some(repeat) and repeat.needs_brackets {
    fail Unreadable { message: "put brackets around what's repeated, as in \"(k2, p2) across\"" }
  }

  :stitches(Frozen.of(parts.into_row()))
}

// Tells a row's instructions from other normalized text. It says nothing of a remark that's an
// instruction or a repeat that needs brackets, since only a row could have those slips.
pub fn is_worded_as_row(text: Str, table: Abbreviations) -> Bool {
  var words = Words.new(text, remark.at_end_of(text))
  {
    if read_reference(edit words) is none { _ = read_parts(edit words, table).into_row() }
    true
  } catch _ {
    false
  }
}

// Reads an instruction such as "as row 3", as far as any remark, and returns the number.
fn read_reference(edit words: Words) -> Count? {
  if not words.eat_any(["as row", "same as row", "repeat row", "rep row"]) { return none }

  number = label.read_row_number(edit words)
  if not words.is_row_done() { fail words.expected("a full stop") }
  number
}

// `leaves` is the number of stitches that the row says are left over after the repeat. One that
// `needs_brackets` may be meant to start earlier, as in "k2, p2 across".
data Repeat { run: Run, leaves: Count?, needs_brackets: Bool = false }

type Part = once(Run) | repeated(Repeat) | markers

// An abbreviation or a bracket. Markers are left out of its run.
data Item { run: Run, is_only_markers: Bool }

// A row's stitches, before it's known whether they make sense together.
data Parts { before: Run, repeat: Repeat?, after: Run }

// Reads as far as any remark.
fn read_parts(edit words: Words, table: Abbreviations) -> Parts {
  var before = Run.new(), after = Run.new()
  var repeat: Repeat? = none, is_first = true
  loop {
    part = read_part(edit words, table, is_first)
    if part is not :markers { is_first = false }
    match take part {
      :markers => {}
      :once(run) => if repeat is none { before.add(run) } else { after.add(run) }
      :repeated(_) if repeat is not none => fail Unreadable { message: "it has two repeats" }
      :repeated(found) => repeat = found
    }

    if words.is_row_done() { return Parts { before, repeat, after } }
    if not words.eat_separator() { fail words.expected("a comma") }
    _ = eat_end_with(edit words, table)
  }
}

fn Parts.into_row(take self) -> Row {
  Parts { before, repeat, after } = take self
  if take repeat is some(found) {
    check_repeat(found, after)
    return Row.new(before, found.run, after)
  }

  if before.tally.uses == 0 { fail Unreadable { message: "it uses no stitches" } }
  Row.new(before, Run.new(), after)
}

fn eat_end_with(edit words: Words, table: Abbreviations) -> Bool {
  phrases.eat_end_with(edit words, (edit ahead) => { _ = read_item(edit ahead, table) })
}

fn check_repeat(repeat: Repeat, after: Run) {
  if repeat.run.tally.uses == 0 or repeat.run.tally.makes == 0 {
    fail Unreadable { message: "its repeat has to both use and make stitches" }
  }

  if repeat.leaves is some(left) and left != after.tally.uses {
    stitches = left.with_noun("stitch", "stitches")
    fail Unreadable {
      message: "its repeat leaves {stitches}, but what follows uses {after.tally.uses}",
    }
  }
}

fn read_part(edit words: Words, table: Abbreviations, is_first: Bool) -> Part {
  if words.eat("*") {
    run = read_starred(edit words, table)
    if eat_across_before_end(edit words, table) { return :repeated(Repeat { run, leaves: none }) }
    return :repeated(Repeat { run, leaves: read_stitches_left(edit words) })
  }

  start = words.rest
  Item { run, is_only_markers } = read_item(edit words, table)
  written = start[..start.size - words.rest.size].trim().trim_suffix(".")
  needs_brackets = not is_first and not shows_its_start(written)
  if eat_across_before_end(edit words, table) {
    return :repeated(Repeat { run, leaves: none, needs_brackets })
  }

  // "Purl", with no number, is all the way across, and so is a row that only says "p".
  is_across = written is "knit" | "purl"
    or (is_first and written is "k" | "p" and has_no_more_stitches(words, table))
  leaves = read_stitches_left(edit words)
  if leaves is not none or is_across { return :repeated(Repeat { run, leaves, needs_brackets }) }
  if is_only_markers { :markers } else { :once(run) }
}

// Whether it's clear that a repeat with no star doesn't include the stitches before it.
fn shows_its_start(repeat: Str) -> Bool {
  repeat is "k" | "p" | "knit" | "purl" or repeat.get(0) is some('(' | '[')
}

fn has_no_more_stitches(take words: Words, table: Abbreviations) -> Bool {
  while words.eat_separator() {
    _ = eat_end_with(edit words, table)
    if not eat_markers(edit words, table) { return false }
  }

  words.is_row_done()
}

// Takes the next item, if it has only markers.
fn eat_markers(edit words: Words, table: Abbreviations) -> Bool {
  var ahead = copy words
  item = read_item(edit ahead, table) catch _ { return false }
  if item.is_only_markers { words = ahead }
  item.is_only_markers
}

// Reads from just after a star, to a second star or "rep from *" or both.
fn read_starred(edit words: Words, table: Abbreviations) -> Run {
  var run = read_item(edit words, table).run
  loop {
    if eat_repeat_from(edit words) { return run }
    has_separator = words.eat_separator()
    if words.eat("*") {
      _ = eat_repeat_from(edit words)
      return run
    }

    if not has_separator { fail words.expected("a comma or \"rep from *\"") }
    run.add(read_item(edit words, table).run)
  }
}

fn eat_repeat_from(edit words: Words) -> Bool {
  var ahead = copy words
  _ = ahead.eat_separator()
  if not (ahead.eat_any(["repeat from", "rep from"]) and ahead.eat("*")) { return false }
  _ = ahead.eat("to *")
  words = ahead
  true
}

// In "across, end k2", the repeat stops short for whatever the row ends with.
fn eat_across_before_end(edit words: Words, table: Abbreviations) -> Bool {
  var ahead = copy words
  if not ahead.eat("across") { return false }
  while ahead.eat_separator() {
    if eat_end_with(edit ahead, table) { return words.eat("across") }
    if not eat_markers(edit ahead, table) { break }
  }

  false
}

// Reads how far a repeat goes, and returns how many stitches that leaves.
fn read_stitches_left(edit words: Words) -> Count? { (try phrases.eat_extent(edit words)).count() }

// Reads an abbreviation or a bracket, and how many times it's worked.
fn read_item(edit words: Words, table: Abbreviations) -> Item {
  max_depth 32

  // The table comes first, since an abbreviation may start with a bracket, as "(k1, yo, k1)" does.
  var item = Item { run: Run.new(), is_only_markers: true }
  if phrases.eat_abbreviation(edit words, table) is some(named) {
    if named is :stitch(stitch, number) {
      item = Item { run: Run.of(stitch).times(number.count()), is_only_markers: false }
    }
  } else {
    closing = if words.eat("(") {
      ")"
    } else if words.eat("[") {
      "]"
    } else {
      fail no_stitch(words)
    }

    loop {
      inner = read_item(edit words, table)
      item.run.add(inner.run)
      if not inner.is_only_markers { item.is_only_markers = false }
      if words.eat(closing) { break }
      if not words.eat_separator() { fail words.expected("a comma or \"{closing}\"") }
    }
  }

  if phrases.read_times(edit words) is some(times) { item.run = item.run.times(times.count()) }
  item
}

fn no_stitch(words: Words) -> Unreadable {
  if words.next_word().is_empty() { return words.expected("a stitch") }
  Unreadable { message: "\"{words.next_word()}\" isn't in the table of abbreviations" }
}
