// A knitting group's folder of patterns, with its table of abbreviations.
import io
import unicode
import ./abbreviations { Abbreviations, BadTable, normalize }
import ./label
import ./pattern { Flag, Line, Pattern, row_despite_slip, row_without_colon }

pub const table_file = "abbreviations.csv"

const sample_files = embed "../dictionary/"
const sample_table: Str = embed "../dictionary/abbreviations.csv"

// Both lists are in alphabetical order.
pub type Dictionary {
  pub readonly patterns: List<Pattern>,
  pub readonly techniques: List<Text>,
  pub readonly table: Abbreviations,
}
  claim every found in @patterns {
    every technique in found.techniques { @techniques.has(technique) }
  }

pub fn Dictionary.of(take patterns: List<Pattern>, take table: Abbreviations) -> Dictionary {
  patterns.sort_by(found => found.key[..])
  var techniques = Set<Text>()
  for at, found in patterns {
    invariant every done in patterns[..at] {
      every technique in done.techniques { techniques.has(technique) }
    }

    techniques.extend(found.techniques)
  }

  Dictionary { patterns, techniques: techniques.keys().sorted(), table }
}

pub fn Dictionary.sample() -> Dictionary {
  table = Abbreviations.read(sample_table) catch _ { panic("the sample table is well formed") }
  var patterns = List<Pattern>()
  for (name, bytes) in sample_files {
    if is_pattern_file(name) { patterns.append(read_file(name, bytes, table)) }
  }

  Dictionary.of(patterns, table)
}

// A pattern file that can't be read is flagged, so that the others can still be used.
pub fn Dictionary.load(folder: Path) -> Dictionary fails io.Error | BadTable {
  table = Abbreviations.read(io.read_text("{folder}/{table_file}"))
  var patterns = List<Pattern>()
  for name in io.list_names(folder) {
    if not is_pattern_file(name) { continue }
    bytes = io.read("{folder}/{name}") catch e {
      patterns.push(unreadable(name, "{e.unquoted()}"))
      continue
    }

    patterns.append(read_file(name, bytes, table))
  }

  Dictionary.of(patterns, table)
}

fn is_pattern_file(name: Str) -> Bool {
  name.lower_ascii().ends_with(".txt") and not name.starts_with(".")
}

fn unreadable(file: Str, message: Str) -> Pattern {
  Pattern.unreadable(title_of(file), file, message)
}

fn title_of(file: Str) -> Str { file.cut_last('.').0 }

data Section { name: Text, lines: List<Line> = [] }

// Lines that come before any "Pattern:" make a pattern that's named after the file.
pub fn read_file(file: Str, bytes: [u8], table: Abbreviations) -> List<Pattern> {
  text = bytes.utf8() else return [unreadable(file, "its file isn't saved as UTF-8")]
  var sections = List<Section>()
  var indent = 0, is_in_note = false  // These are about the line that was started last.
  for at, written in lines_of(text) {
    line = unicode.trim(written)
    if line.is_empty() or line.starts_with("#") { continue }

    depth = unicode.split_prefix_where(written, char => char.is_space()).0.char_count()
    if depth > indent
        and sections.last()?.lines.last() is some(above)
        and carries_on(line, above.text, is_in_note, table) {
      edit lines = sections[sections.size - 1].lines
      lines[lines.size - 1].text.add(" {line}")
    } else if heading_in(line) is some(name) {
      sections.push(Section { name: if name.is_empty() { title_of(file) } else { name } })
    } else {
      if sections.is_empty() { sections.push(Section { name: title_of(file) }) }
      sections[sections.size - 1].lines.push(Line { number: at + 1, text: line })
      indent = depth
      is_in_note = label.is_note(line)
    }
  }

  sections.map(section => Pattern.check(section.name, file, section.lines, table))
}

// Besides LF, old Macs end a line with CR, and word processors have line breaks of their own.
fn lines_of(text: Str) -> List<Text> {
  plain = text.trim_prefix("\u{feff}").replace("\r\n", "\n")
  unicode
    .split_where(plain, char => char is '\n' | '\r' | '\u{b}' | '\u{85}' | '\u{2028}' | '\u{2029}')
    .map(line => Text(line))
}

fn heading_in(line: Str) -> Str? {
  (heading, name) = line.cut(':')
  if normalize(heading) == "pattern" { unicode.trim(try name) } else { none }
}

// Whether an indented line is more of the one above. Whatever a note takes in is never checked, so
// it mustn't take in anything that looks like a row, or its pattern would fit too many widths.
fn carries_on(line: Str, above: Str, is_in_note: Bool, table: Abbreviations) -> Bool {
  if is_in_note {
    return label.row_before_colon(line) is none
      and row_without_colon(line, table) is none
      and (label.read_ending(line) catch _ { none }) is none
  }

  if heading_in(line) is not none or label.is_note(line) { return false }
  if line.has(':')
      and label.guess_row(line) is not none
      and not label.begins_with_side(normalize(line)) {
    return false
  }

  // A line that's less plainly a row may be the rest of one, as "now 9: count)" or "RS 2: x)" is.
  row_despite_slip(line, table) is none or is_unfinished(above)
}

// Whether a row stops inside a bracket, or just where more has to follow.
fn is_unfinished(row: Str) -> Bool {
  (row.cut_last('(').1 is some(opened) and not opened.has(')'))
    or row.bytes.last() is some(',' | ';')
    or normalize(row.last_bytes("repeat".size)).words().last() is some("as" | "rep" | "repeat")
}
