// A knitting group's folder of patterns, with its table of abbreviations.
import io
import unicode
import ./abbreviations { Abbreviations, BadTable }
import ./line { Line, carries_on, heading_in, is_note }
import ./pattern { Pattern }

pub const table_file = "abbreviations.csv"

const sample_files = embed "../dictionary/"
const sample_table: Str = embed "../dictionary/abbreviations.csv"

// Both lists are in alphabetical order.
pub type Dictionary {
  pub readonly patterns: List<Pattern>,
  pub readonly techniques: List<Text>,
  pub readonly table: Abbreviations,
}
  claim every found in @patterns {
    every technique in found.techniques { @techniques.has(technique) }
  }

pub fn Dictionary.of(take patterns: List<Pattern>, take table: Abbreviations) -> Dictionary {
  patterns.sort_by(found => found.key[..])
  var techniques = Set<Text>()
  for at, found in patterns {
    invariant every done in patterns[..at] {
      every technique in done.techniques { techniques.has(technique) }
    }

    techniques.extend(found.techniques)
  }

  Dictionary { patterns, techniques: techniques.keys().sorted(), table }
}

pub fn Dictionary.sample() -> Dictionary {
  table = Abbreviations.read(sample_table) catch _ { panic("the sample table is well formed") }
  var patterns = List<Pattern>()
  for (name, bytes) in sample_files {
    if is_pattern_file(name) { patterns.append(read_file(name, bytes, table)) }
  }

  Dictionary.of(patterns, table)
}

// A pattern file that can't be read is flagged, so that the others can still be used.
pub fn Dictionary.load(folder: Path) -> Dictionary fails io.Error | BadTable {
  table = Abbreviations.read(io.read_text("{folder}/{table_file}"))
  var patterns = List<Pattern>()
  for name in io.list_names(folder) {
    if not is_pattern_file(name) { continue }
    bytes = io.read("{folder}/{name}") catch e {
      patterns.push(unreadable(name, "{e.unquoted()}"))
      continue
    }

    patterns.append(read_file(name, bytes, table))
  }

  Dictionary.of(patterns, table)
}

fn is_pattern_file(name: Str) -> Bool {
  name.lower_ascii().ends_with(".txt") and not name.starts_with(".")
}

fn unreadable(file: Str, message: Str) -> Pattern {
  Pattern.unreadable(title_of(file), file, message)
}

fn title_of(file: Str) -> Str { file.cut_last('.').0 }

data Section { name: Text, lines: List<Line> = [] }

// Lines that come before any "Pattern:" make a pattern that's named after the file.
pub fn read_file(file: Str, bytes: [u8], table: Abbreviations) -> List<Pattern> {
  text = bytes.utf8() else return [unreadable(file, "its file isn't saved as UTF-8")]
  var sections = List<Section>()
  var indent = 0, is_in_note = false  // These are about the line that was started last.
  for at, written in lines_of(text) {
    line = unicode.trim(written)
    if line.is_empty() or line.starts_with("#") { continue }

    depth = unicode.split_prefix_where(written, char => char.is_space()).0.char_count()
    if depth > indent
        and sections.last()?.lines.last() is some(above)
        and carries_on(line, above.text, is_in_note, table) {
      edit lines = sections[sections.size - 1].lines
      lines[lines.size - 1].text.add(" {line}")
    } else if heading_in(line) is some(name) {
      sections.push(Section { name: if name.is_empty() { title_of(file) } else { name } })
    } else {
      if sections.is_empty() { sections.push(Section { name: title_of(file) }) }
      sections[sections.size - 1].lines.push(Line { number: at + 1, text: line })
      indent = depth
      is_in_note = is_note(line)
    }
  }

  sections.map(section => Pattern.check(section.name, file, section.lines, table))
}

// Besides LF, old Macs end a line with CR, and word processors have line breaks of their own.
fn lines_of(text: Str) -> List<Text> {
  plain = text.trim_prefix("\u{feff}").replace("\r\n", "\n")
  unicode
    .split_where(plain, char => char is '\n' | '\r' | '\u{b}' | '\u{85}' | '\u{2028}' | '\u{2029}')
    .map(line => Text(line))
}
