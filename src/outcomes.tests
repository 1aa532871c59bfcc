// Reads a written pattern and says what came of it, for the tests of reading.
import ./abbreviations { Abbreviations }
import ./dictionary
import ./pattern { Pattern }
import ./samples { sample_table }

// The pattern in a file that has just these lines. It's the same whether they end in LF or CR LF.
pub fn pattern_in(lines: [Str], table: Abbreviations = sample_table()) -> Pattern {
  [found] =
    dictionary.read_file("Test.txt", lines.join("\n"), table) else panic("there's one pattern")
  expect dictionary.read_file("Test.txt", lines.join("\r\n"), table) == [found]
  expect found.name == "Test"
  found
}

// Gives the rows and widths, or else the flag, with 0 for a row or a line that it doesn't name.
pub fn describe(found: Pattern) -> Text {
  match found.verdict {
    :sound(design, _) => "{design.rows.size.with_noun("row", "rows")}, {design.widths.describe()}"
    :flagged(flag) => "row {flag.row else 0}, line {flag.line?.number else 0}: {flag.message}"
  }
}

pub fn outcome(lines: [Str], table: Abbreviations = sample_table()) -> Text {
  describe(pattern_in(lines, table))
}
