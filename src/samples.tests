// What the tests of several modules share.
import ./abbreviations { Abbreviations }
import ./dictionary { Dictionary }
import ./line { Line }
import ./pattern { Pattern }

const table_text: Str = embed "../dictionary/abbreviations.csv"

// The sample's table, and a marker.
pub fn sample_table() -> Abbreviations {
  Abbreviations.read("{table_text}pm,0,0,,,,place marker") catch e { panic("{e.message}") }
}

pub fn pattern_of(name: Str, text: Str) -> Pattern {
  var lines = List<Line>()
  for at, line in text.lines() { lines.push(Line { number: at + 1, text: line }) }
  Pattern.check(name, "test.txt", lines, sample_table())
}

pub fn dictionary_of(take patterns: List<Pattern>) -> Dictionary {
  Dictionary.of(patterns, sample_table())
}

// Each line has an abbreviation, and what it uses and makes.
pub fn table_of(lines: Str) -> Abbreviations {
  Abbreviations.read("abbreviation,uses,makes\n{lines}") catch e { panic("{e.message}") }
}
