// What the tests of several modules share.
import ./abbreviations { Abbreviations }

const table_text: Str = embed "../dictionary/abbreviations.csv"

pub fn sample_table() -> Abbreviations {
  Abbreviations.read(table_text) catch e { panic("{e.message}") }
}
