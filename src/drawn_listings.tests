// Patterns with random names and widths, for trying what a screen has room for.
import ./dictionary { Dictionary }
import ./samples

pub type Few = Int where 1 <= it <= 25
pub type Many = Int where 2 <= it <= 4_000

// A pattern for a multiple of `repeat` + `edges`, whose name has some double-width letters.
pub data Listed { letters: Few, wide_letters: Few, repeat: Many, edges: Many }

pub fn Listed.name(self) -> Text { "N".repeat(@letters) + "目".repeat(@wide_letters - 1) }
pub fn Listed.widths(self) -> Text { "multiple of {@repeat} + {@edges}" }
pub fn Listed.on_one(self) -> Text { "{@repeat + @edges} ({@repeat + @edges - 1} more)" }

pub fn dictionary_of(drawn: [Listed]) -> Dictionary {
  samples.dictionary_of(
    drawn.map(one => samples.pattern_of(one.name(), "Row 1: sl{one.edges}, *k{one.repeat}*"))
  )
}
