// Why a pattern can't be worked on the knitter's own stitches in the way that she chose.
import ./series { Count }
import ./usual { Usual }

pub type Refusal =
  | missing(Usual)  // The table doesn't have it.
  | unusual(Usual)  // The table gives it other numbers.
  | too_wide(narrowest: Count)

pub fn Refusal.describe(self) -> Text {
  match self {
    :missing(stitch) => "{stitch.name} isn't in the table of abbreviations"
    :unusual(stitch) => "the table's {stitch.name} has to use {stitch.uses} and make {stitch.makes}"
    :too_wide(narrowest) => "the pattern's narrowest width is {narrowest}"
  }
}
