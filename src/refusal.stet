// Why a pattern can't be worked on the knitter's own stitches in the way that she chose.
import ./adjusting_row { describe_changes }
import ./series { Count }
import ./usual { Usual }

pub type Refusal =
  | missing(Usual)  // The table doesn't have it.
  | unusual(Usual)  // The table gives it other numbers.
  | too_wide(narrowest: Count)
  | too_far(count: Count, width: Count)  // An adjusting row would have an empty stretch.

pub fn Refusal.describe(self) -> Text {
  match self {
    :missing(stitch) => "{stitch.name} isn't in the table of abbreviations"
    :unusual(stitch) => "the table's {stitch.name} has to use {stitch.uses} and make {stitch.makes}"
    :too_wide(narrowest) => "the pattern's narrowest width is {narrowest}"
    :too_far(count, width) => {
      stitches = count.with_noun("stitch", "stitches")
      "there's no room for {describe_changes(count, width)} in {stitches}"
    }
  }
}
