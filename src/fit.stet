// Works out the widths that a pattern fits, from how many stitches each of its rows uses and makes.
//
// Rows needn't work their repeats the same number of times. A plain purl row repeats one stitch,
// and an offset row often has one repeat fewer and wider edges.
import ./series { Count, Series, TooWide, max_stitches }

pub data Tally { uses: Count, makes: Count }

// A row's numbers. `edges` covers the stitches on both sides of the repeat.
pub data Shape { edges: Tally, repeat: Tally? }
  where repeat is not some(tally)
    or (0 < tally.uses <= max_stitches - edges.uses
      and 0 < tally.makes <= max_stitches - edges.makes)

// The counts that the row can be worked on, with one repeat, two and so on.
pub fn Shape.uses(self) -> Series {
  step = @repeat?.uses else 0
  Series { first: @edges.uses + step, step }
}

// What the row makes of each of those.
pub fn Shape.makes(self) -> Series {
  step = @repeat?.makes else 0
  Series { first: @edges.makes + step, step }
}

// `made` is what the previous row can leave on the needle.
pub type Reason =
  | uneven(made: Series)                  // The row can't use any of it.
  | out_of_step(made: Series)             // Its repeat doesn't line up with the one below.
  | unclosed(made: Series, used: Series)  // It can't follow the last row, when the rows start over.
  | too_wide

// `row` counts from 0.
pub data BadRow { row: Size, reason: Reason }

// The widths that have come out even so far. The three series run side by side, so a knitter who
// began with the third of `widths` has the third of `on_needle`, and had the third of
// `after_setup`.
data Progress { widths: Series, after_setup: Series, on_needle: Series }

// Drops the widths that this row can't be worked on. Returns none if that's all of them.
fn Progress.after(self, shape: Shape) -> Progress? {
  require @on_needle.nests_with(shape.uses())

  workable = try @on_needle.shared_with(shape.uses())
  kept = @on_needle.positions_of(workable)
  Progress {
    widths: @widths.pick(kept),
    after_setup: @after_setup.pick(kept),
    on_needle: shape.makes().pick(shape.uses().positions_of(workable)),
  }
}

// The first `setup_rows` rows are worked once, and the others over and over.
pub fn widths_of(shapes: [Shape], setup_rows: Size) -> Series {
  require setup_rows <= shapes.size

  any_width = Series { first: 1, step: 1 }
  var progress = Progress { widths: any_width, after_setup: any_width, on_needle: any_width }
  for row, shape in shapes {
    made = progress.on_needle
    if not made.nests_with(shape.uses()) { fail BadRow { row, reason: :out_of_step(made) } }
    next = progress.after(shape) catch TooWide(_) { fail BadRow { row, reason: :too_wide } }
    progress = copy next else fail BadRow { row, reason: :uneven(made) }
    if row < setup_rows { progress.after_setup = progress.on_needle }
  }

  if progress.on_needle != progress.after_setup {
    fail BadRow { row: setup_rows, reason: :unclosed(progress.on_needle, progress.after_setup) }
  }

  progress.widths
}
