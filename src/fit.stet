// Works out the widths that a pattern fits, from how many stitches each of its rows uses and makes.
//
// Rows needn't work their repeats the same number of times. A plain purl row repeats one stitch,
// and an offset row often has one repeat fewer and wider edges.
import ./multiple { Multiple, is_stated }
import ./series { Count, Series, TooWide, count_at, is_in, max_stitches, position_in }

part fit_lemmas, fit_limit_lemmas, fit_multiple_lemmas

pub data Tally { uses: Count, makes: Count }

// A row's numbers. `edges` covers the stitches on both sides of the repeat.
pub data Shape { edges: Tally, repeat: Tally? }
  where repeat is not some(tally)
    or (0 < tally.uses <= max_stitches - edges.uses
      and 0 < tally.makes <= max_stitches - edges.makes)

// The stitches that a row makes, if its edges and one or more whole repeats use exactly those on
// the needle.
pub spec fn made_by(shape: Shape, on_needle: Int) -> Int? {
  left = on_needle - shape.edges.uses
  tally = shape.repeat else return if left == 0 { shape.edges.makes } else { none }
  if left < tally.uses or left % tally.uses != 0 { return none }
  shape.edges.makes + left / tally.uses * tally.makes
}

// The stitches on the needle after the first `rows` rows, if each used just what the last one made.
pub spec fn made_after(shapes: [Shape], rows: Int, width: Int) -> Int? {
  if rows <= 0 {
    return if width > 0 { width } else { none }
  }

  made_by(try shapes.get(rows - 1), try made_after(shapes, rows - 1, width))
}

// Every row comes out even, and the last one leaves what the first repeated row needs.
pub spec fn fits(shapes: [Shape], setup_rows: Int, width: Int) -> Bool {
  made = made_after(shapes, shapes.size, width)
  made is not none and made == made_after(shapes, setup_rows, width)
}

// The width that shows why a row is flagged may be more than a needle holds, but not more than
// this.
const max_large_count = 3 * max_stitches * max_stitches

type LargeCount = Int where 0 <= it <= max_large_count

// Whatever the first `rows` rows leave on the needle is in `made`, and they can leave its first two
// counts. Only one series is like that.
spec fn can_leave(shapes: [Shape], rows: Int, made: Series) -> Bool {
  (every width: LargeCount {
    if made_after(shapes, rows, width) is some(count) { is_in(made, count) }
  })
    and (any width: LargeCount { made_after(shapes, rows, width) == made.first })
    and (any width: LargeCount { made_after(shapes, rows, width) == made.first + made.step })
}

// The row's repeat doesn't divide the repeat that the rows below it leave, and isn't a multiple of
// it.
spec fn is_out_of_step(shapes: [Shape], row: Int) -> Bool {
  shapes.get(row)?.repeat is some(repeat) and any made: Series {
    can_leave(shapes, row, made) and made.step % repeat.uses != 0 and repeat.uses % made.step != 0
  }
}

// The first `rows` rows don't come out even on some stated width, and it isn't just too narrow.
spec fn misses_stated_width(shapes: [Shape], rows: Int, stated: Multiple) -> Bool {
  any width: LargeCount {
    is_stated(stated, width) and made_after(shapes, rows, width) is none and any narrower: Count {
      narrower < width and made_after(shapes, rows, narrower) is not none
    }
  }
}

// If the row ever comes out even, it's only by luck.
spec fn is_likely_slip(shapes: [Shape], row: Int, stated: Multiple?) -> Bool {
  match stated {
    some(given) => misses_stated_width(shapes, row + 1, given)
    none => is_out_of_step(shapes, row)
  }
}

// At some width the rows can be worked once but can't start over, and no two widths do better.
spec fn is_unclosed(shapes: [Shape], setup_rows: Int) -> Bool {
  (any width: LargeCount {
    made_after(shapes, shapes.size, width) is not none and not fits(shapes, setup_rows, width)
  })
    and every width: Count {
      every other: Count {
        if fits(shapes, setup_rows, width) and fits(shapes, setup_rows, other) { width == other }
      }
    }
}

// The first `rows` rows can be worked, but on the narrowest width or the next they overfill the
// needle.
spec fn is_too_wide(shapes: [Shape], rows: Int) -> Bool {
  (any width: LargeCount {
    made_after(shapes, rows, width) is not none and overfills(shapes, rows, width)
  })
    and every narrower: Count {
      every wider: Count {
        if narrower < wider
            and made_after(shapes, rows, narrower) is not none
            and made_after(shapes, rows, wider) is not none {
          overfills(shapes, rows, wider)
        }
      }
    }
}

spec fn overfills(shapes: [Shape], rows: Int, width: Int) -> Bool {
  any done in 0..=rows {
    made_after(shapes, done, width) is some(count) and count > max_stitches
  }
}

// The counts that the row can be worked on, with one repeat, two and so on.
pub fn Shape.uses(self) -> Series {
  step = @repeat?.uses else 0
  Series { first: @edges.uses + step, step }
}

// What the row makes of each of those.
pub fn Shape.makes(self) -> Series {
  step = @repeat?.makes else 0
  Series { first: @edges.makes + step, step }
}

// `made` is what the previous row can leave on the needle.
pub type Reason =
  | uneven(made: Series)                  // The row can't use any of it.
  | out_of_step(made: Series)             // Its repeat doesn't line up with the one below.
  | off_multiple(Multiple)                // It misses a width that the pattern states.
  | unclosed(made: Series, used: Series)  // It can't follow the last row, when the rows start over.
  | too_wide

// `row` counts from 0.
pub data BadRow { row: Size, reason: Reason }

// The widths that have come out even so far. The three series run side by side, so a knitter who
// began with the third of `widths` has the third of `on_needle`, and had the third of
// `after_setup`.
data Progress { widths: Series, after_setup: Series, on_needle: Series }

// Drops the widths that this row can't be worked on. Returns none if that's all of them.
fn Progress.after(self, shape: Shape) -> Progress? {
  proved require is_side_by_side(self)
  claim if succeeds and result is some(next) { is_side_by_side(next) }
  claim if succeeds {
    every width: LargeCount { follows(self, shape, result, width) }
  }

  claim if fails { outgrows(self, shape) }

  proof outgrows_before_row(self, shape)
  shared = @on_needle.shared_with(shape.uses())
  prove every width: LargeCount {
    if beside(@widths, @on_needle, width) is some(count) {
      (made_by(shape, count) is not none) == (shared is some(counts) and is_in(counts, count))
    }
  } by {
    follow_width(self, shape, width)
  }

  workable = try shared
  kept = @on_needle.positions_of(workable)
  repeats = shape.uses().positions_of(workable)
  proof outgrows_in_row(self, shape, workable, kept, repeats)
  next = Progress {
    widths: @widths.pick(kept),
    after_setup: @after_setup.pick(kept),
    on_needle: shape.makes().pick(repeats),
  }

  prove every width: LargeCount { follows(self, shape, next, width) } by {
    follow_row(self, shape, workable, kept, repeats, next, width)
  }

  next
}

// The first `setup_rows` rows are worked once, and the others over and over.
pub fn widths_of(shapes: [Shape], setup_rows: Size, stated: Multiple? = none) -> Series {
  require setup_rows <= shapes.size
  claim if succeeds {
    every width: Count { is_in(result, width) == fits(shapes, setup_rows, width) }
  }

  claim if succeeds {
    every row in 0..shapes.size { not is_likely_slip(shapes, row, stated) }
  }

  // She can cast on any width that the pattern states, so long as it's wide enough.
  claim if succeeds and stated is some(given) {
    every width: Count {
      if is_stated(given, width) and width >= result.first { fits(shapes, setup_rows, width) }
    }
  }

  // No row before the flagged one is to blame.
  claim if fails BadRow(bad) {
    bad.row < shapes.size and any width: Count { made_after(shapes, bad.row, width) is not none }
  }

  claim if fails BadRow(bad) {
    every row in 0..bad.row { not is_likely_slip(shapes, row, stated) }
  }

  // The flagged row is bad, for the reason that's given.
  claim if fails BadRow(bad) {
    match bad.reason {
      :uneven(made) => can_leave(shapes, bad.row, made)
        and every width: LargeCount { made_after(shapes, bad.row + 1, width) is none }
      :out_of_step(made) =>
        stated is none and can_leave(shapes, bad.row, made) and is_out_of_step(shapes, bad.row)
      :off_multiple(given) => stated == given and misses_stated_width(shapes, bad.row + 1, given)
      :unclosed(made, _) => bad.row == setup_rows
        and can_leave(shapes, shapes.size, made)
        and is_unclosed(shapes, setup_rows)
      :too_wide => is_too_wide(shapes, bad.row + 1)
    }
  }

  any_width = Series { first: 1, step: 1 }
  var progress = Progress { widths: any_width, after_setup: any_width, on_needle: any_width }
  for row, shape in shapes {
    // `progress` has just the widths that the rows so far can be worked on, and what each leaves.
    invariant is_side_by_side(progress) and has_worked(progress, shapes, row)

    // `after_setup` follows the needle through the setup rows, and then stays as they left it.
    invariant has_set_up(progress, shapes, min(row, setup_rows))

    made = progress.on_needle
    proof leaves_on_needle(shapes, row, progress)
    if stated is none and not made.nests_with(shape.uses()) {
      fail BadRow { row, reason: :out_of_step(made) }
    }

    next = progress.after(shape) catch TooWide(_) {
      proof too_wide_if_outgrown(shapes, min(row, setup_rows), row, progress)
      fail BadRow { row, reason: :too_wide }
    }

    progress = copy next else fail BadRow { row, reason: :uneven(made) }
    if row < setup_rows { progress.after_setup = progress.on_needle }
    if stated is some(given) {
      proof misses_unless_borne_out(shapes, row + 1, progress, given)
      if not given.is_borne_out_by(progress.widths) {
        fail BadRow { row, reason: :off_multiple(given) }
      }
    }
  }

  if progress.on_needle != progress.after_setup {
    proof cannot_start_over(shapes, setup_rows, progress)
    fail BadRow { row: setup_rows, reason: :unclosed(progress.on_needle, progress.after_setup) }
  }

  progress.widths
}

// She isn't kept from a pattern whose repeats are in step or bear out its stated multiple, and
// which she could knit at two widths.
pub proof fn good_rows_are_not_flagged(
  shapes: [Shape],
  setup_rows: Size,
  stated: Multiple?,
  narrower: Count,
  wider: Count,
) {
  require setup_rows <= shapes.size, narrower < wider
  require fits(shapes, setup_rows, narrower), fits(shapes, setup_rows, wider)
  require not overfills(shapes, shapes.size, wider)
  require every row in 0..shapes.size { not is_likely_slip(shapes, row, stated) }
  claim widths_of(shapes, setup_rows, stated) succeeds

  prove every rows in 0..=shapes.size {
    made_after(shapes, rows, narrower) is not none and made_after(shapes, rows, wider) is not none
  } by {
    earlier_rows_work(shapes, rows, shapes.size, narrower)
    earlier_rows_work(shapes, rows, shapes.size, wider)
  }
}
