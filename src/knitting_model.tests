// Checks rows the slow way, for tests to compare with: a knitter casts on each width, and knits
// until a row doesn't come out even. It calls none of the program's code.
import ./fit { Shape }
import ./multiple { Multiple }

pub type Fault = uneven | out_of_step | off_multiple | unclosed | too_wide

// `row` counts from 0.
pub type Outcome = fits(widths: List<Int>) | flagged(row: Int, fault: Fault)

data Knitter { cast_on: Int, after_setup: Int, on_needle: Int }

// `widest` has to reach the two narrowest widths that the rows can be worked on, and two stated
// widths that are no narrower.
pub fn outcome(
  shapes: [Shape],
  setup_rows: Int,
  widest: Size,
  stated: Multiple? = none,
) -> Outcome {
  var knitters = List.filled_by(widest, at => Knitter {
    cast_on: at + 1,
    after_setup: at + 1,
    on_needle: at + 1,
  })

  for row, shape in shapes {
    if stated is none and is_out_of_step(knitters, shape) { return :flagged(row, :out_of_step) }
    wide_enough = knitters.count(
      knitter => follows_book(knitter, stated)
        and knitter.on_needle >= shape.edges.uses + (shape.repeat?.uses else 0)
    )
    knitters = knit_row(knitters, shape, is_setup: row < setup_rows)
    if knitters.is_empty() { return :flagged(row, :uneven) }
    if is_too_wide(knitters) { return :flagged(row, :too_wide) }
    if knitters.count(knitter => follows_book(knitter, stated)) < wide_enough {
      return :flagged(row, :off_multiple)
    }
  }

  if knitters.any(knitter => knitter.on_needle != knitter.after_setup) {
    return :flagged(setup_rows, :unclosed)
  }

  :fits(knitters.map(knitter => knitter.cast_on))
}

// Whether she cast on one of the stated widths.
fn follows_book(knitter: Knitter, stated: Multiple?) -> Bool {
  given = stated else return false
  knitter.cast_on >= given.repeat + given.edges
    and knitter.cast_on % given.repeat == given.edges % given.repeat
}

// The knitters are in order of their stitches, so each needs at least the repeats of the one
// before.
fn knit_row(knitters: [Knitter], shape: Shape, is_setup: Bool) -> List<Knitter> {
  var finished = List<Knitter>(), repeats = 0
  var used: Int = shape.edges.uses, made: Int = shape.edges.makes
  for knitter in knitters {
    while shape.repeat is some(repeat) and (repeats == 0 or used < knitter.on_needle) {
      repeats += 1
      used += repeat.uses
      made += repeat.makes
    }

    if used != knitter.on_needle { continue }
    after_setup = if is_setup { made } else { knitter.after_setup }
    finished.push(Knitter { ..knitter, after_setup, on_needle: made })
  }

  finished
}

fn is_out_of_step(knitters: [Knitter], shape: Shape) -> Bool {
  [first, second, ..] = knitters else return false
  repeat = shape.repeat else return false
  below = second.on_needle - first.on_needle
  max(below, repeat.uses) % min(below, repeat.uses) != 0
}

fn is_too_wide(knitters: [Knitter]) -> Bool {
  knitters[0].on_needle > 9_999
    or (knitters is [first, second, ..] and second.on_needle - first.on_needle > 9_999)
}
