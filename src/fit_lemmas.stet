// Why `Progress.after` keeps just the widths that a row can be worked on.
part of fit

// The count in `counts` that goes with this width.
spec fn beside(widths: Series, counts: Series, width: Int) -> Int? {
  if is_in(widths, width) { count_at(counts, position_in(widths, width)) } else { none }
}

// Each width has a count of its own.
spec fn is_side_by_side(progress: Progress) -> Bool {
  (progress.widths.step == 0) == (progress.on_needle.step == 0)
}

// Whether `after` has what working the row gives, to a knitter who began with this width.
spec fn follows(before: Progress, shape: Shape, after: Progress?, width: Int) -> Bool {
  made = if beside(before.widths, before.on_needle, width) is some(count) {
    made_by(shape, count)
  } else {
    none
  }

  next = after else return made is none
  beside(next.widths, next.on_needle, width) == made
    and (made is none
      or beside(next.widths, next.after_setup, width)
        == beside(before.widths, before.after_setup, width))
}

proof fn follow_width(before: Progress, shape: Shape, width: Count) {
  require is_side_by_side(before)
  claim if beside(before.widths, before.on_needle, width) is some(count) {
    0 <= count <= max_stitches + max_stitches * max_stitches
      and is_in(before.on_needle, count)
      and position_in(before.on_needle, count) == position_in(before.widths, width)
      and made_by(shape, count) == beside(shape.uses(), shape.makes(), count)
  }
}

proof fn follow_row(
  before: Progress,
  shape: Shape,
  workable: Series,
  kept: Series,
  repeats: Series,
  next: Progress,
  width: Count,
) {
  require is_side_by_side(before)
  require before.on_needle.step > 0 or kept == Series { first: 0, step: 0 }
  require shape.uses().step > 0 or repeats == Series { first: 0, step: 0 }
  require series.is_picked(before.on_needle, kept, workable),
    series.is_picked(before.widths, kept, next.widths),
    series.is_picked(before.after_setup, kept, next.after_setup),
    series.is_picked(shape.uses(), repeats, workable),
    series.is_picked(shape.makes(), repeats, next.on_needle)
  require if beside(before.widths, before.on_needle, width) is some(count) {
    (made_by(shape, count) is not none) == is_in(workable, count)
  }

  claim follows(before, shape, next, width)

  follow_width(before, shape, width)
  series.find_in_part(before.widths, kept, next.widths, width)
  on_needle = count_at(before.on_needle, position_in(before.widths, width))
  series.find_in_part(before.on_needle, kept, workable, on_needle)
  if is_in(next.widths, width) {
    position = position_in(next.widths, width)
    series.count_in_part(before.on_needle, kept, workable, position)
    series.position_of_count(workable, position)
    series.find_in_part(shape.uses(), repeats, workable, on_needle)
  }
}
