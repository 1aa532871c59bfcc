// Why `Progress.after` keeps just the widths that a row can be worked on, and why a row that
// `widths_of` flags is bad.
part of fit

// The count in `counts` that goes with this width.
spec fn beside(widths: Series, counts: Series, width: Int) -> Int? {
  if is_in(widths, width) { count_at(counts, position_in(widths, width)) } else { none }
}

// Each width has a count of its own.
spec fn is_side_by_side(progress: Progress) -> Bool {
  (progress.widths.step == 0) == (progress.on_needle.step == 0)
    and (progress.widths.step == 0) == (progress.after_setup.step == 0)
}

spec fn has_worked(progress: Progress, shapes: [Shape], rows: Int) -> Bool {
  every width: LargeCount {
    made_after(shapes, rows, width) == beside(progress.widths, progress.on_needle, width)
  }
}

spec fn has_set_up(progress: Progress, shapes: [Shape], rows: Int) -> Bool {
  every width: LargeCount {
    if is_in(progress.widths, width) {
      made_after(shapes, rows, width) == beside(progress.widths, progress.after_setup, width)
    }
  }
}

// Whether `after` has what working the row gives, to a knitter who began with this width.
spec fn follows(before: Progress, shape: Shape, after: Progress?, width: Int) -> Bool {
  made = if beside(before.widths, before.on_needle, width) is some(count) {
    made_by(shape, count)
  } else {
    none
  }

  next = after else return made is none
  beside(next.widths, next.on_needle, width) == made
    and (made is none
      or beside(next.widths, next.after_setup, width)
        == beside(before.widths, before.after_setup, width))
}

proof fn follow_width(before: Progress, shape: Shape, width: LargeCount) {
  require is_side_by_side(before)
  claim if beside(before.widths, before.on_needle, width) is some(count) {
    0 <= count <= max_stitches + max_large_count * max_stitches
      and is_in(before.on_needle, count)
      and position_in(before.on_needle, count) == position_in(before.widths, width)
      and made_by(shape, count) == beside(shape.uses(), shape.makes(), count)
  }
}

proof fn follow_row(
  before: Progress,
  shape: Shape,
  workable: Series,
  kept: Series,
  repeats: Series,
  next: Progress,
  width: LargeCount,
) {
  require is_side_by_side(before)
  require before.on_needle.step > 0 or kept == Series { first: 0, step: 0 }
  require shape.uses().step > 0 or repeats == Series { first: 0, step: 0 }
  require series.is_picked(before.on_needle, kept, workable),
    series.is_picked(before.widths, kept, next.widths),
    series.is_picked(before.after_setup, kept, next.after_setup),
    series.is_picked(shape.uses(), repeats, workable),
    series.is_picked(shape.makes(), repeats, next.on_needle)
  require if beside(before.widths, before.on_needle, width) is some(count) {
    (made_by(shape, count) is not none) == is_in(workable, count)
  }

  claim follows(before, shape, next, width)

  follow_width(before, shape, width)
  series.find_in_part(before.widths, kept, next.widths, width)
  on_needle = count_at(before.on_needle, position_in(before.widths, width))
  series.find_in_part(before.on_needle, kept, workable, on_needle)
  if is_in(next.widths, width) {
    position = position_in(next.widths, width)
    series.count_in_part(before.on_needle, kept, workable, position)
    series.position_of_count(workable, position)
    series.find_in_part(shape.uses(), repeats, workable, on_needle)
  }
}

proof fn leaves_on_needle(shapes: [Shape], rows: Int, progress: Progress) {
  require is_side_by_side(progress), has_worked(progress, shapes, rows)
  claim can_leave(shapes, rows, progress.on_needle)

  Progress { widths, on_needle, .. } = progress
  prove made_after(shapes, rows, widths.first + widths.step) == on_needle.first + on_needle.step
}

// Two different series agree at one position at most, so they differ at the first or the second.
proof fn cannot_start_over(shapes: [Shape], setup_rows: Int, progress: Progress) {
  require is_side_by_side(progress), progress.on_needle != progress.after_setup
  require has_worked(progress, shapes, shapes.size), has_set_up(progress, shapes, setup_rows)
  claim is_unclosed(shapes, setup_rows)

  widths = progress.widths
  unclosed = widths.first
    + if progress.on_needle.first == progress.after_setup.first { widths.step } else { 0 }
  prove made_after(shapes, shapes.size, unclosed) is not none
    and not fits(shapes, setup_rows, unclosed)
  prove every width: Count {
    every other: Count {
      if fits(shapes, setup_rows, width) and fits(shapes, setup_rows, other) { width == other }
    }
  } by {
    agree_once(progress, width, other)
  }
}

proof fn agree_once(progress: Progress, width: Count, other: Count) {
  require progress.on_needle != progress.after_setup
  require starts_over(progress, width), starts_over(progress, other)
  claim width == other
}

spec fn starts_over(progress: Progress, width: Int) -> Bool {
  position = position_in(progress.widths, width)
  is_in(progress.widths, width)
    and count_at(progress.on_needle, position) == count_at(progress.after_setup, position)
}

pub proof fn earlier_rows_work(shapes: [Shape], earlier: Int, later: Int, width: Int) {
  require 0 <= earlier <= later, made_after(shapes, later, width) is not none
  claim made_after(shapes, earlier, width) is not none
}
