// Why a row is only flagged as too wide if it needs more stitches than a needle holds.
part of fit

spec fn can_work(before: Progress, shape: Shape, width: Int) -> Bool {
  beside(before.widths, before.on_needle, width) is some(count)
    and made_by(shape, count) is not none
}

// There are too many stitches at the start, after the setup rows, or before or after this row.
spec fn is_over_limit(before: Progress, shape: Shape, width: Int) -> Bool {
  position = position_in(before.widths, width)
  count = count_at(before.on_needle, position)
  width > max_stitches
    or count_at(before.after_setup, position) > max_stitches
    or count > max_stitches
    or (made_by(shape, count) is some(made) and made > max_stitches)
}

// This is `is_too_wide`, for one row.
spec fn outgrows(before: Progress, shape: Shape) -> Bool {
  (any width: LargeCount {
    can_work(before, shape, width) and is_over_limit(before, shape, width)
  })
    and every narrower: Count {
      every wider: Count { wider_is_over(before, shape, narrower, wider) }
    }
}

spec fn wider_is_over(before: Progress, shape: Shape, narrower: Int, wider: Int) -> Bool {
  not (narrower < wider and can_work(before, shape, narrower) and can_work(before, shape, wider))
    or is_over_limit(before, shape, wider)
}

proof fn outgrows_before_row(before: Progress, shape: Shape) {
  require is_side_by_side(before)
  claim if series.meet_above_limit(before.on_needle, shape.uses()) { outgrows(before, shape) }

  if not series.meet_above_limit(before.on_needle, shape.uses()) { return }
  prove every narrower: Count {
    every wider: Count { wider_is_over(before, shape, narrower, wider) }
  } by {
    follow_width(before, shape, narrower)
    follow_width(before, shape, wider)
  }

  prove every count: Int {
    if max_stitches < count <= max_stitches + before.on_needle.step * shape.uses().step
        and series.is_in_both(before.on_needle, shape.uses(), count) {
      outgrows(before, shape)
    }
  } by {
    position = position_in(before.on_needle, count)
    work_at_position(before, shape, position)
  }
}

proof fn work_at_position(before: Progress, shape: Shape, position: Int) {
  require is_side_by_side(before), 0 <= position <= 2 * max_stitches
  require before.on_needle.step > 0 or position == 0
  require is_in(shape.uses(), count_at(before.on_needle, position))

  spec width = count_at(before.widths, position)
  claim 0 <= width <= max_large_count
    and can_work(before, shape, width)
    and position_in(before.widths, width) == position
}

proof fn outgrows_in_row(
  before: Progress,
  shape: Shape,
  workable: Series,
  kept: Series,
  repeats: Series,
) {
  require is_narrowed(before, shape, workable, kept, repeats)
  claim can_pick_all(before, shape, kept, repeats) or outgrows(before, shape)

  if can_pick_all(before, shape, kept, repeats) { return }
  prove every narrower: Count {
    every wider: Count { wider_is_over(before, shape, narrower, wider) }
  } by {
    if narrower < wider and can_work(before, shape, narrower) and can_work(before, shape, wider) {
      rank_width(before, shape, workable, kept, repeats, narrower)
      rank_width(before, shape, workable, kept, repeats, wider)
    }
  }

  second = count_at(kept, 1)
  series.count_in_part(before.on_needle, kept, workable, 1)
  rank_width(before, shape, workable, kept, repeats, count_at(before.widths, second))
}

// `workable` is the counts on the needle that the row can be worked on. `kept` is where they come
// among those on the needle, and `repeats` is where they come among those that the row uses.
spec fn is_narrowed(
  before: Progress,
  shape: Shape,
  workable: Series,
  kept: Series,
  repeats: Series,
) -> Bool {
  is_side_by_side(before)
    and (before.on_needle.step > 0 or kept == Series { first: 0, step: 0 })
    and (shape.uses().step > 0 or repeats == Series { first: 0, step: 0 })
    and series.is_picked(before.on_needle, kept, workable)
    and series.is_picked(shape.uses(), repeats, workable)
    and every count: Int {
      is_in(workable, count) == (is_in(before.on_needle, count) and is_in(shape.uses(), count))
    }
}

spec fn can_pick_all(before: Progress, shape: Shape, kept: Series, repeats: Series) -> Bool {
  series.can_pick(before.widths, kept)
    and series.can_pick(before.after_setup, kept)
    and series.can_pick(shape.makes(), repeats)
}

// If a series can't be picked, every width but the narrowest is over the limit, and so is an only
// one.
proof fn rank_width(
  before: Progress,
  shape: Shape,
  workable: Series,
  kept: Series,
  repeats: Series,
  width: LargeCount,
) {
  require is_narrowed(before, shape, workable, kept, repeats), can_work(before, shape, width)
  require not can_pick_all(before, shape, kept, repeats)

  spec position = position_in(before.widths, width)
  claim position >= kept.first
  claim if position > kept.first or kept.step == 0 { is_over_limit(before, shape, width) }

  follow_width(before, shape, width)
  count = count_at(before.on_needle, position)
  rank = position_in(workable, count)
  series.find_in_part(before.on_needle, kept, workable, count)
  series.find_in_part(shape.uses(), repeats, workable, count)
  series.over_if_not_picked(before.widths, kept, rank)
  series.over_if_not_picked(before.after_setup, kept, rank)
  series.over_if_not_picked(shape.makes(), repeats, rank)
}

proof fn too_wide_if_outgrown(shapes: [Shape], setup_rows: Int, row: Int, before: Progress) {
  require 0 <= setup_rows <= row < shapes.size, outgrows(before, shapes[row])
  require has_worked(before, shapes, row), has_set_up(before, shapes, setup_rows)
  claim is_too_wide(shapes, row + 1)

  prove every width: LargeCount {
    can_work(before, shapes[row], width) == (made_after(shapes, row + 1, width) is not none)
  }

  prove every width: LargeCount {
    if can_work(before, shapes[row], width) and is_over_limit(before, shapes[row], width) {
      overfills(shapes, row + 1, width)
    }
  } by {
    prove width == 0 or made_after(shapes, 0, width) == width
  }
}
