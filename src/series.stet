// Evenly spaced stitch counts, such as the widths that a pattern fits.

part series_lemmas

// Far more than a needle holds. It's here so that no sum of stitches can overflow.
pub const max_stitches = 9_999

pub type Count = Int where 0 <= it <= max_stitches

// The counts `first`, `first + step`, `first + 2 * step` and so on. A step of 0 leaves just
// `first`.
pub data Series { first: Count, step: Count }

pub spec fn is_in(series: Series, count: Int) -> Bool {
  if series.step == 0 { return count == series.first }
  count >= series.first and (count - series.first) % series.step == 0
}

// Where `count` comes in the series, numbered from 0.
pub spec fn position_in(series: Series, count: Int) -> Int {
  if series.step == 0 { 0 } else { (count - series.first) / series.step }
}

pub spec fn count_at(series: Series, position: Int) -> Int { series.first + position * series.step }

// Whether `part` is just the counts of `whole` that come at `positions`.
pub spec fn is_picked(whole: Series, positions: Series, part: Series) -> Bool {
  part.first == count_at(whole, positions.first) and part.step == positions.step * whole.step
}

pub fn Series.has(self, count: Size) -> Bool {
  claim result == is_in(self, count)

  if @step == 0 { return count == @first }
  count >= @first and (count - @first) % @step == 0
}

// The closest count in the series that's less than `count`.
pub fn Series.below(self, count: Count) -> Count? {
  claim if result is some(found) { found < count and is_in(self, found) }
  claim every other: Count {
    if other < count and is_in(self, other) { result is some(found) and other <= found }
  }

  if count <= @first { return none }
  if @step == 0 { return @first }
  @first + (count - 1 - @first) / @step * @step
}

// The closest count in the series that's more than `count`.
pub fn Series.above(self, count: Count) -> Count? {
  claim if result is some(found) { found > count and is_in(self, found) }
  claim every other: Count {
    if other > count and is_in(self, other) { result is some(found) and other >= found }
  }

  if count < @first { return @first }
  if @step == 0 { return none }
  Count.of(@first + ((count - @first) / @step + 1) * @step)
}

// The count in the series that's closest to `count`. A tie goes to the smaller one.
pub fn Series.closest(self, count: Count) -> Count {
  claim is_in(self, result)
  claim every other: Count {
    if is_in(self, other) { (result - count).abs() <= (other - count).abs() }
  }

  claim if result > count { not is_in(self, count - (result - count)) }

  if @has(count) { return count }
  fewer = @below(count) else return @first
  more = @above(count) else return fewer
  if count - fewer <= more - count { fewer } else { more }
}

// Words the series as a stitch dictionary would.
pub fn Series.describe(self) -> Text {
  if @step == 0 { return "exactly {@first}" }
  if @step == 1 {
    return if @first == 1 { "any number" } else { "{@first} or more" }
  }

  edges = @first - @step
  if edges == 0 { return "multiple of {@step}" }
  "multiple of {@step} {if edges > 0 { "+" } else { "-" }} {edges.abs()}"
}

// Words a width that's offered in place of `count`, as in "91 (3 fewer)".
pub fn describe_change(count: Count, width: Count) -> Text {
  "{width} ({(width - count).abs()} {if width < count { "fewer" } else { "more" }})"
}

// The answer would hold a number above `max_stitches`.
pub data TooWide {}

// Whether one step is a whole number of the other.
pub fn Series.nests_with(self, other: Series) -> Bool {
  @step == 0 or other.step == 0 or @step % other.step == 0 or other.step % @step == 0
}

pub spec fn is_part_of(part: Series, whole: Series) -> Bool {
  is_in(whole, part.first)
    and if whole.step == 0 { part.step == 0 } else { part.step % whole.step == 0 }
}

// They share a count that's above the limit, and at most one that isn't.
pub spec fn meet_above_limit(a: Series, b: Series) -> Bool {
  (every fewer: Count {
    every more: Count {
      not (fewer < more and is_in_both(a, b, fewer) and is_in_both(a, b, more))
    }
  })
    and any count: Int {
      max_stitches < count <= max_stitches + a.step * b.step and is_in_both(a, b, count)
    }
}

pub spec fn is_in_both(a: Series, b: Series, count: Int) -> Bool {
  is_in(a, count) and is_in(b, count)
}

// The counts that are in both series, or none if no count is.
pub fn Series.shared_with(self, other: Series) -> Series? {
  claim if succeeds {
    every count: Int {
      (is_in(self, count) and is_in(other, count))
        == (result is some(shared) and is_in(shared, count))
    }
  }

  claim if succeeds and result is some(shared) {
    is_part_of(shared, self) and is_part_of(shared, other)
  }

  claim if fails { meet_above_limit(self, other) }

  is_coarser = @step == 0 or (other.step > 0 and @step >= other.step)
  (coarse, fine) = if is_coarser { (self, other) } else { (other, self) }

  skipped = if coarse.step > 0 {
    max(fine.first - coarse.first, 0).ceil_div(coarse.step)
  } else {
    0
  }

  // Once both have begun, the fine one has one in every `period` of the coarse one's counts, or
  // none.
  start = coarse.first + skipped * coarse.step
  period = if coarse.step > 0 { fine.step / fine.step.gcd(coarse.step) } else { 1 }
  proof period_from_gcd(coarse.step, fine.step, period)
  for steps in 0..period {
    first = start + steps * coarse.step
    if not fine.has(first) { continue }
    step = period * coarse.step
    prove every count: Int {
      is_in_both(coarse, fine, count) == is_from(first, step, count)
    } by {
      shared_if_found(coarse, fine, start, period, steps, count)
    }

    proof over_limit_if_found(coarse, fine, start, period, steps)
    return Series {
      first: Count.of(first) else fail TooWide {},
      step: Count.of(step) else fail TooWide {},
    }
  }

  prove every count: Int { not is_in_both(coarse, fine, count) } by {
    found_in_first_period(coarse, fine, start, period, count)
  }

  none
}

// Where the counts of `part` come in this series, numbered from 0.
pub fn Series.positions_of(self, part: Series) -> Series {
  proved require is_part_of(part, self)
  claim is_picked(self, result, part)
  claim if @step == 0 { result == Series { first: 0, step: 0 } }

  if @step == 0 { return Series { first: 0, step: 0 } }
  Series { first: (part.first - @first) / @step, step: part.step / @step }
}

pub spec fn can_pick(whole: Series, positions: Series) -> Bool {
  count_at(whole, positions.first) <= max_stitches and positions.step * whole.step <= max_stitches
}

// The counts that come at these positions.
pub fn Series.pick(self, positions: Series) -> Series {
  claim if succeeds { is_picked(self, positions, result) }
  claim succeeds == can_pick(self, positions)

  Series {
    first: Count.of(@first + positions.first * @step) else fail TooWide {},
    step: Count.of(positions.step * @step) else fail TooWide {},
  }
}

// A count is in a part just when its position in the whole is one of those that were picked.
pub proof fn find_in_part(whole: Series, positions: Series, part: Series, count: Int) {
  require is_picked(whole, positions, part)
  require whole.step > 0 or positions == Series { first: 0, step: 0 }
  claim is_in(part, count) == (is_in(whole, count) and is_in(positions, position_in(whole, count)))
  claim if is_in(part, count) {
    position_in(whole, count) == count_at(positions, position_in(part, count))
  }
}

pub proof fn count_in_part(whole: Series, positions: Series, part: Series, position: Int) {
  require is_picked(whole, positions, part)
  claim count_at(part, position) == count_at(whole, count_at(positions, position))
}

pub proof fn position_of_count(series: Series, position: Int) {
  require position >= 0, series.step > 0 or position == 0
  claim is_in(series, count_at(series, position))
  claim position_in(series, count_at(series, position)) == position
}

pub proof fn over_if_not_picked(whole: Series, positions: Series, rank: Int) {
  claim if not can_pick(whole, positions) and (rank > 0 or positions.step == 0) {
    count_at(whole, count_at(positions, rank)) > max_stitches
  }
}
