// Evenly spaced stitch counts, such as the widths that a pattern fits.

// Far more than a needle holds. It's here so that no sum of stitches can overflow.
pub const max_stitches = 9_999

pub type Count = Int where 0 <= it <= max_stitches

// The counts `first`, `first + step`, `first + 2 * step` and so on. A step of 0 leaves just
// `first`.
pub data Series { first: Count, step: Count }

pub spec fn is_in(series: Series, count: Int) -> Bool {
  if series.step == 0 { return count == series.first }
  count >= series.first and (count - series.first) % series.step == 0
}

pub fn Series.has(self, count: Size) -> Bool {
  claim result == is_in(self, count)

  if @step == 0 { return count == @first }
  count >= @first and (count - @first) % @step == 0
}

// The closest count in the series that's less than `count`.
pub fn Series.below(self, count: Count) -> Count? {
  claim if result is some(found) { found < count and is_in(self, found) }
  claim every other: Count {
    if other < count and is_in(self, other) { result is some(found) and other <= found }
  }

  if count <= @first { return none }
  if @step == 0 { return @first }
  @first + (count - 1 - @first) / @step * @step
}

// The closest count in the series that's more than `count`.
pub fn Series.above(self, count: Count) -> Count? {
  claim if result is some(found) { found > count and is_in(self, found) }
  claim every other: Count {
    if other > count and is_in(self, other) { result is some(found) and other >= found }
  }

  if count < @first { return @first }
  if @step == 0 { return none }
  Count.of(@first + ((count - @first) / @step + 1) * @step)
}

// The count in the series that's closest to `count`. A tie goes to the smaller one.
pub fn Series.closest(self, count: Count) -> Count {
  claim is_in(self, result)
  claim every other: Count {
    if is_in(self, other) { (result - count).abs() <= (other - count).abs() }
  }

  if @has(count) { return count }
  fewer = @below(count) else return @first
  more = @above(count) else return fewer
  if count - fewer <= more - count { fewer } else { more }
}

// Words the series as a stitch dictionary would.
pub fn Series.describe(self) -> Text {
  if @step == 0 { return "exactly {@first}" }
  if @step == 1 {
    return if @first == 1 { "any number" } else { "{@first} or more" }
  }

  edges = @first - @step
  if edges == 0 { return "multiple of {@step}" }
  "multiple of {@step} {if edges > 0 { "+" } else { "-" }} {edges.abs()}"
}

// The answer would hold a number above `max_stitches`.
pub type TooWide {}

// Whether one step is a whole number of the other.
pub fn Series.nests_with(self, other: Series) -> Bool {
  @step == 0 or other.step == 0 or @step % other.step == 0 or other.step % @step == 0
}

// The counts that are in both series, or none if no count is.
pub fn Series.shared_with(self, other: Series) -> Series? {
  require @nests_with(other)

  is_coarser = @step == 0 or (other.step > 0 and @step >= other.step)
  (coarse, fine) = if is_coarser { (self, other) } else { (other, self) }

  // Once both have begun, either all of the coarse one's counts are in the fine one, or none are.
  skipped = if coarse.step > 0 {
    max(fine.first - coarse.first, 0).ceil_div(coarse.step)
  } else {
    0
  }

  first = coarse.first + skipped * coarse.step
  if not fine.has(first) { return none }
  Series { first: Count.of(first) else fail TooWide {}, step: coarse.step }
}

// Where the counts of `part` come in this series, numbered from 0.
pub fn Series.positions_of(self, part: Series) -> Series {
  require @has(part.first)

  if @step == 0 { return Series { first: 0, step: 0 } }
  Series { first: (part.first - @first) / @step, step: part.step / @step }
}

// The counts that come at these positions.
pub fn Series.pick(self, positions: Series) -> Series {
  Series {
    first: Count.of(@first + positions.first * @step) else fail TooWide {},
    step: Count.of(positions.step * @step) else fail TooWide {},
  }
}
