// Evenly spaced stitch counts, such as the widths that a pattern fits.

// Far more than a needle holds. It's here so that no sum of stitches can overflow.
pub const max_stitches = 9_999

pub type Count = Int where 0 <= it <= max_stitches

// The counts `first`, `first + step`, `first + 2 * step` and so on. A step of 0 leaves just
// `first`.
pub data Series { first: Count, step: Count }

pub spec fn is_in(series: Series, count: Int) -> Bool {
  if series.step == 0 { return count == series.first }
  count >= series.first and (count - series.first) % series.step == 0
}

pub fn Series.has(self, count: Count) -> Bool {
  claim result == is_in(self, count)

  if @step == 0 { return count == @first }
  count >= @first and (count - @first) % @step == 0
}

// The closest count in the series that's less than `count`.
pub fn Series.below(self, count: Count) -> Count? {
  claim if result is some(found) { found < count and is_in(self, found) }
  claim every other: Count {
    if other < count and is_in(self, other) { result is some(found) and other <= found }
  }

  if count <= @first { return none }
  if @step == 0 { return @first }
  @first + (count - 1 - @first) / @step * @step
}

// The closest count in the series that's more than `count`.
pub fn Series.above(self, count: Count) -> Count? {
  claim if result is some(found) { found > count and is_in(self, found) }
  claim every other: Count {
    if other > count and is_in(self, other) { result is some(found) and other >= found }
  }

  if count < @first { return @first }
  if @step == 0 { return none }
  Count.of(@first + ((count - @first) / @step + 1) * @step)
}

// The count in the series that's closest to `count`. A tie goes to the smaller one.
pub fn Series.closest(self, count: Count) -> Count {
  claim is_in(self, result)
  claim every other: Count {
    if is_in(self, other) { (result - count).abs() <= (other - count).abs() }
  }

  if @has(count) { return count }
  fewer = @below(count) else return @first
  more = @above(count) else return fewer
  if count - fewer <= more - count { fewer } else { more }
}

// Words the series as a stitch dictionary would.
pub fn Series.describe(self) -> Text {
  if @step == 0 { return "exactly {@first}" }
  if @step == 1 {
    return if @first == 1 { "any number" } else { "{@first} or more" }
  }

  edges = @first - @step
  if edges == 0 { return "multiple of {@step}" }
  "multiple of {@step} {if edges > 0 { "+" } else { "-" }} {edges.abs()}"
}
