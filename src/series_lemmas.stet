// Why `Series.shared_with` only has to search one period of the coarser series.
part of series

// `period` steps, and its multiples, are just those that come to a whole number of `other`.
spec fn is_period(step: Int, other: Int, period: Int) -> Bool {
  if step == 0 { return period == 1 }
  0 < period <= other and every steps: Int {
    if steps >= 0 { divides(other, steps * step) == divides(period, steps) }
  }
}

spec fn divides(part: Int, whole: Int) -> Bool { part > 0 and whole % part == 0 }

// `start` is the first of the coarse counts that the fine series might have.
spec fn is_search(coarse: Series, fine: Series, start: Int, period: Int) -> Bool {
  is_period(coarse.step, fine.step, period)
    and is_in(coarse, start)
    and (coarse.step == 0 or 0 <= start - max(coarse.first, fine.first) < coarse.step)
}

spec fn meets_after(coarse: Series, fine: Series, start: Int, steps: Int) -> Bool {
  is_in(fine, start + steps * coarse.step)
}

// This is `is_in`, for a series that may be over the limit.
spec fn is_from(first: Int, step: Int, count: Int) -> Bool {
  count == first or (count > first and divides(step, count - first))
}

proof fn period_from_gcd(step: Count, other: Count, period: Int) {
  require if step > 0 { other > 0 and period == other / other.gcd(step) } else { period == 1 }
  claim is_period(step, other, period)

  if step == 0 { return }
  prove every steps: Int {
    if steps >= 0 { divides(other, steps * step) == divides(period, steps) }
  } by {
    if steps >= 0 { whole_periods(step, other, steps) }
  }
}

proof fn whole_periods(step: Count, other: Count, steps: Int) {
  require step > 0, other > 0, steps >= 0
  claim divides(other, steps * step) == divides(other / other.gcd(step), steps)

  if not divides(other, steps * step) { return }
  divides_gcd(other, steps, other, step)
  cancel_factor(other / other.gcd(step), steps, other.gcd(step))
}

proof fn cancel_factor(part: Int, whole: Int, factor: Int) {
  require whole >= 0, factor > 0, divides(part * factor, whole * factor)
  claim divides(part, whole)
}

// This follows Euclid's algorithm.
proof fn divides_gcd(part: Int, times: Int, a: Count, b: Count) {
  require times >= 0, a > 0, divides(part, times * a), divides(part, times * b)
  claim divides(part, times * a.gcd(b))
  decreases b

  if b == 0 { return }
  divides_gcd(part, times, b, a % b)
}

proof fn found_in_first_period(coarse: Series, fine: Series, start: Int, period: Int, count: Int) {
  require is_search(coarse, fine, start, period)

  spec steps = if coarse.step == 0 { 0 } else { (count - start) / coarse.step }
  claim if is_in_both(coarse, fine, count) {
    steps >= 0
      and count == start + steps * coarse.step
      and meets_after(coarse, fine, start, steps % period)
  }

  if coarse.step == 0 or not is_in_both(coarse, fine, count) { return }
  prove steps >= 0 and count == start + steps * coarse.step
  prove divides(period, steps - steps % period)

  // So going back by those whole periods stays in the fine series.
  prove divides(fine.step, (steps - steps % period) * coarse.step)
}

proof fn shared_if_found(
  coarse: Series,
  fine: Series,
  start: Int,
  period: Int,
  steps: Int,
  count: Int,
) {
  require is_search(coarse, fine, start, period), 0 <= steps < period
  require meets_after(coarse, fine, start, steps)
  require every earlier in 0..steps { not meets_after(coarse, fine, start, earlier) }

  spec first = start + steps * coarse.step
  claim is_in_both(coarse, fine, count) == is_from(first, period * coarse.step, count)

  if coarse.step == 0 { return }
  found_in_first_period(coarse, fine, start, period, count)
  further = (count - first) / coarse.step
  if is_in_both(coarse, fine, count) {
    prove further >= 0 and count == first + further * coarse.step
    prove divides(fine.step, further * coarse.step)
    prove divides(period, further)
  } else if is_from(first, period * coarse.step, count) {
    prove further >= 0 and count == first + further * coarse.step
    prove divides(period, further)
  }
}

proof fn over_limit_if_found(coarse: Series, fine: Series, start: Int, period: Int, steps: Int) {
  require is_search(coarse, fine, start, period), 0 <= steps < period

  spec first = start + steps * coarse.step
  spec step = period * coarse.step

  require every count: Int {
    is_in_both(coarse, fine, count) == is_from(first, step, count)
  }

  claim if first > max_stitches or step > max_stitches {
    meet_above_limit(coarse, fine) and meet_above_limit(fine, coarse)
  }

  if first <= max_stitches and step <= max_stitches { return }
  over = if first > max_stitches { first } else { first + step }
  prove max_stitches < over <= max_stitches + coarse.step * fine.step
  prove is_in_both(coarse, fine, over) and is_in_both(fine, coarse, over)
}
