const lace = Series { first: 11, step: 10 }
const panel = Series { first: 12, step: 0 }

test "94 stitches are between two widths of a multiple of 10 + 1" {
  expect lace.has(91) and not lace.has(94)
  expect lace.below(94) == 91 and lace.above(94) == 101 and lace.closest(94) == 91
}

test "the neighbors of a width that fits are a step away" {
  expect lace.below(91) == 81 and lace.above(91) == 101 and lace.closest(91) == 91
}

test "a tie goes to the smaller width" { expect lace.closest(96) == 91 and lace.closest(97) == 101 }

test "there's nothing below the first width, or above the most stitches" {
  expect not lace.has(1) and lace.below(11) is none and lace.closest(1) == 11
  expect lace.above(9_995) is none and lace.closest(9_999) == 9_991
}

test "a panel has one width" {
  expect panel.has(12) and not panel.has(24)
  expect panel.below(94) == 12 and panel.above(94) is none and panel.above(3) == 12
}

type Small = Int where 0 <= it <= 20

test "two series share just the counts that are in both, whatever their steps" (
  a: (Small, Small),
  b: (Small, Small),
) {
  (one, other) = (Series { first: a.0, step: a.1 }, Series { first: b.0, step: b.1 })
  shared = one.shared_with(other)
  for count in 0..1_000 {
    expect (shared is some(both) and both.has(count)) == (one.has(count) and other.has(count))
  }
}

test "steps can meet as seldom as every 9,999 stitches" {
  wide = Series { first: 1, step: 101 }
  expect wide.shared_with(Series { first: 1, step: 99 }) == Series { first: 1, step: 9_999 }
  expect wide.shared_with(Series { first: 1, step: 100 }) fails TooWide {}
}

expect lace.describe() == "multiple of 10 + 1"
expect panel.describe() == "exactly 12"
expect Series { first: 4, step: 4 }.describe() == "multiple of 4"
expect Series { first: 3, step: 4 }.describe() == "multiple of 4 - 1"
expect Series { first: 1, step: 1 }.describe() == "any number"
expect Series { first: 5, step: 1 }.describe() == "5 or more"
