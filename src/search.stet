// Narrows the dictionary to what a knitter has asked for.
import ./abbreviations { Stitch }
import ./fit
import ./pattern { Pattern }
import ./row { has_stitch }
import ./series { Count, Series, is_in }

// A pattern is a near miss if adding or losing this many stitches, or fewer, makes it fit.
pub const near_miss_limit = 4

pub data Query {
  stitches: Count? = none,
  name_words: List<Text> = [],  // Each is a `search_key`.
  unknown_techniques: Set<Text> = Set(),
  shows_all: Bool = false,  // Includes the patterns that are far off, or flagged.
}

// How a pattern stands against the stitches on the needle. A miss has the closest width.
pub type Standing = fits | near(Count) | far(Count) | unmeasured | flagged

pub fn standing(widths: Series?, stitches: Count?) -> Standing {
  claim (result is :flagged) == (widths is none)
  claim (result is :unmeasured) == (widths is not none and stitches is none)
  claim (result is :fits) == (widths is some(all) and stitches is some(count) and is_in(all, count))
  claim if widths is some(all) and stitches is some(count) {
    (result is :fits | :near(_))
      == any width: Count { is_in(all, width) and (width - count).abs() <= 4 }
  }

  claim if result is :near(width) | :far(width) {
    widths is some(all) and stitches is some(count) and is_in(all, width) and every other: Count {
      if is_in(all, other) { (width - count).abs() <= (other - count).abs() }
    }
  }

  all = widths else return :flagged
  count = stitches else return :unmeasured
  closest = all.closest(count)
  if closest == count { return :fits }
  if (closest - count).abs() <= near_miss_limit { :near(closest) } else { :far(closest) }
}

// `at` is the pattern's position in the dictionary.
pub data Match { at: Size, standing: Standing }

// The patterns with the right name and no unknown technique, whatever their widths.
pub fn candidates(patterns: [Pattern], query: Query) -> List<Match> {
  claim every found in result {
    found.at < patterns.size
      and is_wanted(patterns[found.at], query)
      and found.standing == standing(patterns[found.at].widths(), query.stitches)
  }

  claim every at, each_one in patterns {
    if is_wanted(each_one, query) {
      any found in result { found.at == at }
    }
  }

  claim is_in_dictionary_order(result)

  var matches = List<Match>()
  for at, found in patterns {
    has_name = query.name_words.all(word => found.key.contains(word))
    if has_name and not found.techniques.any(technique => query.unknown_techniques.has(technique)) {
      matches.push(Match { at, standing: standing(found.widths(), query.stitches) })
    }
  }

  matches
}

spec fn is_wanted(found: Pattern, query: Query) -> Bool {
  (every word in query.name_words { found.key.contains(word) })
    and every technique in found.techniques { not query.unknown_techniques.has(technique) }
}

spec fn is_in_dictionary_order(matches: [Match]) -> Bool {
  every later in 0..matches.size {
    every earlier in 0..later { matches[earlier].at < matches[later].at }
  }
}

// The candidates that are worth listing, with the best fit first. Ties keep their order.
pub fn shortlist(matches: [Match], query: Query) -> List<Match> {
  claim every found: Match {
    result.has(found)
      == (matches.has(found)
        and (query.shows_all or query.stitches is none or found.standing is :fits | :near(_)))
  }

  claim every found in result { result.count_of(found) == matches.count_of(found) }
  claim if query.stitches is none { result == matches }
  claim if query.stitches is some(count) and is_in_dictionary_order(matches) {
    every later in 0..result.size {
      every earlier in 0..later { is_listed_before(result[earlier], result[later], count) }
    }
  }

  count = query.stitches else return copy matches
  var kept = matches.filter(found => query.shows_all or found.standing is :fits | :near(_))
  kept.sort_by_int(found => match found.standing {
    :fits | :unmeasured => 0
    :near(width) | :far(width) => (width - count).abs()
    :flagged => series.max_stitches + 1
  })

  kept
}

// The one that's fewer stitches off comes first, and a flagged one last.
spec fn is_listed_before(first: Match, second: Match, count: Int) -> Bool {
  (first_off, second_off) = (stitches_off(first, count), stitches_off(second, count))
  if first_off == second_off { return first.at < second.at }
  first_off is some(less) and (second_off is not some(more) or less < more)
}

spec fn stitches_off(found: Match, count: Int) -> Int? {
  match found.standing {
    :fits | :unmeasured => 0
    :near(width) | :far(width) => max(width - count, count - width)
    :flagged => none
  }
}

pub proof fn no_pattern_is_listed_twice(patterns: [Pattern], query: Query) {
  spec listed = shortlist(candidates(patterns, query), query)
  claim every later in 0..listed.size {
    every earlier in 0..later { listed[earlier].at != listed[later].at }
  }
}

// She's told that a pattern fits just when its own rows come out even on her stitches.
pub proof fn a_fit_comes_out_even(patterns: [Pattern], query: Query, count: Count) {
  require query.stitches == count
  claim every found in candidates(patterns, query) {
    (found.standing is :fits)
      == (patterns[found.at].verdict is :sound(design, _)
        and fit.fits(design.rows.map(row => row.shape), design.setup_rows, count))
  }
}

// She never starts on a pattern from the list, and then meets a stitch that she can't work.
pub proof fn no_stitch_is_beyond_her(patterns: [Pattern], query: Query, stitch: Frozen<Stitch>) {
  require any technique in stitch.techniques { query.unknown_techniques.has(technique) }
  claim every found in shortlist(candidates(patterns, query), query) {
    if patterns[found.at].verdict is :sound(design, _) {
      every row in design.rows { not has_stitch(row.value, stitch) }
    }
  }
}
