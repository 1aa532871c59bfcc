// The multiple that a pattern states, as in "Multiple of 18 sts plus 4".
import ./series { Count, Series }
import ./words { Unreadable, Words }

pub data Multiple { repeat: Count, edges: Count } where repeat > 0

pub spec fn is_stated(stated: Multiple, width: Int) -> Bool {
  width > stated.edges and (width - stated.edges) % stated.repeat == 0
}

// Whether `widths` has every stated width, apart from those that are narrower than its first.
pub fn Multiple.is_borne_out_by(self, widths: Series) -> Bool {
  widths.step > 0 and @repeat % widths.step == 0 and (@edges - widths.first) % widths.step == 0
}

pub fn Multiple.describe(self) -> Text {
  if @edges == 0 { "multiple of {@repeat}" } else { "multiple of {@repeat} + {@edges}" }
}

// Takes a normalized line, and returns none if it isn't about a multiple at all.
pub fn read(text: Str) -> Multiple? {
  var words = Words.new(text.trim_suffix("."))
  if not words.eat("multiple of") { return none }

  repeat = read_stitches(edit words)
  edges = if words.eat_any(["+", "plus"]) { read_stitches(edit words) } else { 0 }
  if not words.is_done() { fail words.expected("a full stop") }
  if repeat == 0 { fail Unreadable { message: "its multiple can't be 0" } }
  Multiple { repeat, edges }
}

fn read_stitches(edit words: Words) -> Count {
  count = words.eat_count() else fail words.expected("a number")
  _ = words.eat_any(["stitches", "sts"])
  count
}
