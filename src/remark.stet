// A remark for the reader at the end of a row, such as "(9 sts)".
import ./label

const brackets = ascii_set("()[]")

// The end of a normalized row that has the form of a remark, with any full stop after it, or else
// nothing. It may still turn out to be stitches, as it does in "end with (k1, p1)".
pub fn at_end_of(text: Str) -> Str {
  closed = text.trim_suffix(".").trim_end().strip_suffix(")") else return ""
  (before, some(inside)) = closed.cut_last('(') else return ""
  if not before.ends_with(" ") or before.ends_with(", ") or before.ends_with("; ") { return "" }
  if inside.is_blank() or inside.find_in(brackets) is not none or label.is_side(inside) {
    return ""
  }

  text[before.size..]
}
