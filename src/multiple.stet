// The multiple that a pattern states, as in "Multiple of 18 sts plus 4".
import ./series { Count, Series }

pub data Multiple { repeat: Count, edges: Count } where repeat > 0

pub spec fn is_stated(stated: Multiple, width: Int) -> Bool {
  width > stated.edges and (width - stated.edges) % stated.repeat == 0
}

// Whether `widths` has every stated width, apart from those that are narrower than its first.
pub fn Multiple.is_borne_out_by(self, widths: Series) -> Bool {
  widths.step > 0 and @repeat % widths.step == 0 and (@edges - widths.first) % widths.step == 0
}

pub fn Multiple.describe(self) -> Text {
  if @edges == 0 { "multiple of {@repeat}" } else { "multiple of {@repeat} + {@edges}" }
}
