// A pattern that's been opened, and where the knitter is in it.
import ./chart { Chart }
import ./design { Design }
import ./series { Count }

// What to chart on when no stitch count has been given. It's about a swatch.
const swatch_width = 36

// `at` is the pattern's position in the dictionary. A flagged pattern has no layout.
pub data Page { at: Size, layout: Layout?, shows_text: Bool = false }

pub data Layout {
  width: Count,
  chart: Frozen<Chart>,
  row: Size = 0,     // The selected one of the chart's rows.
  scroll: Size = 0,  // How many columns are out of sight on the right.
}

// Charts the design on the knitter's own stitches, or else on the closest width that fits.
pub fn Layout.new(design: Design, stitches: Count?) -> Layout {
  claim series.is_in(design.widths, result.width)
  claim if stitches is some(count) and series.is_in(design.widths, count) { result.width == count }

  width = design.widths.closest(stitches else swatch_width)
  Layout { width, chart: Frozen.of(Chart.new(design, width)) }
}

pub fn Layout.change_width(edit self, design: Design, width: Count) {
  self = Layout { ..Layout.new(design, width), row: @row }
}
