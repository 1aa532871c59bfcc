// A pattern that's been opened, and where the knitter is in it.
import ./chart { Chart, is_worked_on }
import ./design { Design }
import ./series { Count, is_in }

// What to chart on when no stitch count has been given. It's about a swatch.
const swatch_width = 36

// `at` is the pattern's position in the dictionary. A flagged pattern has no layout.
pub data Page { at: Size, layout: Layout?, shows_text: Bool = false }

pub type Layout {
  pub readonly width: Count,
  pub readonly chart: Frozen<Chart>,
  pub row: Size = 0,     // The selected one of the chart's rows.
  pub scroll: Size = 0,  // How many columns are out of sight on the right.
}
  claim @chart.rows.first() is some(bottom) and bottom.working.uses == @width

// The design is charted on the knitter's own stitches, or else on the closest width that fits.
pub spec fn is_laid_out(layout: Layout, design: Design, stitches: Count?) -> Bool {
  wanted = stitches else swatch_width
  is_worked_on(layout.chart.rows, design, layout.width)
    and is_in(design.widths, layout.width)
    and (layout.width == wanted or not is_in(design.widths, wanted))
    and every other: Count {
      if is_in(design.widths, other) { (layout.width - wanted).abs() <= (other - wanted).abs() }
    }
}

pub fn Layout.new(design: Design, stitches: Count?) -> Layout {
  claim is_laid_out(result, design, stitches)

  width = design.widths.closest(stitches else swatch_width)
  Layout { width, chart: Frozen.of(Chart.new(design, width)) }
}

pub fn Layout.change_width(edit self, design: Design, width: Count) {
  claim is_laid_out(self, design, width)

  self = Layout { ..Layout.new(design, width), row: @row }
}
