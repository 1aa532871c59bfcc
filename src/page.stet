// A pattern that's been opened, and where the knitter is in it.
import ./abbreviations { Abbreviations }
import ./adjusting_row { AdjustingRow }
import ./borders { BorderStyle, Borders }
import ./chart { Chart, is_worked_on }
import ./design { Design }
import ./refusal { Refusal }
import ./series { Count, is_in, max_stitches }

// What to chart on when no stitch count has been given. It's about a swatch.
const swatch_width = 36

// `at` is the pattern's position in the dictionary. A flagged pattern has no layout.
pub data Page { at: Size, layout: Layout?, shows_text: Bool = false }

pub type Remedy = borders(BorderStyle) | adjusting_row

// How she's chosen to work the pattern on the stitches that she has.
pub data Choice { remedy: Remedy, stitches: Count }

// `width` is the pattern's own. After a refusal the choice stays, but the chart is without it.
pub type Layout {
  pub readonly width: Count,
  pub readonly chart: Frozen<Chart>,
  pub readonly choice: Choice? = none,
  pub readonly refusal: Refusal? = none,
  pub row: Size = 0,     // The selected one of the chart's rows.
  pub scroll: Size = 0,  // How many columns are out of sight on the right.
}
  claim @chart.rows.first() is some(bottom) and bottom.working.uses == @width

// The design is charted on the knitter's own stitches, or else on the closest width that fits.
pub spec fn is_laid_out(layout: Layout, design: Design, stitches: Count?) -> Bool {
  wanted = stitches else swatch_width
  is_worked_on(layout.chart.rows, design, layout.width)
    and is_in(design.widths, layout.width)
    and (layout.width == wanted or not is_in(design.widths, wanted))
    and every other: Count {
      if is_in(design.widths, other) { (layout.width - wanted).abs() <= (other - wanted).abs() }
    }
}

pub fn Layout.new(design: Design, stitches: Count?) -> Layout {
  claim is_laid_out(result, design, stitches)

  width = design.widths.closest(stitches else swatch_width)
  Layout { width, chart: Frozen.of(Chart.new(design, width)) }
}

// Charts the pattern afresh, on a width that it fits.
pub fn Layout.change(
  edit self,
  design: Design,
  wanted: Count,
  choice: Choice?,
  table: Abbreviations,
) {
  require design.widths.has(wanted)

  limit = width_limit(choice)
  width = if wanted > limit { design.widths.below(limit + 1) else wanted } else { wanted }
  var chart = Chart.new(design, width), refusal: Refusal? = none
  if choice is some(chosen) and chosen.stitches != width {
    chosen.add_to(edit chart, design, width, table) catch reason { refusal = reason }
  }

  // A row 0 that comes or goes moves the other rows, but she stays at the bottom if she's there.
  row = if @row == 0 { 0 } else { @row + chart.rows.size - @chart.rows.size }
  self = Layout { width, chart: Frozen.of(chart), choice, refusal, row }
}

// Borders can only add to a pattern's width.
fn width_limit(choice: Choice?) -> Count {
  if choice is some(chosen) and chosen.remedy is :borders(_) {
    chosen.stitches
  } else {
    max_stitches
  }
}

// The next width up that she can step to.
pub fn Layout.wider(self, design: Design) -> Count? {
  width = try design.widths.above(@width)
  if width <= width_limit(@choice) { width } else { none }
}

fn Choice.add_to(self, edit chart: Chart, design: Design, width: Count, table: Abbreviations) {
  match @remedy {
    :borders(style) => {
      spare = Count.of(@stitches - width) else fail Refusal.too_wide(design.widths.first)
      chart.add_borders(Borders.new(style, spare, table))
    }
    :adjusting_row => {
      adjusting = AdjustingRow.new(@stitches, width, design.first_side.other, table)
      chart.add_adjusting_row(adjusting, design.widths.step)
    }
  }
}
