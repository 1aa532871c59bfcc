// A pattern that's been opened, and where the knitter is in it.
import ./abbreviations { Abbreviations }
import ./adjusting_row { AdjustingRow, can_adjust }
import ./borders { BorderStyle, Borders, has_stitches_for }
import ./chart { Chart, is_knitted_from, is_pattern_alone, is_worked_on, pattern_rows }
import ./design { Design }
import ./refusal { Refusal }
import ./series { Count, is_in, max_stitches }

// What to chart on when no stitch count has been given. It's about a swatch.
const swatch_width = 36

// `at` is the pattern's position in the dictionary. A flagged pattern has no layout.
pub data Page { at: Size, layout: Layout?, shows_text: Bool = false }

pub type Remedy = borders(BorderStyle) | adjusting_row

// How she's chosen to work the pattern on the stitches that she has.
pub data Choice { remedy: Remedy, stitches: Count }

// `width` is the pattern's own. After a refusal the choice stays, but the chart is without it.
pub type Layout {
  pub readonly width: Count,
  pub readonly chart: Frozen<Chart>,
  pub readonly choice: Choice? = none,
  pub readonly refusal: Refusal? = none,
  pub row: Size = 0,     // The selected one of the chart's rows.
  pub scroll: Size = 0,  // How many columns are out of sight on the right.
}
  claim pattern_rows(@chart.value).first() is some(bottom) and bottom.working.uses == @width
  claim if @choice is some(chosen) and @refusal is none {
    is_knitted_from(@chart.value, chosen.stitches)
  }

// The design is charted on the knitter's own stitches, or else on the closest width that fits.
pub spec fn is_laid_out(layout: Layout, design: Design, stitches: Count?) -> Bool {
  wanted = stitches else swatch_width
  is_worked_on(layout.chart.rows, design, layout.width)
    and is_pattern_alone(layout.chart.value)
    and is_in(design.widths, layout.width)
    and (layout.width == wanted or not is_in(design.widths, wanted))
    and every other: Count {
      if is_in(design.widths, other) { (layout.width - wanted).abs() <= (other - wanted).abs() }
    }
}

pub fn Layout.new(design: Design, stitches: Count?) -> Layout {
  claim is_laid_out(result, design, stitches)

  width = design.widths.closest(stitches else swatch_width)
  Layout { width, chart: Frozen.of(Chart.new(design, width)) }
}

spec fn is_possible(choice: Choice, design: Design, width: Int, table: Abbreviations) -> Bool {
  match choice.remedy {
    :borders(style) => width <= choice.stitches and has_stitches_for(style, table)
    :adjusting_row => can_adjust(choice.stitches, width, design.first_side.other, table)
  }
}

spec fn has_remedy(chart: Chart, remedy: Remedy, design: Design) -> Bool {
  match remedy {
    :borders(style) => chart.borders?.style == style and chart.adjusting_row is none
    :adjusting_row => chart.borders is none
      and chart.adjusting_row is some(adjusting)
      and chart.rows.first() is some(bottom)
      and bottom.row == adjusting.row
      and bottom.number == 0
      and bottom.side != design.first_side
  }
}

// Charts the pattern afresh, on a width that it fits.
pub fn Layout.change(
  edit self,
  design: Design,
  wanted: Count,
  choice: Choice?,
  table: Abbreviations,
) {
  require design.widths.has(wanted)
  claim @choice == choice
  claim if choice is none { is_laid_out(self, design, wanted) }

  // Whatever is added, it's the pattern itself, on a width that it fits.
  claim is_worked_on(pattern_rows(@chart.value), design, @width) and is_in(design.widths, @width)

  // Only borders change the width, and only as far as they have to.
  claim if choice is some(chosen)
      and chosen.remedy is :borders(_)
      and design.widths.first <= chosen.stitches < wanted {
    @width <= chosen.stitches and every other: Count {
      if other <= chosen.stitches and is_in(design.widths, other) { other <= @width }
    }
  } else {
    @width == wanted
  }

  // She gets what she chose, unless it isn't needed or can't be done.
  claim if choice is some(chosen) and chosen.stitches != @width {
    if is_possible(chosen, design, @width, table) {
      @refusal is none and has_remedy(@chart.value, chosen.remedy, design)
    } else {
      @refusal is not none and is_pattern_alone(@chart.value)
    }
  } else {
    @refusal is none and is_pattern_alone(@chart.value)
  }

  limit = width_limit(choice)
  width = if wanted > limit { design.widths.below(limit + 1) else wanted } else { wanted }
  var chart = Chart.new(design, width), refusal: Refusal? = none
  if choice is some(chosen) and chosen.stitches != width {
    chosen.add_to(edit chart, design, width, table) catch reason { refusal = reason }
  }

  // A row 0 that comes or goes moves the other rows, but she stays at the bottom if she's there.
  row = if @row == 0 { 0 } else { @row + chart.rows.size - @chart.rows.size }
  self = Layout { width, chart: Frozen.of(chart), choice, refusal, row }
}

// Borders can only add to a pattern's width.
fn width_limit(choice: Choice?) -> Count {
  if choice is some(chosen) and chosen.remedy is :borders(_) {
    chosen.stitches
  } else {
    max_stitches
  }
}

// The next width up that she can step to.
pub fn Layout.wider(self, design: Design) -> Count? {
  width = try design.widths.above(@width)
  if width <= width_limit(@choice) { width } else { none }
}

fn Choice.add_to(self, edit chart: Chart, design: Design, width: Count, table: Abbreviations) {
  match @remedy {
    :borders(style) => {
      spare = Count.of(@stitches - width) else fail Refusal.too_wide(design.widths.first)
      chart.add_borders(Borders.new(style, spare, table))
    }
    :adjusting_row => {
      adjusting = AdjustingRow.new(@stitches, width, design.first_side.other, table)
      chart.add_adjusting_row(adjusting, design.widths.step)
    }
  }
}
