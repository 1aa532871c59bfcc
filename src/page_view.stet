// The second screen: one pattern, with the widths that it's offered at.
import extra/term_ui as ui
import extra/tui { Run, Style }
import ./abbreviations { Abbreviations, Side, normalize }
import ./adjusting_row { AdjustingRow, describe_changes }
import ./app { App }
import ./chart { Chart, ChartRow }
import ./chart_view
import ./design { Design }
import ./flag { Flag }
import ./page { Choice, Layout, Page, Remedy }
import ./pattern { Pattern }
import ./remark
import ./series { Count, Series, describe_change }
import ./styles { bad, close, good, plain, quiet, strong, styled }

pub fn show(edit app: App, take page: Page) {
  patterns = copy app.dictionary
  found = patterns.patterns[page.at]
  heading(found)
  match found.verdict {
    :flagged(flag) => flagged(found, flag)
    :sound(design, row_lines) => {
      edit layout = page.layout else panic("a sound pattern is opened with a layout")
      ui.styled_text(offer(design.widths, app.query.stitches, layout.width))
      how_it_is_worked(app, layout)
      ui.separator()
      if page.shows_text {
        chart = layout.chart.value
        written_lines(
          added_lines(chart) + found.lines.map(line => line.text) + glossary(chart),
          none,
        )
      } else {
        chart_view.show(edit layout, patterns.techniques)
        chart_view.show_key(layout.chart.value, patterns.techniques)
        row = layout.chart.rows[layout.row]
        written = if layout.chart.adjusting_row is some(adjusting) and row.number == 0 {
          line_for(adjusting)
        } else {
          found.lines[row_lines[row.number - 1]].text
        }

        row_details(layout.chart.value, row, written)
      }

      if ui.is_pressed(:char('w'), help: if page.shows_text { "chart" } else { "written" }) {
        page.shows_text = not page.shows_text
      }

      width_keys(edit app, design, edit layout, patterns.table)
      if app.query.stitches is some(count) {
        remedy_keys(count, design, edit layout, patterns.table)
      }
    }
  }

  if ui.is_pressed(:escape, help: "back") { app.close() } else { app.mode = :reading(page) }
}

// The widths are left out unless they fit whole, even if an ellipsis follows them.
fn heading(found: Pattern) {
  ui.with_size(height: :fixed(1), (room, _) => {
    var runs: List<Run> = [styled(found.name, strong)]
    widths = if found.widths() is some(all) { "   {all.describe()}" } else { "" }
    if tui.display_width(found.name) + widths.size < room { runs.push(styled(widths, plain)) }
    runs.push(styled("   {found.file}", quiet))
    ui.styled_text(runs, wraps: false)
  })
}

// Says whether the pattern fits, and what to try if it doesn't.
fn offer(widths: Series, stitches: Count?, charted: Count) -> List<Run> {
  count = stitches else return [styled("Charted on {charted} stitches.", plain)]
  var runs = List<Run>()
  if widths.has(count) {
    runs.push(styled("Fits your {count.with_noun("stitch", "stitches")}.", good))
  } else {
    closest = [widths.below(count), widths.above(count)].filter_map(width => width)
    runs.push(styled("Doesn't fit {count}. ", close))
    runs.push(
      styled("Closest: {closest.map(width => describe_change(count, width)).join(" or ")}.", plain)
    )
  }

  if charted != count { runs.push(styled(" Charted on {charted}.", strong)) }
  runs
}

fn how_it_is_worked(app: App, layout: Layout) {
  choice = layout.choice else return
  if layout.refusal is some(refusal) {
    refused = if choice.remedy is :adjusting_row { "adjusting row" } else { "borders" }
    ui.text("No {refused}: {refusal.describe()}.", style: bad)
  }

  if layout.chart.borders is some(borders) {
    left = if borders.left == 0 { "none" } else { "{borders.left}" }
    sizes = "{borders.right} on the right and {left} on the left"
    ui.text("Worked on {layout.width}, with {borders.style.name} borders of {sizes}.", style: good)
  }

  if layout.chart.adjusting_row is some(adjusting) {
    changes = describe_changes(choice.stitches, layout.width)
    ui.text("Worked on {layout.width}, after {changes} in row 0.", style: good)
    unknown = adjusting.techniques().filter(technique => not app.knows(technique))
    if not unknown.is_empty() {
      ui.text(
        "Warning: row 0 needs {unknown.join(" and ")}, which you haven't ticked.",
        style: close,
      )
    }
  }
}

fn width_keys(edit app: App, design: Design, edit layout: Layout, table: Abbreviations) {
  if design.widths.below(layout.width) is some(width)
      and ui.is_pressed(:char('-'), help: "{width}") {
    layout.change(design, width, layout.choice, table)
  }

  // On most keyboards, = is + without Shift.
  if layout.wider(design) is some(width)
      and (ui.is_pressed(:char('+'), help: "{width}") or ui.is_pressed(:char('='))) {
    layout.change(design, width, layout.choice, table)
  }

  if (app.query.stitches != layout.width or layout.choice is not none)
      and ui.is_pressed(:char('u'), help: "use {layout.width}") {
    app.query.stitches = layout.width
    if layout.choice is not none { layout.change(design, layout.width, none, table) }
  }
}

// Each key's help says what it leads to.
fn remedy_keys(stitches: Count, design: Design, edit layout: Layout, table: Abbreviations) {
  now = layout.choice?.remedy
  for (key, (next, help)) in [('b', after_b(now)), ('e', after_e(now))] {
    if ui.is_pressed(:char(key), help: help) {
      layout.change(design, layout.width, next.map(remedy => Choice { remedy, stitches }), table)
    }
  }
}

table after_b(now: Remedy?) -> (Remedy?, Str) {
  some(:borders(:garter))      => (:borders(:stockinette), "stockinette")
  some(:borders(:stockinette)) => (none, "no borders")
  else                         => (:borders(:garter), "borders")
}

table after_e(now: Remedy?) -> (Remedy?, Str) {
  some(:adjusting_row) => (none, "don't adjust")
  else                 => (:adjusting_row, "adjust")
}

fn row_details(chart: Chart, row: ChartRow, written: Str) {
  ui.separator()
  ui.styled_text(
    [
      styled("Row {row.number} ({row.side.label})  ", strong),
      styled(arithmetic(chart, row), plain),
    ],
    wraps: false,
  )

  written_row(written)
}

// The height is fixed, so that the chart doesn't jump as she moves from row to row. It only grows
// for a row whose remark would be cut off.
fn written_row(written: Str) {
  usual_lines = 2
  has_remark = not remark.at_end_of(normalize(written)).is_empty()
  ui.with_size(height: if has_remark { :fit } else { :fixed(usual_lines) }, (columns, _) => {
    grows = has_remark and tui.wrap([styled(written, plain)], columns).size > usual_lines
    ui.column(height: if grows { :fit } else { :fixed(usual_lines) }, () => ui.text(written))
  })
}

// Shows how the row uses up the stitches on the needle.
fn arithmetic(chart: Chart, row: ChartRow) -> Text {
  var terms = List<Text>()
  (start, end) = chart.borders?.ends(row.side) else (0, 0)
  if start > 0 { terms.push("{start}") }
  (before, repeat, after) = (row.row.before.tally, row.row.repeat.tally, row.row.after.tally)
  if before.uses > 0 { terms.push("{before.uses}") }
  if repeat.uses > 0 {
    terms.push("{row.working.repeats.with_noun("repeat", "repeats")} of {repeat.uses}")
  }

  if after.uses > 0 { terms.push("{after.uses}") }
  if end > 0 { terms.push("{end}") }

  sum = if repeat.uses > 0 or terms.size > 1 { "{terms.join(" + ")} = " } else { "" }
  "uses {sum}{chart.uses(row)}, makes {chart.makes(row)}"
}

fn flagged(found: Pattern, flag: Flag) {
  row = if flag.row is some(number) { " at row {number}" } else { "" }
  line = if flag.line is some(written) { " (line {written.number})" } else { "" }
  ui.text("Flagged{row}{line}: {flag.message}.", style: bad)
  ui.separator()
  written_lines(
    found.lines.map(written => written.text),
    found.lines.find_where(written => written == flag.line),
  )
}

// What the written rows begin with.
fn added_lines(chart: Chart) -> List<Text> {
  if chart.adjusting_row is some(adjusting) { return [line_for(adjusting)] }
  borders = chart.borders else return []
  Side.all.map(side => borders.written(side))
}

fn line_for(adjusting: AdjustingRow) -> Text {
  "Row 0 ({adjusting.side.label}): {adjusting.written()}."
}

fn glossary(chart: Chart) -> List<Text> {
  var lines: List<Text> = [""]
  for _, entries in chart.key() {
    for entry in entries {
      stitch = entry.stitch
      meaning = if stitch.meaning.is_empty() { "" } else { "{stitch.meaning} " }
      lines.push_unique(
        "{stitch.name}: {meaning}(uses {stitch.tally.uses}, makes {stitch.tally.makes})"
      )
    }
  }

  lines
}

// `at` is the line to mark as bad.
fn written_lines(lines: [Text], at: Size?) {
  ui.scroll_list("lines", lines.size, item => ui.row(() => {
    style = if item == at { Style { ..bad, bold: true } } else { plain }
    ui.label(if item == at { ">" } else { "" }, style: style, width: :fixed(2))
    ui.text(lines[item], style: style, width: :fill)
  }))

  // The list can only be scrolled once it's been drawn.
  if at is some(item) and ui.after("scroll to the flag", 0s) {
    ui.scroll_to("lines", max(item - 2, 0))
  }
}
