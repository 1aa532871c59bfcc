// Draws a chart, with row 1 at the bottom and stitch 1 on the right, and moves about in it.
import unicode
import extra/term_ui as ui
import extra/tui { Color, Frame, Run, Style }
import ./abbreviations { Stitch }
import ./chart { Chart, ChartRow }
import ./page { Layout }
import ./styles { plain, quiet, strong, styled }

// Below the rows are the repeats' brackets and the stitch numbers.
const ruler_rows = 2

const technique_colors: [Color; 5] = [:magenta, :green, :cyan, :yellow, :red]

const no_stitch = "░"
const divider = "┃"

// The part of the chart that's on the screen. Each square is `zoom` characters wide, and so is each
// divider, which comes between a border and the pattern. `dividers` has the column to the left of
// each.
data Window {
  margin: Size,
  zoom: Size,
  first_column: Size,
  columns: Size,
  first_row: Size,
  rows: Size,
  dividers: List<Size>,
}

fn Window.new(layout: Layout, screen_columns: Size, screen_rows: Size) -> Window {
  chart = layout.chart
  margin = "{chart.rows.size}".size + 3  // There's room for a row's number and an arrow.
  dividers = dividers_in(chart.value)
  room = max(screen_columns - 2 * margin, 0)
  columns = min(chart.columns, max(room - dividers.size, 0))
  rows = min(chart.rows.size, max(screen_rows - ruler_rows, 1))
  Window {
    margin,
    zoom: if 2 * (chart.columns + dividers.size) <= room { 2 } else { 1 },
    first_column: min(layout.scroll, chart.columns - columns),
    columns,
    first_row: (layout.row - rows / 2).clamp(0, chart.rows.size - rows),
    rows,
    dividers,
  }
}

fn dividers_in(chart: Chart) -> List<Size> {
  borders = chart.borders else return []
  var dividers = List<Size>()
  if borders.right > 0 { dividers.push(borders.right) }
  if borders.left > 0 { dividers.push(chart.columns - borders.left) }
  dividers
}

// Where a column of the chart starts on the screen.
fn Window.x(self, column: Int) -> Int {
  to_its_left = @first_column + @columns - 1 - column + @dividers.count(at => at > column)
  @margin + to_its_left * @zoom
}

// Where the chart ends on the screen. There's room for each divider, even if it's out of sight.
fn Window.end_x(self) -> Int { @margin + (@columns + @dividers.size) * @zoom }

pub fn show(edit layout: Layout, techniques: [Text]) {
  ui.with_size((columns, rows) => {
    window = Window.new(layout, columns, rows)
    ui.canvas((edit frame) => draw(edit frame, layout, window, techniques))
    row_keys(edit layout, window)
    if window.columns < layout.chart.columns { scroll_keys(edit layout, window) }
  })
}

fn row_keys(edit layout: Layout, window: Window) {
  top = layout.chart.rows.size - 1
  if ui.is_pressed(:up, help: "row") { layout.row = min(layout.row + 1, top) }
  if ui.is_pressed(:down) { layout.row = max(layout.row - 1, 0) }
  if ui.is_pressed(:page_up) { layout.row = min(layout.row + window.rows, top) }
  if ui.is_pressed(:page_down) { layout.row = max(layout.row - window.rows, 0) }
}

fn scroll_keys(edit layout: Layout, window: Window) {
  furthest = layout.chart.columns - window.columns
  stride = max(window.columns / 4, 1)
  if ui.is_pressed(:left, help: "scroll") {
    layout.scroll = min(window.first_column + stride, furthest)
  }

  if ui.is_pressed(:right) { layout.scroll = max(window.first_column - stride, 0) }
  if ui.is_pressed(:home) { layout.scroll = furthest }
  if ui.is_pressed(:end) { layout.scroll = 0 }
}

fn draw(edit frame: Frame, layout: Layout, window: Window, techniques: [Text]) {
  chart = layout.chart.value
  for up in 0..window.rows {
    at = window.first_row + up
    y = window.rows - 1 - up
    row = chart.rows[at]
    for offset, square in chart.squares(row, window.first_column, window.columns) {
      style = if square is some(drawn) { style_of(drawn.stitch.value, techniques) } else { quiet }

      symbol = if square is some(drawn) { "{drawn.symbol}" } else { no_stitch }
      frame.put(
        window.x(window.first_column + offset),
        y,
        unicode.pad_end(symbol, window.zoom),
        Style { ..style, reverse: at == layout.row },
      )
    }

    draw_dividers(edit frame, window, y, is_selected: at == layout.row)
    draw_number(edit frame, window, y, row, is_selected: at == layout.row)
  }

  draw_brackets(edit frame, chart, window)
  draw_ruler(edit frame, chart, window)
}

fn style_of(stitch: Stitch, techniques: [Text]) -> Style {
  name = stitch.techniques.first() else return plain

  // A border or an adjusting row may need a technique that no pattern does.
  at = techniques.find(name) else techniques.size
  Style { color: technique_colors[at % technique_colors.size], bold: true }
}

fn draw_dividers(edit frame: Frame, window: Window, y: Int, is_selected: Bool) {
  for column in window.dividers {
    if not window.first_column <= column <= window.first_column + window.columns { continue }
    frame.put(window.x(column) + window.zoom, y, unicode.pad_end(divider, window.zoom), Style {
      reverse: is_selected,
    })
  }
}

// A row's number is at the end where it begins, as on a printed chart.
fn draw_number(edit frame: Frame, window: Window, y: Int, row: ChartRow, is_selected: Bool) {
  style = if is_selected { Style { ..strong, reverse: true } } else { quiet }
  number = "{row.number}"
  if row.side is :right_side {
    frame.put(window.end_x() + 1, y, "{if is_selected { "←" } else { " " }} {number}", style)
  } else {
    frame.put(
      window.margin - 3 - number.size,
      y,
      "{number} {if is_selected { "→" } else { " " }}",
      style,
    )
  }
}

fn draw_brackets(edit frame: Frame, chart: Chart, window: Window) {
  repeats = chart.repeats()
  if repeats.size < 2 { return }

  for column in window.first_column..window.first_column + window.columns {
    along = column - repeats.start
    if not 0 <= along < repeats.size * repeats.count { continue }
    part = along % repeats.size
    mark = if part == 0 { "┘" } else if part == repeats.size - 1 { "└" } else { "─" }
    frame.put(
      window.x(column),
      window.rows,
      unicode.pad_end(mark, window.zoom, if part == 0 { ' ' } else { '─' }),
      quiet,
    )
  }
}

// Numbers every tenth column and the last, and points to any that are out of sight.
fn draw_ruler(edit frame: Frame, chart: Chart, window: Window) {
  y = window.rows + 1
  end = window.first_column + window.columns
  for column in window.first_column..end {
    number = column + 1
    is_clear_of_end = (end - number) * window.zoom > "{end}".size
    if number == end or ((number == 1 or number % 10 == 0) and is_clear_of_end) {
      frame.put(window.x(column), y, "{number}", quiet)
    }
  }

  if end < chart.columns { frame.put(window.margin - 2, y, "«", strong) }
  if window.first_column > 0 { frame.put(window.end_x() + 3, y, "»", strong) }
}

// The entries have no-break spaces inside them, so that the key only wraps between two.
pub fn show_key(chart: Chart, techniques: [Text]) {
  var runs = List<Run>()
  for symbol, entries in chart.key() {
    names = entries.map(entry => if entry.side is :wrong_side {
      "{entry.stitch.name} on WS"
    } else {
      entry.stitch.name
    })

    runs.push(styled(symbol, style_of(entries[0].stitch.value, techniques)))
    runs.push(styled(" {names.join(", ")}".replace(" ", "\u{a0}") + "   ", quiet))
  }

  if chart.borders is not none { runs.push(styled("{divider}\u{a0}border   ", quiet)) }
  if chart.has_gaps() { runs.push(styled("{no_stitch}\u{a0}no\u{a0}stitch", quiet)) }
  ui.styled_text(runs)
}
