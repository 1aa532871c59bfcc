// The first screen: the filters, and the patterns that pass them.
import extra/term_ui as ui
import extra/tui { Run }
import ./app { App }
import ./pattern { Pattern }
import ./search { Match, Query, Standing }
import ./series { Series }
import ./styles { bad, close, good, plain, quiet, strong, styled }

pub fn show(edit app: App) {
  candidates = app.candidates()
  listed = search.shortlist(candidates, app.query)

  ui.label("Stitches That Fit", style: strong)
  filters(edit app)
  ui.styled_text(summary(candidates, app.query), wraps: false)
  ui.separator()
  if listed.is_empty() {
    ui.text(why_empty(app, candidates))
    ui.spacer()
  } else {
    patterns(edit app, listed)
  }

  match app.mode {
    :browsing => browsing_keys(edit app, listed)
    :typing_name => if ui.is_pressed(:escape, help: "clear the name") {
      app.set_name("")
      app.mode = :browsing
    }
    :choosing_techniques(selected) => technique_dialog(edit app, selected)
    :reading(_) => {}
  }
}

fn browsing_keys(edit app: App, listed: [Match]) {
  if listed.get(app.selected) is some(found) and ui.is_pressed(:enter, help: "open") {
    app.open(found.at)
  }

  if ui.is_pressed(:char('/'), help: "name") { app.mode = :typing_name }
  if not app.name.is_empty() and ui.is_pressed(:escape, help: "any name") { app.set_name("") }
  if ui.is_pressed(:char('t'), help: "techniques") { app.mode = :choosing_techniques(0) }
  for digit in 0..=9 {
    if ui.is_pressed(:char(Char(u8('0') + u8(digit)))) { app.type_digit(digit) }
  }

  if ui.is_pressed(:backspace) { app.erase_digit() }
  help = if app.query.shows_all { "close only" } else { "all" }
  if app.query.stitches is not none and ui.is_pressed(:char('a'), help: help) { app.toggle_all() }
}

fn filters(edit app: App) {
  ui.row(gap: 3, () => {
    count = match app.query.stitches {
      some(stitches) => styled("{stitches}{if app.is_typing_count { "_" } else { "" }}", strong)
      none => styled("type a number", close)
    }

    ui.styled_text([styled("Stitches ", quiet), count], wraps: false)

    total = app.dictionary.techniques.size
    unknown = app.query.unknown_techniques.size
    known = if unknown == 0 { "all" } else { "{total - unknown} of {total}" }
    ui.styled_text([styled("Techniques ", quiet), styled(known, strong)], wraps: false)
    ui.row(gap: 1, () => name_filter(edit app))
  })
}

fn name_filter(edit app: App) {
  ui.label("Name", style: quiet)
  if app.mode is not :typing_name {
    return ui.label(if app.name.is_blank() { "any" } else { app.name }, style: strong)
  }

  var name = copy app.name
  if ui.text_input("name", edit name, placeholder: "type part of it, then Enter") {
    app.mode = :browsing
  }

  if name != app.name { app.set_name(name) }
}

fn technique_dialog(edit app: App, selected: Size) {
  ui.dialog("techniques", "Techniques that I know", width: :fixed(56), () => {
    names = copy app.dictionary.techniques
    if names.is_empty() { ui.text("These patterns need no special techniques.") }
    at = ui.list("techniques", names.size, selected, height: :fixed(min(names.size, 12)), item => {
      ui.label("[{if app.knows(names[item]) { "x" } else { " " }}] {names[item]}")
    })

    app.mode = :choosing_techniques(at)

    if names.get(at) is some(name) and ui.is_pressed(:char(' '), help: "tick") {
      app.toggle_technique(name)
    }

    if ui.is_pressed(:char('a'), help: "all or none") { app.toggle_all_techniques() }
    if ui.is_pressed(:enter, help: "done") or ui.is_pressed(:escape) or ui.is_pressed(:char('t')) {
      app.mode = :browsing
    }
  })
}

fn summary(candidates: [Match], query: Query) -> List<Run> {
  var runs = List<Run>()
  hidden = if query.stitches is none or query.shows_all { "" } else { " (hidden)" }
  if query.stitches is none {
    runs.push(styled(candidates.size.with_noun("pattern", "patterns"), plain))
  } else {
    near = candidates.count(found => found.standing is :near(_))
    far = candidates.count(found => found.standing is :far(_))
    runs.push(styled("{candidates.count(found => found.standing is :fits)} fit", good))
    runs.push(styled("   {near.with_noun("near miss", "near misses")}", close))
    if far > 0 { runs.push(styled("   {far} further off{hidden}", quiet)) }
  }

  flagged = candidates.count(found => found.standing is :flagged)
  if flagged > 0 { runs.push(styled("   {flagged} flagged{hidden}", bad)) }
  runs
}

fn why_empty(app: App, candidates: [Match]) -> Str {
  if app.dictionary.patterns.is_empty() { return "This folder has no patterns in .txt files." }
  if candidates.is_empty() { return "No pattern matches that name and those techniques." }
  "Nothing fits or comes close. Press a to see the rest."
}

type Column = name | widths | standing | techniques

fn Column.title(self, query: Query) -> Text {
  match self {
    :name => "Pattern"
    :widths => "Widths"
    :standing => if query.stitches is some(count) { "On {count}" } else { "" }
    :techniques => "Techniques"
  }
}

// What the table puts between two columns, and after the last.
const column_gap = 1
const scroll_bar = 1

// The columns that there's room for, from left to right, and how wide each is. The standing and the
// name get room first, then the widths, and then the techniques.
fn fit_columns(app: App, listed: [Match], room: Size) -> List<(Column, Size)> {
  var name = Column.name.title(app.query).size, standing = Column.standing.title(app.query).size
  var widths_sizes = List<Size>(), measured = Set<Series>()
  for found in listed {
    written = app.dictionary.patterns[found.at]
    name = max(name, tui.display_width(written.name))

    // This runs at every key, and most of a long list's patterns share their widths with another.
    if written.widths() is some(all) {
      if measured.has(all) { continue }
      measured.add(all)
    }

    standing = max(standing, standing_cell(found.standing, app.query).text.size)
    widths_sizes.push(widths_cell(written).text.size)
  }

  for_name = max(room - scroll_bar - if standing > 0 { standing + column_gap } else { 0 }, 0)
  name = min(name, for_name)
  for_widths = for_name - name - column_gap
  widths = widths_sizes.filter(size => size <= for_widths).max() else 0
  var columns: List<(Column, Size)> = [(:name, name), (:widths, widths), (:standing, standing)]
  columns.retain(((_, size)) => size > 0)

  // Where the techniques have room, the other columns are set one space further apart.
  techniques = for_widths - widths - column_gap - columns.size
  if techniques < Column.techniques.title(app.query).size
      or widths_sizes.any(size => size > widths) {
    return columns
  }

  for edit column in columns { column.1 += 1 }
  columns + [(:techniques, techniques)]
}

fn patterns(edit app: App, listed: [Match]) {
  ui.with_size((room, _) => {
    columns = fit_columns(app, listed, room)
    widths_room = columns.first_where(((column, _)) => column is :widths)?.1 else 0
    titles = columns.map(((column, _)) => column.title(app.query))
    app.selected = ui.table_list(
      "patterns",
      List.filled_by(columns.size, at => ui.TableColumn {
        title: titles[at],
        width: :fixed(columns[at].1),
      }),
      listed.size,
      app.selected,
      takes_focus: false,
      (row, at) => {
        found = listed[row]
        text = cell(
          app.dictionary.patterns[found.at],
          found.standing,
          app.query,
          columns[at].0,
          widths_room,
        )
        ui.label(text.text, style: text.style)
      },
    )
  })
}

// Widths that were cut short would look like other widths, so they're shown whole or not at all. A
// flag that has no room among the widths is shown as the standing.
fn cell(
  found: Pattern,
  standing: Standing,
  query: Query,
  column: Column,
  widths_room: Size,
) -> Run {
  widths = widths_cell(found)
  shows_widths = widths.text.size <= widths_room
  match column {
    :name => styled(found.name, plain)
    :widths if shows_widths => widths
    :standing if standing is not :flagged or not shows_widths => standing_cell(standing, query)
    :techniques => styled(found.techniques.join(", "), quiet)
    :widths | :standing => styled("", plain)
  }
}

fn widths_cell(found: Pattern) -> Run {
  match found.verdict {
    :sound(design, _) => styled(design.widths.describe(), plain)
    :flagged(flag) =>
      styled(if flag.row is some(row) { "flagged at row {row}" } else { "flagged" }, bad)
  }
}

fn standing_cell(standing: Standing, query: Query) -> Run {
  match (standing, query.stitches) {
    (:fits, _) => styled("fits", good)
    (:near(width), some(count)) => styled(series.describe_change(count, width), close)
    (:far(width), some(count)) => styled(series.describe_change(count, width), quiet)
    (:flagged, some(_)) => styled("flagged", bad)
    else => styled("", plain)
  }
}
