// The first screen: the filters, and the patterns that pass them.
import extra/term_ui as ui
import extra/tui { Run }
import ./app { App }
import ./pattern { Pattern }
import ./search { Match, Query, Standing }
import ./series
import ./styles { bad, close, good, plain, quiet, strong, styled }

pub fn show(edit app: App) {
  candidates = app.candidates()
  listed = search.shortlist(candidates, app.query)

  ui.label("Stitches That Fit", style: strong)
  filters(edit app)
  ui.styled_text(summary(candidates, app.query), wraps: false)
  ui.separator()
  if listed.is_empty() {
    ui.text(why_empty(app, candidates))
    ui.spacer()
  } else {
    patterns(edit app, listed)
  }

  match app.mode {
    :browsing => browsing_keys(edit app, listed)
    :typing_name => if ui.is_pressed(:escape, help: "clear the name") {
      app.set_name("")
      app.mode = :browsing
    }
    :choosing_techniques(selected) => technique_dialog(edit app, selected)
    :reading(_) => {}
  }
}

fn browsing_keys(edit app: App, listed: [Match]) {
  if listed.get(app.selected) is some(found) and ui.is_pressed(:enter, help: "open") {
    app.open(found.at)
  }

  if ui.is_pressed(:char('/'), help: "name") { app.mode = :typing_name }
  if not app.name.is_empty() and ui.is_pressed(:escape, help: "any name") { app.set_name("") }
  if ui.is_pressed(:char('t'), help: "techniques") { app.mode = :choosing_techniques(0) }
  for digit in 0..=9 {
    if ui.is_pressed(:char(Char(u8('0') + u8(digit)))) { app.type_digit(digit) }
  }

  if ui.is_pressed(:backspace) { app.erase_digit() }
  help = if app.query.shows_all { "close only" } else { "all" }
  if app.query.stitches is not none and ui.is_pressed(:char('a'), help: help) { app.toggle_all() }
}

fn filters(edit app: App) {
  ui.row(gap: 3, () => {
    count = match app.query.stitches {
      some(stitches) => styled("{stitches}{if app.is_typing_count { "_" } else { "" }}", strong)
      none => styled("type a number", close)
    }

    ui.styled_text([styled("Stitches ", quiet), count], wraps: false)

    total = app.dictionary.techniques.size
    unknown = app.query.unknown_techniques.size
    known = if unknown == 0 { "all" } else { "{total - unknown} of {total}" }
    ui.styled_text([styled("Techniques ", quiet), styled(known, strong)], wraps: false)
    ui.row(gap: 1, () => name_filter(edit app))
  })
}

fn name_filter(edit app: App) {
  ui.label("Name", style: quiet)
  if app.mode is not :typing_name {
    return ui.label(if app.name.is_blank() { "any" } else { app.name }, style: strong)
  }

  var name = copy app.name
  if ui.text_input("name", edit name, placeholder: "type part of it, then Enter") {
    app.mode = :browsing
  }

  if name != app.name { app.set_name(name) }
}

fn technique_dialog(edit app: App, selected: Size) {
  ui.dialog("techniques", "Techniques that I know", width: :fixed(56), () => {
    names = copy app.dictionary.techniques
    if names.is_empty() { ui.text("These patterns need no special techniques.") }
    at = ui.list("techniques", names.size, selected, height: :fixed(min(names.size, 12)), item => {
      ui.label("[{if app.knows(names[item]) { "x" } else { " " }}] {names[item]}")
    })

    app.mode = :choosing_techniques(at)

    if names.get(at) is some(name) and ui.is_pressed(:char(' '), help: "tick") {
      app.toggle_technique(name)
    }

    if ui.is_pressed(:char('a'), help: "all or none") { app.toggle_all_techniques() }
    if ui.is_pressed(:enter, help: "done") or ui.is_pressed(:escape) or ui.is_pressed(:char('t')) {
      app.mode = :browsing
    }
  })
}

fn summary(candidates: [Match], query: Query) -> List<Run> {
  var runs = List<Run>()
  hidden = if query.stitches is none or query.shows_all { "" } else { " (hidden)" }
  if query.stitches is none {
    runs.push(styled(candidates.size.with_noun("pattern", "patterns"), plain))
  } else {
    near = candidates.count(found => found.standing is :near(_))
    far = candidates.count(found => found.standing is :far(_))
    runs.push(styled("{candidates.count(found => found.standing is :fits)} fit", good))
    runs.push(styled("   {near.with_noun("near miss", "near misses")}", close))
    if far > 0 { runs.push(styled("   {far} further off{hidden}", quiet)) }
  }

  flagged = candidates.count(found => found.standing is :flagged)
  if flagged > 0 { runs.push(styled("   {flagged} flagged{hidden}", bad)) }
  runs
}

fn why_empty(app: App, candidates: [Match]) -> Str {
  if app.dictionary.patterns.is_empty() { return "This folder has no patterns in .txt files." }
  if candidates.is_empty() { return "No pattern matches that name and those techniques." }
  "Nothing fits or comes close. Press a to see the rest."
}

fn patterns(edit app: App, listed: [Match]) {
  heading = if app.query.stitches is some(count) { "On {count}" } else { "" }
  columns = [
    ui.TableColumn { title: "Pattern", width: :weighted(5) },
    ui.TableColumn { title: "Widths", width: :fixed(20) },
    ui.TableColumn { title: heading, width: :fixed(16) },
    ui.TableColumn { title: "Techniques", width: :weighted(5) },
  ]

  app.selected = ui.table_list(
    "patterns",
    columns,
    listed.size,
    app.selected,
    takes_focus: false,
    (row, column) => {
      found = listed[row]
      text = cell(app.dictionary.patterns[found.at], found.standing, app.query, column)
      ui.label(text.text, style: text.style)
    },
  )
}

fn cell(found: Pattern, standing: Standing, query: Query, column: Size) -> Run {
  match column {
    0 => styled(found.name, plain)
    1 => match found.verdict {
      :sound(design, _) => styled(design.widths.describe(), plain)
      :flagged(flag) =>
        styled(if flag.row is some(row) { "flagged at row {row}" } else { "flagged" }, bad)
    }
    2 => match (standing, query.stitches) {
      (:fits, _) => styled("fits", good)
      (:near(width), some(count)) => styled(series.describe_change(count, width), close)
      (:far(width), some(count)) => styled(series.describe_change(count, width), quiet)
      else => styled("", plain)
    }
    else => styled(found.techniques.join(", "), quiet)
  }
}
