// The first screen: the filters, and the patterns that pass them.
import extra/term_ui as ui
import extra/tui { Run }
import ./app { App }
import ./pattern { Pattern }
import ./search { Match, Query, Standing }
import ./series
import ./styles { bad, close, good, plain, quiet, strong, styled }

pub fn show(edit app: App) {
  candidates = app.candidates()
  listed = search.shortlist(candidates, app.query)

  ui.label("Stitches That Fit", style: strong)
  filters(edit app)
  ui.styled_text(summary(candidates, app.query), wraps: false)
  ui.separator()
  if listed.is_empty() {
    ui.text(why_empty(app, candidates))
    ui.spacer()
  } else {
    patterns(edit app, listed)
  }

  for digit in 0..=9 {
    if ui.is_pressed(:char(Char(u8('0') + u8(digit)))) { app.type_digit(digit) }
  }

  if ui.is_pressed(:backspace) { app.erase_digit() }
  help = if app.query.shows_all { "close only" } else { "all" }
  if app.query.stitches is not none and ui.is_pressed(:char('a'), help: help) { app.toggle_all() }
}

fn filters(edit app: App) {
  ui.row(gap: 3, () => {
    count = match app.query.stitches {
      some(stitches) => styled("{stitches}{if app.is_typing_count { "_" } else { "" }}", strong)
      none => styled("type a number", close)
    }

    ui.styled_text([styled("Stitches ", quiet), count], wraps: false)
  })
}

fn summary(candidates: [Match], query: Query) -> List<Run> {
  var runs = List<Run>()
  hidden = if query.stitches is none or query.shows_all { "" } else { " (hidden)" }
  if query.stitches is none {
    runs.push(styled(candidates.size.with_noun("pattern", "patterns"), plain))
  } else {
    near = candidates.count(found => found.standing is :near(_))
    far = candidates.count(found => found.standing is :far(_))
    runs.push(styled("{candidates.count(found => found.standing is :fits)} fit", good))
    runs.push(styled("   {near.with_noun("near miss", "near misses")}", close))
    if far > 0 { runs.push(styled("   {far} further off{hidden}", quiet)) }
  }

  flagged = candidates.count(found => found.standing is :flagged)
  if flagged > 0 { runs.push(styled("   {flagged} flagged{hidden}", bad)) }
  runs
}

fn why_empty(app: App, candidates: [Match]) -> Str {
  if app.dictionary.patterns.is_empty() { return "This folder has no patterns in .txt files." }
  if candidates.is_empty() { return "No pattern matches that name and those techniques." }
  "Nothing fits or comes close. Press a to see the rest."
}

fn patterns(edit app: App, listed: [Match]) {
  heading = if app.query.stitches is some(count) { "On {count}" } else { "" }
  columns = [
    ui.TableColumn { title: "Pattern", width: :weighted(5) },
    ui.TableColumn { title: "Widths", width: :fixed(20) },
    ui.TableColumn { title: heading, width: :fixed(16) },
    ui.TableColumn { title: "Techniques", width: :weighted(5) },
  ]

  app.selected = ui.table_list(
    "patterns",
    columns,
    listed.size,
    app.selected,
    takes_focus: false,
    (row, column) => {
      found = listed[row]
      text = cell(app.dictionary.patterns[found.at], found.standing, app.query, column)
      ui.label(text.text, style: text.style)
    },
  )
}

fn cell(found: Pattern, standing: Standing, query: Query, column: Size) -> Run {
  match column {
    0 => styled(found.name, plain)
    1 => match found.verdict {
      :sound(design, _) => styled(design.widths.describe(), plain)
      :flagged(flag) =>
        styled(if flag.row is some(row) { "flagged at row {row}" } else { "flagged" }, bad)
    }
    2 => match (standing, query.stitches) {
      (:fits, _) => styled("fits", good)
      (:near(width), some(count)) => styled(series.describe_change(count, width), close)
      (:far(width), some(count)) => styled(series.describe_change(count, width), quiet)
      else => styled("", plain)
    }
    else => styled(found.techniques.join(", "), quiet)
  }
}
