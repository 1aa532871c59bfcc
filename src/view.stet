// Chooses the screen, and handles the keys that work on all of them.
import extra/term_ui as ui
import ./app { App }
import ./list_view
import ./page_view
import ./styles

// This runs again after every key, so change the state only inside a handler, such as
// `if ui.is_pressed(…)`.
pub fn show(edit app: App) {
  ui.intercept_keys(event => {
    app.notice.clear()
    if event is not :key(:char('0'..='9') | :backspace, :plain) { app.is_typing_count = false }
    false
  })

  ui.column(height: :fill, padding: (1, 0), () => {
    if app.mode is :reading(page) {
      page_view.show(edit app, page)
    } else {
      list_view.show(edit app)
    }

    if not app.notice.is_empty() { ui.label(app.notice, style: styles.bad) }
    ui.key_help()
  })

  if app.mode is not :typing_name and ui.is_pressed(:char('q'), help: "quit") { ui.quit() }
}
