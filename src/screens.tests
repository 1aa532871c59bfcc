// Runs the program's screens with no terminal, for the tests of the views.
import extra/term_ui as ui
import extra/tui { Frame }
import ./app { App }
import ./dictionary { Dictionary }
import ./view

pub const up = "\x1b[A"
pub const down = "\x1b[B"
pub const right = "\x1b[C"
pub const left = "\x1b[D"
pub const home = "\x1b[H"
pub const end = "\x1b[F"
pub const page_up = "\x1b[5~"
pub const page_down = "\x1b[6~"
pub const backspace = "\x7f"

// Its columns and its lines.
const usual_size = (80, 24)

pub data Screen { app: App, session: ui.Session }

pub fn Screen.new(take patterns: Dictionary, size: (Int, Int) = usual_size) -> Screen {
  Screen { app: App.new(patterns, none), session: ui.Session.new(size) }
}

pub fn Screen.press(edit self, keys: Str) { @session.send_keys(keys, uses_alt: false) }

// Keys only take effect as the screen is drawn.
pub fn Screen.draw(edit self) -> Frame {
  @session.render((edit provider) => with ui.View = edit provider { view.show(edit @app) })
}

pub type Step = press(u8) | resize(columns: u8, rows: u8)

// A press chooses one of the keys.
pub fn Screen.take_step(edit self, step: Step, keys: [Str]) {
  match step {
    :press(choice) => @press(keys[choice % keys.size])
    :resize(columns, rows) => @session.resize((columns % 130, rows % 40))
  }

  _ = @draw()
}

// Starts the program afresh, and presses these keys.
pub fn frame_after(
  keys: Str,
  size: (Int, Int) = usual_size,
  take patterns: Dictionary = Dictionary.sample(),
) -> Frame {
  var screen = Screen.new(patterns, size)
  screen.press(keys)
  screen.draw()
}

// The lines of `frame_after`, with each run of spaces made into one.
pub fn lines_after(
  keys: Str,
  size: (Int, Int) = usual_size,
  take patterns: Dictionary = Dictionary.sample(),
) -> List<Text> {
  frame_after(keys, size, patterns).text().lines().map(line => line.words().list().join(" "))
}

pub fn shows(lines: [Text], start: Str) -> Bool { lines.any(line => line.starts_with(start)) }
