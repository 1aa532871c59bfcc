// stitches [FOLDER]
//
// Loads a stitch dictionary, and browses it on the terminal until the user quits.
import cli
import io
import screen_io { ScreenIo }
import system
import terminal
import extra/term_ui as ui
import ./abbreviations { BadTable, techniques_in }
import ./app { App, Stitches }
import ./dictionary { Dictionary, table_file }
import ./view

// Finds the patterns in a stitch dictionary that fit the stitches on your needle.
data Options {
  folder: cli.File?,    // has abbreviations.csv, and patterns in .txt files (default: a sample)
  stitches: Stitches?,  // start with this many stitches
  knows: Text?,         // the techniques that you know, with commas between them (default: all)
}

Options is cli.Cli {
  folder as "FOLDER", stitches as "-s --stitches N", knows as "-k --knows LIST"
}

// How long the program has to finish after a signal such as SIGTERM.
const time_to_stop = 5s

// Takes over the terminal, runs the view until it ends, and then puts the terminal back.
fn run_on_screen(edit app: App) -> ui.Ending {
  (ending, received) = terminal.full_screen(time_to_stop, screen => with ScreenIo = screen.io() {
    ui.run(
      edit app,
      ui.Options { uses_alt: false },
      (edit draft, edit provider) => with ui.View = edit provider { view.show(edit draft) },
    )
  })

  // If a signal stopped the program, it exits by that signal once main has returned.
  if received is some(signal) { Signals.exit_with_signal(signal) }
  ending
}

fn load(folder: cli.File?) -> Dictionary {
  if folder is some(given) { Dictionary.load(given.path()) } else { Dictionary.sample() }
}

fn main() -> u8 {
  options = cli.read<Options>("stitches") catch e { return cli.report(e) }
  patterns = load(options.folder) catch e {
    return match e {
      io.Error(problem) => io.report(1, "stitches: {problem}")
      BadTable(bad) =>
        io.report(1, "stitches: {table_file}, line {bad.line}: {system.unquoted_line(bad.message)}")
    }
  }

  var app = App.new(patterns, options.stitches)
  if options.knows is some(list) {
    app.know_only(techniques_in(list)) catch e {
      choices = system.unquoted_line(app.dictionary.techniques.join(", "))
      return io.report(2, "stitches: no pattern needs {e.name}. The techniques are: {choices}")
    }
  }

  ending = run_on_screen(edit app) catch e {
    return io.report(1, "stitches: can't use the terminal: {e}")
  }

  match ending {
    :quit => 0
    :interrupted => 130  // as a shell reports Ctrl-C
  }
}
