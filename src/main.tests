// These tests run the real main on a fake terminal. Time is simulated, so waiting takes no time.
import sockets { FakeSignals }
import system { FakeDisk, FakeEnv, FakeLog, FakeStdin, FakeStdout }
import unix { FakeTerminal }
import extra/tui

with Env = FakeEnv.new(),
  Fs, Disk, FileInfo, FileControl = FakeDisk.new(),
  Log = FakeLog.new(),
  Signals = FakeSignals.new(),
  Stdin = FakeStdin { input: [], stays_open: true },
  Stdout, Console = FakeStdout.new(),
  Terminal = FakeTerminal.new()

test "q quits, and the terminal is put back" {
  // If the q were lost, the program would rightly keep running.
  run_as_written()
  Stdin.after(1s, "94")
  Stdin.after(2s, "q")
  expect main() == 0 and Terminal.mode is :normal
  expect Stdout.out.contains("Vine Lace")
}

test "Ctrl-C isn't a success" {
  run_as_written()
  Stdin.after(1s, "\x03")
  expect main() == 130
}

test "the terminal is put back after SIGTERM" {
  run_as_written()  // If the signal were lost, the program would rightly keep running.
  Signals.after(1s, :term)
  _ = main()
  expect Terminal.mode is :normal and Signals.exit_signal == :term
}

test "the program says so if there's no terminal" {
  Terminal.attached = false
  expect main() == 1 and Log.lines.any(line => line.contains("can't use the terminal"))
}

fn group_folder(table: Str) {
  io.make_folders("group")
  io.save("group/abbreviations.csv", table)
  io.save("group/Ann's Rib.txt", "Row 1: *k2, p2*")
}

test "the program browses the folder that it's given, starting at a stitch count" {
  run_as_written()
  group_folder("abbreviation,uses,makes\nk,1,1\np,1,1")
  Env.arguments = ["group", "--stitches", "95"]
  Stdin.after(1s, "q")
  expect main() == 0 and Stdout.out.contains("Ann's Rib") and Stdout.out.contains("96 (1 more)")
}

test "a bad table is reported with its line" {
  run_as_written()
  group_folder("abbreviation,uses,makes\nk,1,1\np,1,one")
  Env.arguments = ["group"]
  expect main() == 1
  expect Log.lines
    == [`stitches: abbreviations.csv, line 3: "makes" has to be a number from 0 to 9999`]
}

test "a folder with no table is reported" {
  Env.arguments = ["nowhere"]
  expect main() == 1 and Log.lines.any(line => line.contains("nowhere/abbreviations.csv"))
}

test "a stitch count that's out of range is refused" {
  Env.arguments = ["--stitches", each("0", "10000", "many")]
  expect main() == 2
}

// What was on the screen when the program left it. The output itself may skip over a space.
fn last_screen() -> Text {
  var screen = tui.Pane.new(80, 24, 0)
  _ = screen.push(Stdout.out.cut_bytes("\x1b[?1049l").0)
  screen.frame(0).text()
}

test "--knows hides the patterns that need anything else" {
  run_as_written()
  Env.arguments = ["--knows", "Yarn overs, decreases"]
  Stdin.after(1s, "q")
  expect main() == 0
    and last_screen().contains("Vine Lace")
    and not Stdout.out.contains("Honeycomb")
}

test "a stitch can need two techniques" {
  run_as_written()
  group_folder("abbreviation,uses,makes,technique\nk,1,1,\np,1,1,\"purling, yarn in front\"")
  Env.arguments = ["group", "--knows", "purling, yarn in front"]
  Stdin.after(1s, "q")
  expect main() == 0 and Stdout.out.contains("Ann's Rib")
}

test "a misspelled technique is refused, with the choices" {
  Env.arguments = ["--knows", "cabels"]
  expect main() == 2 and Log.lines.any(line => line.contains("cabels") and line.contains("cables"))
}
