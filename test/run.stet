// Types into the built program, PROGRAM, on a terminal of its own, and checks what it draws.
//
// It runs once on the sample, and once on a very large dictionary. Whole screens are tested beside
// the views, in src/.
import exec
import io
import net
import settings
import tasks
import extra/tui

// Plays the program's output on `screen`, which is a terminal emulator, until that shows `text`.
fn wait_for(terminal: net.Conn, edit screen: tui.Pane, text: Str) {
  while not screen.frame(0).text().contains(text) {
    output = tasks.limit_waits(10s, () => terminal.next()) catch _ { none }
    _ = screen.push(output else panic("it didn't show {text}, but {screen.frame(0).text()}"))
  }
}

// Each step has some keys to type, and a text that the screen should then show.
fn play(is_large: Bool, steps: [(Str, Str)]) {
  program = settings.program("PROGRAM") else panic("PROGRAM isn't set")
  options = exec.Start {
    input: :terminal,
    output: :terminal,
    rows: 24,
    columns: 80,
    input_permit: exec.any_input(),
  }

  started = if is_large {
    exec.start("{program} large", options)
  } else {
    exec.start(program, options)
  }

  :started(child) = take started else panic("it didn't start")
  terminal = Exec.stream(child, :input) else panic("it has no terminal")
  var screen = tui.Pane.new(80, 24, 0)
  for (keys, text) in steps {
    terminal.add(keys.bytes)
    wait_for(terminal, edit screen, text)
  }

  terminal.add("q".bytes)

  // Read to the end, since it can't end while the terminal's buffer is full.
  while tasks.limit_waits(10s, () => terminal.next()) is not none {}
  if not exec.wait_for_end(child) is :exited(0) { panic("it didn't end cleanly") }
}

// 20,000 small patterns, one with the most rows and stitches that there can be, and one that goes
// past that many stitches. Each has a remark, and one of those is a megabyte long. Another has the
// widest row of cables that's spaced out, and the last has a megabyte of stitches in its bracket.
fn write_large_dictionary() {
  var text = "Pattern: Blanket\nRows 1-9998: (k1, p1) 4999 times, k1\nRow 9999: as row 1 (last)\n"
  text.add(
    "Pattern: Ruffle\nRow 1: *k1, yo*, k5000\nRow 2: purl ({"so ".repeat(333_333)}loose)\nDo not repeat\n"
  )
  text.add("Pattern: Twist\nRow 1: *c4f, k2*, k3\nRow 2: k2, *yo, k4, yo, k2*, k1\nDo not repeat\n")
  text.add("Pattern: Wordy\nRow 1: k2 ({"yo, k2tog,\n ".repeat(90_000)}k1)\n")
  for number in 0..20_000 {
    text.add("Pattern: Lace {number}\nRow 2 and all WS rows: purl (rest row)\n")
    for row in 1..16 by 2 {
      text.add("Row {row}: k1, *yo, k2tog, k{number % 50}; rep from * to end\n")
    }
  }

  io.make_folders("large")
  io.save(
    "large/abbreviations.csv",
    "abbreviation,uses,makes\nk,1,1\np,1,1\nyo,0,1\nk2tog,2,1\nm1,0,1\nc4f,4,4\n",
  )
  io.save("large/patterns.txt", text)
}

fn main() {
  play(is_large: false, [
    ("", "23 patterns"),
    ("94", "On 94"),
    ("/feather\r\r", "Fits your 94 stitches."),
    ("b-", "garter borders of 9 on the right and 9 on the left"),
    ("e", "after 18 decreases in row 0"),
  ])

  write_large_dictionary()
  play(is_large: true, [
    ("", "20,004 patterns"),
    ("", "1 flagged"),
    ("9999", "On 9999"),
    ("\r", "uses 9999, makes 9999"),
    ("\x1b[H\x1b[A", "Row 2 (WS)"),
    ("\x1b", "On 9999"),
    ("/ruffle\r\r-b", "uses 1 + 4,998 repeats of 1 + 5000 = 9999, makes 14997"),
    ("b", "stockinette borders of 1 on the right"),
    ("\x1b[A", "Row 2: purl (so so"),
    ("\x1b[B", "Row 1: *k1, yo*"),
    ("\x1b", "On 9999"),
    ("\x1b", "Blanket"),
    ("/twist\r\r", "kkcccc░░kkcccc░░"),
    ("\x1b", "On 9999"),
    ("\x1b", "Blanket"),
    ("5000a/blanket\r\re", "(p1, m1) 4999 times, p1"),
  ])
}
