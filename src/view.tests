import ./dictionary { Dictionary }
import ./screens { Screen, Step, backspace, down, home, left, page_down, page_up, right, up }

const all_keys = [
  "9",
  "4",
  "0",
  "\r",
  "\r",
  "\x1b",
  "/",
  "a",
  "t",
  " ",
  "u",
  "b",
  "e",
  "w",
  "+",
  "-",
  up,
  down,
  left,
  right,
  home,
  backspace,
  page_up,
  page_down,
]

test "whatever is pressed, on any screen, a chart is of a width that fits" (steps: [Step]) {
  var screen = Screen.new(Dictionary.sample())
  for step in steps.first_items(40) {
    screen.take_step(step, all_keys)
    if screen.app.mode is :reading(page) and page.layout is some(layout) {
      expect screen.app.dictionary.patterns[page.at].widths() is some(widths)
        and widths.has(layout.width)
    }
  }
}
