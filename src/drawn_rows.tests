// Draws rows at random, and writes them out in the ways that README.md allows.
import random { Rng }
import ./abbreviations { Abbreviations }
import ./fit { Shape, Tally }
import ./row { Row, Run }

// `is_counted` says that a number can come straight after it, as in "k3".
pub table Kind | written: Str    | uses: Int | makes: Int | techniques: Str       | is_counted: Bool {
  knit         | "k"             | 1         | 1          | ""                    | true
  purl         | "p"             | 1         | 1          | ""                    | true
  slip         | "sl"            | 1         | 1          | "slipping"            | true
  over         | "yo"            | 0         | 1          | "yarn overs"          | true
  twisted      | "k1 tbl"        | 1         | 1          | "twisting"            | false
  together     | "k2tog"         | 2         | 1          | "decreases"           | false
  passed       | "sl1, k1, psso" | 2         | 1          | "slipping, decreases" | false
  lifted       | "m1"            | 0         | 1          | "increases"           | false
  doubled      | "kfb"           | 1         | 2          | "increases"           | false
  cable        | "2/1 rc"        | 3         | 3          | "cables"              | false
  dropped      | "drop"          | 1         | 0          | "dropping"            | false
}

pub fn drawn_table() -> Abbreviations {
  lines = Kind.all.map(kind => "\"{kind.written}\",{kind.uses},{kind.makes},\"{kind.techniques}\"")
  Abbreviations.read(
    "abbreviation,uses,makes,technique\npm,0,0,markers\n{lines.join("\n")}"
  ) catch e {
    panic("{e.message}")
  }
}

type Item = stitch(Kind, times: Int) | bracket(List<Item>, times: Int) | marker

pub type DrawnRow { before: List<Item> = [], repeat: List<Item> = [], after: List<Item> = [] }

fn stitches_in(items: [Item]) -> List<Kind> {
  var kinds = List<Kind>()
  for item in items {
    match item {
      :stitch(kind, times) => for _ in 0..times { kinds.push(kind) }
      :bracket(inner, times) => for _ in 0..times { kinds.append(stitches_in(inner)) }
      :marker => {}
    }
  }

  kinds
}

fn tally_of(items: [Item]) -> Tally {
  kinds = stitches_in(items)
  Tally { uses: kinds.sum(kind => kind.uses), makes: kinds.sum(kind => kind.makes) }
}

pub fn DrawnRow.shape(self) -> Shape {
  Shape {
    edges: tally_of(@before + @after),
    repeat: if @repeat.is_empty() { none } else { tally_of(@repeat) },
  }
}

pub fn DrawnRow.techniques(self) -> List<Text> {
  stitches_in(@before + @repeat + @after)
    .flat_map(kind => kind.techniques.split_text(", ").map(name => Text(name)))
    .filter(name => name != "")
}

// The stitches before the repeat, in it and after it.
pub fn DrawnRow.names(self) -> List<List<Text>> {
  [@before, @repeat, @after].map(items => stitches_in(items).map(kind => Text(kind.written)))
}

pub fn names_in(found: Row) -> List<List<Text>> {
  [found.before, found.repeat, found.after].map(run => run.stitches.map(stitch => stitch.name))
}

pub fn draw_plain_row(edit rng: Rng) -> DrawnRow {
  DrawnRow { repeat: [:stitch(if rng.below(2) == 0 { :knit } else { :purl }, 1)] }
}

// Any stitches that add up to this shape.
pub fn draw_row(edit rng: Rng, shape: Shape) -> DrawnRow {
  edges = shape.edges
  repeat = shape.repeat
    else return DrawnRow { before: draw_items(edit rng, edges.uses, edges.makes) }
  (uses, makes) = (rng.below(edges.uses + 1), rng.below(edges.makes + 1))
  DrawnRow {
    before: draw_items(edit rng, uses, makes),
    repeat: draw_items(edit rng, repeat.uses, repeat.makes),
    after: draw_items(edit rng, edges.uses - uses, edges.makes - makes),
  }
}

fn draw_items(edit rng: Rng, uses: Int, makes: Int) -> List<Item> {
  var items = List<Item>(), to_use = uses, to_make = makes
  while to_use > 0 or to_make > 0 {
    item = draw_item(edit rng, depth: 2)
    tally = tally_of([item])
    if tally.uses > to_use or tally.makes > to_make { continue }
    items.push(item)
    to_use -= tally.uses
    to_make -= tally.makes
  }

  if rng.below(4) == 0 { items.push(:marker) }
  rng.shuffle(edit items)
  items
}

fn draw_item(edit rng: Rng, depth: Int) -> Item {
  if rng.below(20) == 0 { return :marker }
  times = if rng.below(8) == 0 { rng.below(13) } else { 1 + rng.below(3) }
  if depth == 0 or rng.below(3) > 0 { return :stitch(Kind.all[rng.below(Kind.all.size)], times) }
  :bracket(List.filled_by(1 + rng.below(3), _ => draw_item(edit rng, depth - 1)), times)
}

pub fn one_of(edit rng: Rng, forms: [Text]) -> Text { forms[rng.below(forms.size)] }

pub fn DrawnRow.write(self, edit rng: Rng) -> Text {
  parts = [write_items(edit rng, @before), @write_repeat(edit rng), write_items(edit rng, @after)]
  text = parts.filter(part => part != "").join(", ").replace("across, end,", "across, end")
  if text is "k" | "p" { return "{text}1" }  // By itself, it would go all the way across.
  if @repeat.is_empty() and stitches_in(@before) is [only] and text.contains("pm") {
    return "{only.written} x1, pm"  // So it would with only markers.
  }

  one_of(edit rng, [text, "{text}.", text.upper_ascii()])
}

const plain_words: List<Text> = [
  "9 sts", "Loosely.", "très", "tip:", "cables", "*", "as row 1", "on the RS", "99999",
]

const row_words: List<Text> = ["yo,", "k2tog;", "2/1 rc", "twice", "to end", "end with"]

// Puts a remark before or after the row's full stop. One of its words isn't an instruction.
pub fn with_remark(edit rng: Rng, row: Str) -> Text {
  var words = List.filled_by(rng.below(4), _ => one_of(edit rng, plain_words + row_words))
  words.push(one_of(edit rng, plain_words))
  rng.shuffle(edit words)
  said = words.join(" ")
  if row.strip_suffix(".") is some(stitches) and rng.below(2) == 0 {
    "{stitches} ({said})."
  } else {
    "{row} ({said})"
  }
}

// Some stitches, how often or how far.
pub fn draw_instruction(edit rng: Rng) -> Text {
  number = one_of(edit rng, ["{rng.below(20)}", "9999", "10000", "9".repeat(30)])
  (uses, makes) = (rng.below(5), 1 + rng.below(5))
  items = draw_items(edit rng, uses, makes)
  drawn = write_items(edit rng, items)
  stitches = one_of(edit rng, [drawn, drawn, "k{number}, p{number}", "yo k2tog", "purl"])
  match rng.below(3) {
    0 => one_of(edit rng, ["", "end ", "end with ", "ending with "]) + stitches
    1 => one_of(edit rng, [
      "{number} times",
      "{number} more times",
      "1 more time",
      "once",
      "twice",
      "x{number}",
      "× {number}",
    ])
    else =>
      one_of(edit rng, ["across", "to end", "to the end", "to last st", "to last {number} sts"])
  }
}

fn DrawnRow.write_repeat(self, edit rng: Rng) -> Text {
  if @repeat.is_empty() { return "" }

  extent = match tally_of(@after).uses {
    _ if not @after.is_empty() and rng.below(4) == 0 => "across, end"
    0 => one_of(edit rng, ["to end", "to the end", "to end of row", "across"])
    1 => one_of(edit rng, ["to last st", "to the last stitch"])
    left => one_of(edit rng, ["to last {left} sts", "to the last {left} stitches"])
  }

  if @repeat is [:stitch(kind, 1)] and rng.below(4) > 0 {
    if kind is :knit | :purl and rng.below(2) == 0 { return kind.name }
    is_first = @before.all(item => item is :marker)
    if is_first or kind is :knit | :purl { return "{kind.written} {extent}" }
  }

  inner = write_items(edit rng, @repeat)
  starred = one_of(edit rng, ["*{inner}; rep from *", "* {inner}, repeat from *", "*{inner}*"])
  one_of(edit rng, [starred, "{starred} {extent}", "({inner}) {extent}"])
}

fn write_items(edit rng: Rng, items: [Item]) -> Text {
  items.map(item => write_item(edit rng, item)).join(one_of(edit rng, [", ", ", ", ",", "; "]))
}

fn write_item(edit rng: Rng, item: Item) -> Text {
  match item {
    :stitch(kind, times) if kind.is_counted and rng.below(2) == 0 => "{kind.written}{times}"
    :stitch(kind, times) if kind is :knit | :purl and rng.below(2) == 0 => "{kind.name} {times}"
    :stitch(kind, times) => "{kind.written}{write_times(edit rng, times)}"
    :marker => "pm"
    :bracket(items, times) => {
      inner = write_items(edit rng, items)
      one_of(edit rng, ["({inner})", "[{inner}]"]) + write_times(edit rng, times)
    }
  }
}

fn write_times(edit rng: Rng, times: Int) -> Text {
  match times {
    1 => one_of(edit rng, ["", "", "", " once", " 1 time", " x1"])
    2 => one_of(edit rng, [" twice", " 2 times", " x2"])
    else => one_of(edit rng, [" {times} times", " x{times}", " × {times}"])
  }
}
