import random
import ./drawn_rows { Kind, draw_row, drawn_table, names_in, one_of, with_remark }
import ./fit { Shape, Tally }
import ./outcomes { outcome }
import ./samples { sample_table, table_of }

fn names(run: Run) -> Text { run.stitches.map(stitch => stitch.name).join(" ") }

// Returns "edge | repeat | edge" with each stitch written out, or else what's wrong.
fn spelled_with(table: Abbreviations, written: Str) -> Text {
  match read(written, table) {
    :stitches(found) =>
      Text("{names(found.before)} | {names(found.repeat)} | {names(found.after)}".trim())
    :same_as(number) => "as row {number}"
    :unreadable(message) => message
  }
}

fn spelled(written: Str) -> Text { spelled_with(sample_table(), written) }

fn row_in(written: Str, table: Abbreviations) -> Row {
  :stitches(found) = read(written, table) else panic("{written}: {spelled_with(table, written)}")
  found.value
}

test "a row can refer to another, if that's all that it says" {
  expect read("As row 3.", sample_table()) == :same_as(3)
  expect read("k3", sample_table()) is :stitches(_)
  expect read("as row 3, k1", sample_table()) is :unreadable(_)
}

test "a starred repeat can be written in any of the usual ways" {
  written = each(
    "k1, *yo, k2tog; rep from * to last 2 sts, p2",
    "K1, * YO, K2tog, repeat from * to the last 2 stitches, P2.",
    "k1, *yo, k2tog*, p2",
    "k1, *yo, k2tog,*; p2",
    "k1, *yo, k2tog*; rep from * to * to last 2, p2",
    "knit 1,*yo,k2tog rep from *, end with purl 2",
    "k1, (yo, k2tog) to last 2 sts, p2",
  )
  expect spelled(written) == "k | yo k2tog | p p"
}

test "a plain row goes all the way across" {
  expect spelled(each("Purl.", "p", "p to end", "purl across", "*p1; rep from *")) == "| p |"
  expect spelled(each("k2, purl to last st, k1", "k2, purl, k")) == "k k | p | k"
  expect spelled_with(Abbreviations.read("abbreviation,uses,makes\np.,1,1"), "P.") == "| p. |"
}

test "brackets are written out" {
  expect spelled("[(k1, p1) twice, yo] x2") == "k p k p yo k p k p yo |  |"
  expect spelled("*k2tog 3 times, yo 2 times, (p1) once*") == "| k2tog k2tog k2tog yo yo p |"
}

test "brackets go 31 deep, and no deeper" {
  row = "{"(".repeat(31)}k2{")".repeat(31)}"
  expect outcome(["Row 1: {row}"]) == "1 row, exactly 2"
  expect outcome(["Row 1: ({row})"]) == "row 1, line 1: it has too many brackets inside one another"
}

test "the longest abbreviation wins" {
  expect spelled("k2, k2tog, k1 tbl, k1, m1, sl2") == "k k k2tog k1 tbl k m1 sl sl |  |"
  table = Abbreviations.read("abbreviation,uses,makes\nk,1,1\n\"sl1, k1, psso\",2,1\n2/2 RC,4,4")
  expect spelled_with(table, "sl1, k1, psso, k1, 2/2 rc") == "sl1, k1, psso k 2/2 rc |  |"
}

test "an abbreviation isn't taken for a bracket, an ending or a full stop" {
  name = each("(k1, yo, k1)", "end k1", "inc.")
  table = Abbreviations.read("abbreviation,uses,makes\nk,1,1\nyo,0,1\n\"{name}\",1,3")
  expect spelled_with(table, "k1, {name}") == "k {name} |  |"
}

test "a row adds up what its stitches use and make" {
  shape = row_in("k2, *yo, k1, yo, sk2p, yo; rep from * to last 2 sts, ssk", sample_table()).shape
  expect shape.edges.uses == 4 and shape.edges.makes == 3
  expect shape.repeat?.uses == 4 and shape.repeat?.makes == 5
}

test "a stitch that isn't in the table is never guessed at" {
  unknown = each("k7tog", "kf", "m12", "kfb2", "nupp", "ké", "k2-tog")
  expect spelled("k1, {unknown}, k1") == "\"{unknown}\" isn't in the table of abbreviations"
}

test "the stitches that a repeat leaves have to be those that are worked after it" {
  expect spelled("*k2; rep from * to last 3 sts, k2")
    == "its repeat leaves 3 stitches, but what follows uses 2"
  expect spelled("*k2; rep from * to end, k1")
    == "its repeat leaves 0 stitches, but what follows uses 1"
  expect spelled("k to end, yo") == "| k | yo"
}

test "a starred repeat that goes across can end with more stitches, if it says so" {
  expect spelled("*k2; rep from * across, {each("end", "end with", "ending with")} p2, k1")
    == "| k k | p p k"
  expect spelled("*k2; rep from * {each("across, k2", "across, k1, end k1", "to end, end k2")}")
    == "its repeat leaves 0 stitches, but what follows uses 2"
}

test "a repeat with no star that goes across can end with more stitches, if it says so" {
  expect spelled("(k2, p2) across, {each("end", "end with", "pm, ending with")} k2.")
    == "| k k p p | k k"
  expect spelled("{each("Purl", "p", "p1")} across, end k2.") == "| p | k k"
  expect spelled("{each("(k2, p2)", "purl")} {each("across, k2", "to end, end k2")}")
    == "its repeat leaves 0 stitches, but what follows uses 2"
}

test "across, end k2 works two more stitches" {
  row_2 = "Row 2: *p2, k2; rep from * across, end p2."
  expect outcome(["Row 1: *k2, p2; rep from * across, end k2.", row_2])
    == "2 rows, multiple of 4 + 2"
  expect outcome(["Row 1: *k2, p2; rep from * across, k2.", row_2]).starts_with("row 1, line 1:")
}

test "across, end k2 can follow any repeat, but to end, end k2 is flagged" {
  expect outcome(["Row 1: (k2, p2) across, end k2."]) == "1 row, multiple of 4 + 2"
  expect outcome(["Row 1: Purl across, end k2."]) == "1 row, 3 or more"
  expect outcome(["Row 1: *k2, p2; rep from * to end, end k2."]).starts_with("row 1, line 1:")
}

test "a rib with no brackets is flagged, and brackets are asked for" {
  row = each(
    "K2, p2 across",
    "K1, p1 to end",
    "knit 2, purl 2 to last 2 sts, k2",
    "p2, c4f across",
    "k1, kfb to last st, k1",
  )
  expect outcome(["Row 1: {row}."])
    .starts_with("row 1, line 1: put brackets around what's repeated")
}

test "a repeat needs no brackets if it's first, or is plain knitting or purling" {
  expect outcome(["Row 1: (k2, p2) across."]) == "1 row, multiple of 4"
  expect outcome(["Row 1: k3, purl to last 3 sts, k3."]) == "1 row, 7 or more"
  expect outcome(["Row 1: kfb across.", "Row 2: p2tog across."]) == "2 rows, any number"
  expect outcome(["Row 1: k1, (kfb) to last st, k1.", "Row 2: k1, (p2tog) to last st, k1."])
    == "2 rows, 3 or more"
}

test "a row is never read if it leaves in doubt where its repeat starts" {
  kind = each(Kind.all)
  repeated = kind.written + each("", " once", " x3", if kind.is_counted { "1" } else { " twice" })
  extent = each("across", "to end", "to last 2 sts, k2", "across, end k2")
  edge = each("k2", "yo", "k2tog, pm", "(k1, p1) twice")
  table = drawn_table()

  bracketed = spelled_with(table, "{edge}, ({repeated}) {extent}")
  bare = spelled_with(table, "{edge}, {repeated} {extent}")
  expect not bracketed.contains("brackets")
  expect if repeated is "k" | "p" { bare == bracketed } else { bare.starts_with("put brackets") }

  // With no stitch before it, there's nothing else that could be repeated.
  for start in ["", "pm, "] {
    expect spelled_with(table, "{start}{repeated} {extent}")
      == spelled_with(table, "[{repeated}] {extent}")
  }
}

test "markers are left out, and don't change how the rest of a row is read" {
  marker = each("pm", "[pm]", "(pm, pm) twice")
  expect spelled("{marker}, k1, *(p1, {marker}) x2, {marker}*, {marker}, k1") == "k | p p | k"
  expect spelled(each("{marker}, p", "p, {marker}.", "p, end with {marker}")) == "| p |"
  expect spelled("k, {marker}, p") == "k p |  |"
  expect spelled("*k2* across, {marker}, end p1") == "| k k | p"
}

test "a repeat that has only markers is flagged" {
  expect outcome(["Row 1: k2, *pm; rep from * to last 2 sts, k2."]).starts_with("row 1, line 1:")
}

expect spelled(each("pm", "pm, (pm) twice.")) == "it uses no stitches"

expect spelled(each("k2, *pm*", "k2, (pm) to end"))
  == "its repeat has to both use and make stitches"

expect spelled("k2, pm to end").starts_with("put brackets around what's repeated")
expect spelled("k1, pm2") == "\"pm2\" isn't in the table of abbreviations"
expect spelled(each("k0, p", "p, k0")) == "p |  |"
expect spelled("yo 1 time, k2tog 1 time") == "yo k2tog |  |"
expect spelled("") == "expected a stitch at the end"
expect spelled("k2 tog") == "expected a comma before \"tog\""
expect spelled(each("*k2, p2", "*k2, p2.")) == "expected a comma or \"rep from *\" at the end"
expect spelled("*k2; rep from * 3 more times") == "expected a comma before \"3 more times\""
expect spelled("(k2, p2]") == "expected a comma or \")\" before \"]\""
expect spelled("(k2, p2) 3") == "expected \"times\" at the end"
expect spelled("(k2, p2) x") == "expected a number at the end"
expect spelled("*k1*, *p1*") == "it has two repeats"
expect spelled("k1, *yo*") == "its repeat has to both use and make stitches"
expect spelled("yo") == "it uses no stitches"
expect spelled("k99999999999999999999") == "99999999999999999999 is more than 9999"
expect spelled("((k9999) x9999) x9999") == "it has more than 9999 stitches"
expect spelled("k9999, *p1*") == "it has more than 9999 stitches"
expect spelled("(".repeat(1000)) == "it has too many brackets inside one another"

test "a number that's too large is flagged before any slip that follows it" {
  expect spelled(each("k10000tog", "(k1) 10000", "(k10000, nupp)", "k to last 10000, nupp"))
    == "10000 is more than 9999"
}

const pieces = [
  "k", "yo", "k2tog", "0", "3", "9999", "*", "(", ")", ", ", " ", "é", " twice", " to last ",
  "; rep from *",
]

test "no mix of words makes the row reader panic" (choices: [u8]) {
  _ = spelled(choices.map(choice => pieces[choice % pieces.size]).join(""))
}

test "a row that can be read with no remark is read that way" {
  table =
    table_of("k,1,1\np,1,1\npm,0,0\n\"{each("end", "(p)", "k (p)", "k. (p)", "k (p).")}\",1,2")
  start = each("", "k", "k.", "k,", "k;", "k, end", "*k*", "k across, end with", "p, pm,", "(k)")
  written = "{start} ({each("p", "pm", "k, p")}){each("", ".")}"
  plain = read_words(Words.new(normalize(written)), table) catch _ { return }
  expect read(written, table) == plain
}

type Several = Int where 0 <= it <= 40

test "a row reads back the same, however it's written" (
  edges: (Several, Several),
  repeat: (Several, Several)?,
  seed: u64,
) {
  // A row has to use a stitch, and a repeat has to both use and make one.
  shape = Shape {
    edges: Tally { uses: edges.0 + if repeat is none { 1 } else { 0 }, makes: edges.1 },
    repeat: repeat.map(((uses, makes)) => Tally { uses: uses + 1, makes: makes + 1 }),
  }

  var rng = random.new(seed)
  drawn = draw_row(edit rng, shape)
  written = drawn.write(edit rng)
  found = row_in(written, drawn_table())
  expect (written, names_in(found), found.shape) == (written, drawn.names(), shape)

  remarked = with_remark(edit rng, written)
  expect (remarked, row_in(remarked, drawn_table())) == (remarked, found)
}

// These also mean something else in a row.
const name_words: List<Text> = [
  "k", "k1", "yo", "knit up", "end", "ending with", "rep", "to end", "across", "twice", "x", "3",
  "st",
]

fn draw_name(edit rng: random.Rng) -> Text {
  parts = List.filled_by(1 + rng.below(3), _ => one_of(edit rng, name_words))
  name = parts.join(one_of(edit rng, [" ", ", ", ".", "-", "/"]))
  one_of(edit rng, [name, name, "{name}.", "({name})", "[{name}]", "({name}) in next st"])
}

test "whatever a stitch is called in the table, it's read as itself anywhere in a row" (seed: u64) {
  var rng = random.new(seed)
  name = draw_name(edit rng)
  lines = Set.of<Text>(["k", "p", "yo", name]).map(known => "\"{known}\",1,1")
  table = Abbreviations.read("abbreviation,uses,makes\n{lines.join("\n")}")
  stop = one_of(edit rng, ["", "."])
  for (written, stitches) in [
    ("{name}, p1", "{name} p |  |"),
    ("p1, {name}", "p {name} |  |"),
    ("*{name}, {name}; rep from *", "| {name} {name} |"),
    ("*p1*, end with {name}", "| p | {name}"),
    ("({name}, p1) twice", "{name} p {name} p |  |"),
    ("{name} to end", "| {name} |"),
  ] {
    expect (written, spelled_with(table, written + stop)) == (written, stitches)
    expect (written, spelled_with(table, "{written}{stop} (loosely)")) == (written, stitches)
  }
}
