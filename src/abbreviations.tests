const sample: Str = embed "../dictionary/abbreviations.csv"

fn stitch_in(table: Str, name: Str) -> Stitch {
  (Abbreviations.read(table).get(name) else panic("{name} isn't there")).value
}

test "the sample table is read" {
  k2tog = stitch_in(sample, "k2tog")
  expect k2tog.tally == Tally { uses: 2, makes: 1 } and k2tog.techniques == ["decreases"]
  expect stitch_in(sample, "p").symbol(:wrong_side) == stitch_in(sample, "k").symbol(:right_side)
  expect stitch_in(sample, "k").techniques.is_empty()
}

test "three columns will do, in any order, case and spacing" {
  kfb = stitch_in("\u{feff}Makes, Abbreviation ,USES\r\n,,\r\n2, KFB , 1\r\n", "kfb")
  expect kfb.tally == Tally { uses: 1, makes: 2 } and kfb.symbol(:wrong_side) == ['k', 'k']
}

test "a decrease doesn't look like a knit stitch when the table has no symbols" {
  table = "abbreviation,uses,makes\nk2tog,2,1\nk,1,1"
  expect stitch_in(table, "k").symbol(:right_side) == ['k']
  expect stitch_in(table, "k2tog").symbol(:right_side) == ['2']
}

table Letter | written: Str {
  k          | "k"
  p          | "p"
  two        | "2"
  wide       | "目"
}

test "a stitch that's given no symbol looks like no other, on either side" (
  drawn: [([Letter], Bool, Bool)],
) {
  var text = "abbreviation,uses,makes,symbol,wrong side symbol", has_symbol = Map<Text, Bool>()
  for (letters, has_right, has_wrong) in drawn.first_items(60) {
    name = letters.first_items(4).map(letter => letter.written).join("")
    if name.is_empty() or has_symbol.has(name) { continue }
    has_symbol[name] = has_right
    text.add("\n{name},1,1,{if has_right { "k" } else { "" }},{if has_wrong { "2" } else { "" }}")
  }

  table = Abbreviations.read(text)
  stitches = has_symbol.keys().map(name => table.get(name) else panic("{name} isn't there"))
  for stitch in stitches.filter(found => has_symbol.get(found.name) == false) {
    symbol = stitch.symbol(:right_side)
    expect unicode.char_width(symbol[0]) == 1
    expect stitches.count(other => Side.all.any(side => other.symbol(side) == symbol)) == 1
  }
}

test "there are enough symbols for 400 stitches, and a longer table is still read" {
  names = List.filled_by(1_000, number => "s{number}")
  table = Abbreviations.read("abbreviation,uses,makes\n{names.join(",1,1\n")},1,1")
  symbols = names.filter_map(name => table.get(name)?.right_side_symbol)
  expect Set.of(symbols[..400]).size == 400 and symbols[999] == ['?']
}

test "one character fills all of a stitch's squares" {
  table = "abbreviation,uses,makes,symbol\nc3,3,3,<\ndrop,1,0,↓"
  expect stitch_in(table, "c3").symbol(:right_side) == ['<', '<', '<']
  expect stitch_in(table, "drop").symbol(:right_side) == ['↓']
}

test "a marker isn't a stitch, and takes no symbol from one" {
  text = "abbreviation,uses,makes,symbol\nm,0,0,{each("", "m", "<>")}\nm1,0,1,"
  table = Abbreviations.read(text)
  expect table.is_marker("m") and table.get("m") is none and not table.is_marker("m1")
  expect stitch_in(text, "m1").symbol(:right_side) == ['m']
  expect Abbreviations.read("{text}\n{each("M,0,0,", "M,1,1,")}") fails BadTable { line: 4, .. }
}

test "a bad line of the table is named" {
  bad = each(
    "K,1,1,",
    ",1,1,",
    "p,one,1,",
    "p,1,-1,",
    "p,1,10000,",
    "p,,1,",
    "k,0,0,",
    ",0,0,",
    "p,1,1,ab",
    "p,1,1,目",
    "p,1",
    "\"p,1,1,",
  )
  expect Abbreviations.read("abbreviation,uses,makes,symbol\nk,1,1,\n{bad}\n") fails BadTable {
    line: 3,
    ..,
  }
}

expect Abbreviations.read("abbreviation,uses\nk,1") fails BadTable { line: 1, .. }
expect Abbreviations.read("") fails BadTable { line: 1, .. }
