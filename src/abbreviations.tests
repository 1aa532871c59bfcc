const sample: Str = embed "../dictionary/abbreviations.csv"

fn stitch_in(table: Str, name: Str) -> Stitch {
  (Abbreviations.read(table).get(name) else panic("{name} isn't there")).value
}

test "the sample table is read" {
  k2tog = stitch_in(sample, "k2tog")
  expect k2tog.tally == Tally { uses: 2, makes: 1 } and k2tog.technique == "decreases"
  expect stitch_in(sample, "p").symbol(:wrong_side) == stitch_in(sample, "k").symbol(:right_side)
  expect stitch_in(sample, "k").technique is none
}

test "three columns will do, in any order, case and spacing" {
  kfb = stitch_in("\u{feff}Makes, Abbreviation ,USES\r\n,,\r\n2, KFB , 1\r\n", "kfb")
  expect kfb.tally == Tally { uses: 1, makes: 2 } and kfb.symbol(:wrong_side) == ['k', 'k']
}

test "a decrease doesn't look like a knit stitch when the table has no symbols" {
  table = "abbreviation,uses,makes\nk2tog,2,1\nk,1,1"
  expect stitch_in(table, "k").symbol(:right_side) == ['k']
  expect stitch_in(table, "k2tog").symbol(:right_side) == ['2']
}

test "one character fills all of a stitch's squares" {
  table = "abbreviation,uses,makes,symbol\nc3,3,3,<\ndrop,1,0,↓"
  expect stitch_in(table, "c3").symbol(:right_side) == ['<', '<', '<']
  expect stitch_in(table, "drop").symbol(:right_side) == ['↓']
}

test "a bad line of the table is named" {
  bad = each(
    "K,1,1,",
    ",1,1,",
    "p,one,1,",
    "p,1,-1,",
    "p,1,10000,",
    "p,,1,",
    "pm,0,0,",
    "p,1,1,ab",
    "p,1,1,目",
    "p,1",
    "\"p,1,1,",
  )
  expect Abbreviations.read("abbreviation,uses,makes,symbol\nk,1,1,\n{bad}\n") fails BadTable {
    line: 3,
    ..,
  }
}

expect Abbreviations.read("abbreviation,uses\nk,1") fails BadTable { line: 1, .. }
expect Abbreviations.read("") fails BadTable { line: 1, .. }
