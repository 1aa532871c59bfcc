import ./samples { sample_table, table_of }

fn written(style: BorderStyle, spare: Count, table: Abbreviations) -> List<Text> {
  borders = Borders.new(style, spare, table) catch refusal { return [refusal.describe()] }
  Side.all.map(side => borders.written(side))
}

test "an odd stitch goes on the right, where a right-side row starts" {
  expect written(:garter, 3, sample_table())
    == ["RS rows start with k2 and end with k1.", "WS rows start with k1 and end with k2."]
  expect written(:garter, 1, sample_table()) == [
    "RS rows start with k1 and end with no border.",
    "WS rows start with no border and end with k1.",
  ]
}

test "stockinette is purled on the wrong side" {
  expect written(:stockinette, 6, sample_table())
    == ["RS rows start with k3 and end with k3.", "WS rows start with p3 and end with p3."]
}

test "a stitch that's needed has to be in the table" {
  expect written(each(BorderStyle.all), 2, table_of("p,1,1"))
    == ["k isn't in the table of abbreviations"]
  expect written(:stockinette, 2, table_of("k,1,1")) == ["p isn't in the table of abbreviations"]
  expect written(:garter, 2, table_of("k,1,1")) == written(:garter, 2, sample_table())
}

test "a stitch that's needed has to use and make the usual numbers" {
  expect written(:stockinette, 2, table_of("k,1,1\np,{each("2,1", "1,2", "2,2", "0,0")}"))
    == ["the table's p has to use 1 and make 1"]
}
