import ./abbreviations { Abbreviations }

fn only_stitch(line: Str) -> Run {
  table = Abbreviations.read("abbreviation,uses,makes,technique\nst,{line}")
  Run.of(table.get("st") else panic("it's in the table"))
}

test "a run can be worked until it uses or makes 9,999 stitches" {
  run = only_stitch(each("3,1,", "1,3,"))
  expect run.times(3_333).stitches.size == 3_333
  expect run.times(3_334) fails TooWide {}
}

test "a run that's worked no times has no kinds of stitch" {
  expect only_stitch("1,1,cables").times(0).kinds.is_empty()
}

test "two stitches with one name are different kinds" {
  var run = only_stitch("1,1,").times(2)
  run.add(only_stitch("1,1,cables").times(2))
  expect run.kinds.map(kind => kind.techniques) == [[], ["cables"]]
}
