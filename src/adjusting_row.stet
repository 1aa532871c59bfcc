// One row that takes the knitter's count evenly to a pattern's width.
import ./abbreviations { Abbreviations, Side, Stitch }
import ./refusal { Refusal }
import ./row { Row, Run }
import ./series { Count, TooWide }
import ./usual { Usual }

// A plain stretch comes before each of the `changes`, and after the last. The first `longer` of
// them have one more stitch than the others, which have `shorter`.
data Spread { changes: Count, shorter: Count, longer: Count }

fn Spread.new(count: Count, width: Count) -> Spread fails Refusal {
  changes = (width - count).abs()
  plain = if width > count { count } else { count - 2 * changes }
  if plain <= changes { fail Refusal.too_far(count, width) }
  Spread { changes, shorter: plain / (changes + 1), longer: plain % (changes + 1) }
}

// A plain stretch and the increase or decrease after it, worked some number of times.
data Step { stretch: Count, times: Count }

fn Spread.steps(self) -> (Step, Step) {
  (
    Step { stretch: @shorter + 1, times: @longer },
    Step { stretch: @shorter, times: @changes - @longer },
  )
}

// `change` is the increase or the decrease. The row has no repeat, since it's for just one count.
pub type AdjustingRow {
  pub readonly side: Side,
  pub readonly row: Frozen<Row>,
  plain: Frozen<Stitch>,
  change: Frozen<Stitch>,
  spread: Spread,
}

pub fn AdjustingRow.new(
  count: Count,
  width: Count,
  side: Side,
  table: Abbreviations,
) -> AdjustingRow fails Refusal {
  require count != width

  spread = Spread.new(count, width)
  (usual_plain, usual_change) = stitches_for(side, width > count, Usual.m1p.is_listed_in(table))
  plain = usual_plain.look_up(table)
  change = usual_change.look_up(table)
  row = spread.row(plain, change) catch TooWide(_) { panic("it uses a count, and makes one") }
  AdjustingRow { side, row: Frozen.of(row), plain, change, spread }
}

table stitches_for(side: Side, increases: Bool, has_m1p: Bool) -> (Usual, Usual) {
  :right_side | true  | _     => (:k, :m1)
  :right_side | false | _     => (:k, :k2tog)
  :wrong_side | true  | true  => (:p, :m1p)
  :wrong_side | true  | false => (:p, :m1)
  :wrong_side | false | _     => (:p, :p2tog)
}

fn Spread.row(self, plain: Frozen<Stitch>, change: Frozen<Stitch>) -> Row fails TooWide {
  (longer, shorter) = @steps()
  var all = longer.run(plain, change)
  all.add(shorter.run(plain, change))
  all.add(Run.of(plain).times(@shorter))
  Row.new(all, Run.new(), Run.new())
}

fn Step.run(self, plain: Frozen<Stitch>, change: Frozen<Stitch>) -> Run fails TooWide {
  var once = Run.of(plain).times(@stretch)
  once.add(Run.of(change))
  once.times(@times)
}

// As in "(p22, p2tog) 3 times, p22".
pub fn AdjustingRow.written(self) -> Text {
  (longer, shorter) = @spread.steps()
  var parts = List<Text>()
  for step in [longer, shorter] {
    once = "{@plain.name}{step.stretch}, {@change.name}"
    if step.times == 1 { parts.push(once) }
    if step.times > 1 { parts.push("({once}) {step.times} times") }
  }

  parts.push("{@plain.name}{@spread.shorter}")
  parts.join(", ")
}

pub fn AdjustingRow.techniques(self) -> List<Text> {
  Set.of(@plain.techniques + @change.techniques).keys()
}

// As in "3 decreases".
pub fn describe_changes(count: Count, width: Count) -> Text {
  if width > count {
    (width - count).with_noun("increase", "increases")
  } else {
    (count - width).with_noun("decrease", "decreases")
  }
}
