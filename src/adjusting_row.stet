// One row that takes the knitter's count evenly to a pattern's width.
import ./abbreviations { Abbreviations, Side, Stitch }
import ./refusal { Refusal }
import ./row { Row, Run, copies_of }
import ./series { Count, TooWide, max_stitches }
import ./usual { Usual, is_usable }

// A plain stretch comes before each of the `changes`, and after the last. The first `longer` of
// them have one more stitch than the others, which have `shorter`.
data Spread { changes: Count, shorter: Count, longer: Count }
  where longer <= changes and 2 * shorter <= max_stitches

// Every stretch can have a stitch. A decrease takes two that would have been plain.
spec fn has_room(count: Int, width: Int) -> Bool {
  if width > count { count >= width - count + 1 } else { count >= 3 * (count - width) + 1 }
}

fn Spread.new(count: Count, width: Count) -> Spread fails Refusal {
  require count != width
  claim succeeds == has_room(count, width)
  claim if succeeds {
    result.changes == (width - count).abs()
      and result.shorter >= 1
      and result.shorter * (result.changes + 1) + result.longer
        == if width > count { count } else { count - 2 * result.changes }
  }

  changes = (width - count).abs()
  plain = if width > count { count } else { count - 2 * changes }
  if plain <= changes { fail Refusal.too_far(count, width) }
  Spread { changes, shorter: plain / (changes + 1), longer: plain % (changes + 1) }
}

// A plain stretch and the increase or decrease after it, worked some number of times.
data Step { stretch: Count, times: Count }

fn Spread.steps(self) -> (Step, Step) {
  (
    Step { stretch: @shorter + 1, times: @longer },
    Step { stretch: @shorter, times: @changes - @longer },
  )
}

// `change` is the increase or the decrease. The row has no repeat, since it's for just one count.
pub type AdjustingRow {
  pub readonly side: Side,
  pub readonly row: Frozen<Row>,
  pub readonly plain: Frozen<Stitch>,
  pub readonly change: Frozen<Stitch>,
  spread: Spread,
}
  claim @row.repeat.stitches.is_empty() and @row.after.stitches.is_empty()
  claim @spread.shorter >= 1 and @row.before.stitches == spread_out(@spread, @plain, @change)

// No two stretches differ by more than one stitch, and the longer ones come first.
spec fn spread_out(
  spread: Spread,
  plain: Frozen<Stitch>,
  change: Frozen<Stitch>,
) -> [Frozen<Stitch>] {
  copies_of(copies_of([plain], spread.shorter + 1) + [change], spread.longer)
    + copies_of(copies_of([plain], spread.shorter) + [change], spread.changes - spread.longer)
    + copies_of([plain], spread.shorter)
}

spec fn plain_for(side: Side) -> Usual {
  if side is :right_side { :k } else { :p }
}

spec fn change_for(count: Int, width: Int, side: Side, table: Abbreviations) -> Usual {
  if width < count {
    return if side is :right_side { :k2tog } else { :p2tog }
  }

  if side is :wrong_side and (table.get("m1p") is not none or table.is_marker("m1p")) {
    :m1p
  } else {
    :m1
  }
}

pub spec fn can_adjust(count: Int, width: Int, side: Side, table: Abbreviations) -> Bool {
  has_room(count, width)
    and is_usable(plain_for(side), table)
    and is_usable(change_for(count, width, side, table), table)
}

pub fn AdjustingRow.new(
  count: Count,
  width: Count,
  side: Side,
  table: Abbreviations,
) -> AdjustingRow fails Refusal {
  require count != width
  claim never panics
  claim succeeds == can_adjust(count, width, side, table)
  claim if succeeds {
    result.side == side
      and result.row.before.tally.uses == count
      and result.row.before.tally.makes == width
      and table.get(plain_for(side).name) == result.plain
      and table.get(change_for(count, width, side, table).name) == result.change
  }

  spread = Spread.new(count, width)
  (usual_plain, usual_change) = stitches_for(side, width > count, Usual.m1p.is_listed_in(table))
  plain = usual_plain.look_up(table)
  change = usual_change.look_up(table)
  row = spread.row(plain, change) catch TooWide(_) { panic("it uses a count, and makes one") }
  AdjustingRow { side, row: Frozen.of(row), plain, change, spread }
}

table stitches_for(side: Side, increases: Bool, has_m1p: Bool) -> (Usual, Usual) {
  :right_side | true  | _     => (:k, :m1)
  :right_side | false | _     => (:k, :k2tog)
  :wrong_side | true  | true  => (:p, :m1p)
  :wrong_side | true  | false => (:p, :m1)
  :wrong_side | false | _     => (:p, :p2tog)
}

fn Spread.row(self, plain: Frozen<Stitch>, change: Frozen<Stitch>) -> Row fails TooWide {
  spec plains = @shorter * (@changes + 1) + @longer
  spec uses = plains * plain.tally.uses + @changes * change.tally.uses
  spec makes = plains * plain.tally.makes + @changes * change.tally.makes
  claim if plain.tally.uses == 1
      and plain.tally.makes == 1
      and change.tally.uses <= 2
      and change.tally.makes == 1 {
    succeeds == (uses <= max_stitches and makes <= max_stitches)
  }

  claim if succeeds {
    result.before.stitches == spread_out(self, plain, change)
      and result.repeat.stitches.is_empty()
      and result.after.stitches.is_empty()
      and result.before.tally.uses == uses
      and result.before.tally.makes == makes
  }

  (longer, shorter) = @steps()
  var all = longer.run(plain, change)
  all.add(shorter.run(plain, change))
  all.add(Run.of(plain).times(@shorter))
  Row.new(all, Run.new(), Run.new())
}

fn Step.run(self, plain: Frozen<Stitch>, change: Frozen<Stitch>) -> Run fails TooWide {
  spec uses = @stretch * plain.tally.uses + change.tally.uses
  spec makes = @stretch * plain.tally.makes + change.tally.makes
  claim succeeds == (max(@times, 1) * max(uses, makes) <= max_stitches)
  claim if succeeds {
    result.stitches == copies_of(copies_of([plain], @stretch) + [change], @times)
      and result.tally.uses == @times * uses
      and result.tally.makes == @times * makes
  }

  var once = Run.of(plain).times(@stretch)
  once.add(Run.of(change))
  once.times(@times)
}

// As in "(p22, p2tog) 3 times, p22".
pub fn AdjustingRow.written(self) -> Text {
  (longer, shorter) = @spread.steps()
  var parts = List<Text>()
  for step in [longer, shorter] {
    once = "{@plain.name}{step.stretch}, {@change.name}"
    if step.times == 1 { parts.push(once) }
    if step.times > 1 { parts.push("({once}) {step.times} times") }
  }

  parts.push("{@plain.name}{@spread.shorter}")
  parts.join(", ")
}

pub fn AdjustingRow.techniques(self) -> List<Text> {
  Set.of(@plain.techniques + @change.techniques).keys()
}

// As in "3 decreases".
pub fn describe_changes(count: Count, width: Count) -> Text {
  if width > count {
    (width - count).with_noun("increase", "increases")
  } else {
    (count - width).with_noun("decrease", "decreases")
  }
}
