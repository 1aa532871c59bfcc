// Plain stitches at both sides of a pattern, which take up what it leaves of the knitter's count.
import ./abbreviations { Abbreviations, Side, Stitch }
import ./refusal { Refusal }
import ./series { Count }
import ./usual { Usual, is_usable }

// Both are knitted on the right side.
pub table BorderStyle | on_wrong_side: Usual {
  garter              | :k
  stockinette         | :p
}

// Right and left are the chart's.
pub type Borders {
  pub readonly style: BorderStyle,
  pub readonly right: Count,
  pub readonly left: Count,
  on_right_side: Frozen<Stitch>,
  on_wrong_side: Frozen<Stitch>,
}
  claim @left <= @right <= @left + 1
  claim every stitch in [@on_right_side, @on_wrong_side] {
    stitch.tally.uses == 1 and stitch.tally.makes == 1
  }

pub spec fn has_stitches_for(style: BorderStyle, table: Abbreviations) -> Bool {
  is_usable(:k, table) and (style is :garter or is_usable(:p, table))
}

pub fn Borders.new(style: BorderStyle, spare: Count, table: Abbreviations) -> Borders
    fails Refusal {
  claim succeeds == has_stitches_for(style, table)
  claim if succeeds {
    result.style == style
      and result.right + result.left == spare
      and table.get("k") == result.stitch(:right_side)
      and table.get(if style is :garter { "k" } else { "p" }) == result.stitch(:wrong_side)
  }

  Borders {
    style,
    right: spare - spare / 2,
    left: spare / 2,
    on_right_side: Usual.k.look_up(table),
    on_wrong_side: style.on_wrong_side.look_up(table),
  }
}

pub fn Borders.stitch(self, side: Side) -> Frozen<Stitch> {
  match side {
    :right_side => @on_right_side
    :wrong_side => @on_wrong_side
  }
}

// How many stitches a row starts with, and ends with.
pub fn Borders.ends(self, side: Side) -> (Count, Count) {
  match side {
    :right_side => (@right, @left)
    :wrong_side => (@left, @right)
  }
}

// As in "RS rows start with k2 and end with k1."
pub fn Borders.written(self, side: Side) -> Text {
  name = @stitch(side).name
  (start, end) = @ends(side)
  "{side.label} rows start with {border_text(name, start)} and end with {border_text(name, end)}."
}

fn border_text(name: Str, count: Count) -> Text {
  if count == 0 { "no border" } else { "{name}{count}" }
}
