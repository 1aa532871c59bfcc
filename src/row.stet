// One row's stitches, in the order that they're worked.
import ./abbreviations { Stitch }
import ./fit { Shape, Tally }
import ./series { Count, TooWide, max_stitches }

// Some stitches in a row, with every bracket written out.
pub type Run {
  pub readonly stitches: List<Frozen<Stitch>> = [],
  kinds: List<Frozen<Stitch>> = [],  // One of each of the stitches.
  pub readonly tally: Tally = Tally { uses: 0, makes: 0 },
}
  claim @tally.uses == @stitches.sum(stitch => stitch.tally.uses)
  claim @tally.makes == @stitches.sum(stitch => stitch.tally.makes)

pub fn Run.new() -> Run { Run {} }

pub fn Run.of(stitch: Frozen<Stitch>) -> Run {
  Run { stitches: [stitch], kinds: [stitch], tally: stitch.tally }
}

pub fn Run.add(edit self, other: Run) fails TooWide {
  claim if succeeds { @stitches == old @stitches + other.stitches }

  @tally = sum_of(@tally, other.tally)
  @stitches.extend(other.stitches)
  for stitch in other.kinds {
    if not @kinds.any(kind => kind.name == stitch.name) { @kinds.push(stitch) }
  }
}

pub fn Run.times(self, count: Count) -> Run fails TooWide {
  var all = Run {}
  for _ in 0..count { all.add(self) }
  all
}

fn sum_of(a: Tally, b: Tally) -> Tally {
  Tally {
    uses: Count.of(a.uses + b.uses) else fail TooWide {},
    makes: Count.of(a.makes + b.makes) else fail TooWide {},
  }
}

// A row with no repeat has an empty run for it.
pub type Row {
  pub readonly before: Run,
  pub readonly repeat: Run,
  pub readonly after: Run,
  pub readonly shape: Shape,
}
  claim @shape.edges.uses == @before.tally.uses + @after.tally.uses
  claim @shape.edges.makes == @before.tally.makes + @after.tally.makes
  claim @shape.repeat == if @repeat.stitches.is_empty() { none } else { @repeat.tally }

pub fn Row.new(take before: Run, take repeat: Run, take after: Run) -> Row fails TooWide {
  require repeat.stitches.is_empty() or (repeat.tally.uses > 0 and repeat.tally.makes > 0)

  edges = sum_of(before.tally, after.tally)
  _ = sum_of(edges, repeat.tally)  // The edges and one repeat have to fit on a needle together.
  shape = Shape { edges, repeat: if repeat.stitches.is_empty() { none } else { repeat.tally } }
  Row { before, repeat, after, shape }
}

// Each stitch that the row has, without going through its every occurrence.
pub fn Row.kinds(self) -> List<Frozen<Stitch>> { @before.kinds + @repeat.kinds + @after.kinds }
