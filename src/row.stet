// One row's stitches, in the order that they're worked.
import ./abbreviations { Stitch }
import ./fit { Shape, Tally }
import ./series { Count, TooWide, max_stitches }

// Some stitches in a row, with every bracket written out.
pub type Run {
  pub readonly stitches: List<Frozen<Stitch>> = [],
  kinds: List<Frozen<Stitch>> = [],  // One of each of the stitches.
  pub readonly tally: Tally = Tally { uses: 0, makes: 0 },
}
  claim @tally.uses == @stitches.sum(stitch => stitch.tally.uses)
  claim @tally.makes == @stitches.sum(stitch => stitch.tally.makes)
  claim every stitch in @stitches { @kinds.has(stitch) }
  claim every kind in @kinds { @stitches.has(kind) }

pub fn Run.new() -> Run { Run {} }

pub fn Run.of(stitch: Frozen<Stitch>) -> Run {
  Run { stitches: [stitch], kinds: [stitch], tally: stitch.tally }
}

pub fn Run.add(edit self, other: Run) fails TooWide {
  claim if succeeds { @stitches == old @stitches + other.stitches }
  claim fails
    == (old @tally.uses + other.tally.uses > max_stitches
      or old @tally.makes + other.tally.makes > max_stitches)

  @tally = sum_of(@tally, other.tally)
  @stitches.extend(other.stitches)
  for stitch in other.kinds { @kinds.push_unique(stitch) }
}

pub fn Run.times(self, count: Count) -> Run fails TooWide {
  claim if succeeds { result.stitches == copies_of(@stitches, count) }
  claim if succeeds {
    result.tally.uses == count * @tally.uses and result.tally.makes == count * @tally.makes
  }

  claim fails == (count * @tally.uses > max_stitches or count * @tally.makes > max_stitches)

  if count == 0 { return Run {} }
  var all = copy self
  for done in 1..count {
    invariant all.stitches == copies_of(@stitches, done)
    invariant all.tally.uses == done * @tally.uses and all.tally.makes == done * @tally.makes

    all.tally = sum_of(all.tally, @tally)
    all.stitches.extend(@stitches)
  }

  all
}

pub spec fn copies_of<T: Exact>(stitches: [T], count: Int) -> [T] {
  claim result.size == max(count, 0) * stitches.size

  if count <= 0 { [] } else { copies_of(stitches, count - 1) + stitches }
}

fn sum_of(a: Tally, b: Tally) -> Tally {
  Tally {
    uses: Count.of(a.uses + b.uses) else fail TooWide {},
    makes: Count.of(a.makes + b.makes) else fail TooWide {},
  }
}

// A row with no repeat has an empty run for it.
pub type Row {
  pub readonly before: Run,
  pub readonly repeat: Run,
  pub readonly after: Run,
  pub readonly shape: Shape,
}
  claim @shape.edges.uses == @before.tally.uses + @after.tally.uses
  claim @shape.edges.makes == @before.tally.makes + @after.tally.makes
  claim @shape.repeat == if @repeat.stitches.is_empty() { none } else { @repeat.tally }

pub fn Row.new(take before: Run, take repeat: Run, take after: Run) -> Row fails TooWide {
  require repeat.stitches.is_empty() or (repeat.tally.uses > 0 and repeat.tally.makes > 0)
  claim if succeeds {
    result.before == before and result.repeat == repeat and result.after == after
  }

  claim fails
    == (before.tally.uses + repeat.tally.uses + after.tally.uses > max_stitches
      or before.tally.makes + repeat.tally.makes + after.tally.makes > max_stitches)

  edges = sum_of(before.tally, after.tally)
  _ = sum_of(edges, repeat.tally)  // The edges and one repeat have to fit on a needle together.
  shape = Shape { edges, repeat: if repeat.stitches.is_empty() { none } else { repeat.tally } }
  Row { before, repeat, after, shape }
}

pub spec fn has_stitch(row: Row, stitch: Frozen<Stitch>) -> Bool {
  row.before.stitches.has(stitch)
    or row.repeat.stitches.has(stitch)
    or row.after.stitches.has(stitch)
}

pub spec fn needs(row: Row, technique: Text) -> Bool {
  any stitch: Frozen<Stitch> { has_stitch(row, stitch) and stitch.techniques.has(technique) }
}

// Each stitch that the row has, without going through its every occurrence.
pub fn Row.kinds(self) -> List<Frozen<Stitch>> {
  claim every stitch: Frozen<Stitch> { result.has(stitch) == has_stitch(self, stitch) }

  @before.kinds + @repeat.kinds + @after.kinds
}

pub fn Row.add_techniques_to(self, edit found: Set<Text>) {
  claim every technique: Text {
    found.has(technique) == ((old found).has(technique) or needs(self, technique))
  }

  kinds = @kinds()
  for at, stitch in kinds {
    invariant every technique: Text {
      found.has(technique)
        == ((old found).has(technique)
          or any kind in kinds[..at] { kind.techniques.has(technique) })
    }

    found.extend(stitch.techniques)
  }
}
