// The stitches that the program adds to a pattern, which have to come from the dictionary's table.
import ./abbreviations { Abbreviations, Stitch }
import ./refusal { Refusal }
import ./series { Count }

pub table Usual | uses: Count | makes: Count {
  k             | 1           | 1
  p             | 1           | 1
  m1            | 0           | 1
  m1p           | 0           | 1
  k2tog         | 2           | 1
  p2tog         | 2           | 1
}

// It may be there with any numbers, even a marker's.
pub fn Usual.is_listed_in(self, table: Abbreviations) -> Bool {
  table.get(@name) is not none or table.is_marker(@name)
}

pub spec fn is_usable(usual: Usual, table: Abbreviations) -> Bool {
  table.get(usual.name) is some(stitch)
    and stitch.tally.uses == usual.uses
    and stitch.tally.makes == usual.makes
}

pub fn Usual.look_up(self, table: Abbreviations) -> Frozen<Stitch> fails Refusal {
  claim succeeds == is_usable(self, table)
  claim if succeeds { table.get(@name) == result }

  if not @is_listed_in(table) { fail Refusal.missing(self) }
  stitch = table.get(@name) else fail Refusal.unusual(self)
  if stitch.tally.uses != @uses or stitch.tally.makes != @makes { fail Refusal.unusual(self) }
  stitch
}
