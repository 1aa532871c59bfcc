// A written pattern that's been checked, with either its widths or its flag.
import ./abbreviations { Abbreviations }
import ./draft { Draft }
import ./flag { Flag }
import ./line { Line }
import ./names { search_key }
import ./row { needs }
import ./series { Series }
import ./verdict { Verdict }

pub type Pattern {
  pub readonly name: Text,
  pub readonly key: Text,  // The name as it's sorted and searched.
  pub readonly file: Text,
  pub readonly lines: List<Line>,
  pub readonly techniques: List<Text>,
  pub readonly verdict: Verdict,
}
  claim if @verdict is :sound(design, _) {
    every technique: Text {
      @techniques.has(technique) == any row in design.rows { needs(row.value, technique) }
    }
  }

pub fn Pattern.widths(self) -> Series? {
  if @verdict is :sound(design, _) { design.widths } else { none }
}

pub fn Pattern.check(
  name: Str,
  file: Str,
  take lines: List<Line>,
  table: Abbreviations,
) -> Pattern {
  draft = Draft.read(lines, table)
  verdict = Verdict.of(draft, lines)
  Pattern { name, key: search_key(name), file, techniques: draft.techniques(), verdict, lines }
}

pub fn Pattern.unreadable(name: Str, file: Str, message: Str) -> Pattern {
  flag = Flag { row: none, line: none, message }
  Pattern { name, key: search_key(name), file, lines: [], techniques: [], verdict: :flagged(flag) }
}
