// What the knitter has asked for and picked. This module knows nothing about the screen.
import unicode
import ./abbreviations { normalize }
import ./dictionary { Dictionary }
import ./names { search_key }
import ./page { Layout, Page, is_laid_out }
import ./search { Match, Query }
import ./series { Count, max_stitches }

pub type Stitches = Int where 1 <= it <= max_stitches

// What the keys are doing. `choosing_techniques` has the position of the one that's selected.
pub type Mode = browsing | typing_name | choosing_techniques(Size) | reading(Page)

pub data App {
  dictionary: Frozen<Dictionary>,
  mode: Mode = :browsing,
  query: Query = Query {},
  name: Text = "",                // As it was typed.
  is_typing_count: Bool = false,  // If not, a digit starts a new count.
  selected: Size = 0,             // A position in the shortlist.
  notice: Text = "",              // Why the last key did nothing.
}

pub fn App.new(take patterns: Dictionary, stitches: Stitches?) -> App {
  App { dictionary: Frozen.of(patterns), query: Query { stitches } }
}

pub fn App.candidates(self) -> List<Match> { search.candidates(@dictionary.patterns, @query) }

pub fn App.type_digit(edit self, digit: Int) {
  so_far = if @is_typing_count { @query.stitches else 0 } else { 0 }
  count = Count.of(so_far * 10 + digit) else {
    @notice = "The most is {max_stitches} stitches."
    return
  }

  @retype_count(count)
}

pub fn App.erase_digit(edit self) { @retype_count((@query.stitches else 0) / 10) }

fn App.retype_count(edit self, count: Count) {
  @query.stitches = Stitches.of(count)
  @is_typing_count = true
  @selected = 0
}

pub fn App.toggle_all(edit self) { @query.shows_all = not @query.shows_all }

pub fn App.set_name(edit self, name: Str) {
  @name = name
  @query.name_words = unicode.words(name).map(word => search_key(word))
  @selected = 0
}

pub fn App.knows(self, technique: Str) -> Bool { not @query.unknown_techniques.has(technique) }

pub fn App.toggle_technique(edit self, technique: Str) {
  if @knows(technique) {
    @query.unknown_techniques.add(technique)
  } else {
    _ = @query.unknown_techniques.swap_remove(technique)
  }

  @selected = 0
}

pub data NoSuchTechnique { name: Text }

pub fn App.know_only(edit self, names: [Text]) fails NoSuchTechnique {
  claim if succeeds {
    every technique in @dictionary.techniques {
      @knows(technique) == names.map(name => normalize(name)).has(technique)
    }
  }

  known = names.map(name => normalize(name))
  for name in known {
    if not @dictionary.techniques.has(name) { fail NoSuchTechnique { name } }
  }

  @query.unknown_techniques = Set.of(@dictionary.techniques.filter(name => not known.has(name)))
  @selected = 0
}

// Ticks every technique, or clears them if they were all ticked.
pub fn App.toggle_all_techniques(edit self) {
  knows_all = @query.unknown_techniques.is_empty()
  @query.unknown_techniques = if knows_all { Set.of(@dictionary.techniques) } else { Set() }
  @selected = 0
}

// `at` is a position in the dictionary.
pub fn App.open(edit self, at: Size) {
  claim @mode is :reading(page) and page.at == at and match @dictionary.patterns[at].verdict {
    :sound(design, _) =>
      page.layout is some(layout) and is_laid_out(layout, design, @query.stitches)
    :flagged(_) => page.layout is none
  }

  layout = if @dictionary.patterns[at].verdict is :sound(design, _) {
    Layout.new(design, @query.stitches)
  } else {
    none
  }

  @mode = :reading(Page { at, layout })
}

// Taking up another width reorders the list, so the selection follows the pattern that was open.
pub fn App.close(edit self) {
  :reading(page) = @mode else return
  @selected = search.shortlist(@candidates(), @query).find_where(found => found.at == page.at)
    else panic("a pattern that's open was listed, or fits the width that was taken from it")
  @mode = :browsing
}
