// What the knitter has asked for and picked. This module knows nothing about the screen.
import ./dictionary { Dictionary }
import ./search { Match, Query }
import ./series { Count, max_stitches }

pub type Stitches = Count where it >= 1

pub data App {
  dictionary: Frozen<Dictionary>,
  query: Query = Query {},
  is_typing_count: Bool = false,  // If not, a digit starts a new count.
  selected: Size = 0,             // A position in the shortlist.
  notice: Text = "",              // Why the last key did nothing.
}

pub fn App.new(take patterns: Dictionary, stitches: Stitches?) -> App {
  App { dictionary: Frozen.of(patterns), query: Query { stitches } }
}

pub fn App.candidates(self) -> List<Match> { search.candidates(@dictionary.patterns, @query) }

pub fn App.type_digit(edit self, digit: Int) {
  so_far = if @is_typing_count { @query.stitches else 0 } else { 0 }
  count = Count.of(so_far * 10 + digit) else {
    @notice = "The most is {max_stitches} stitches."
    return
  }

  @retype_count(count)
}

pub fn App.erase_digit(edit self) { @retype_count((@query.stitches else 0) / 10) }

fn App.retype_count(edit self, count: Count) {
  @query.stitches = Stitches.of(count)
  @is_typing_count = true
  @selected = 0
}

pub fn App.toggle_all(edit self) { @query.shows_all = not @query.shows_all }
