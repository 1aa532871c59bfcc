// How patterns' names are compared, in sorting and in searching.
import unicode

// Leaves out case, accents and apostrophes, so that "cats" finds "Cat’s Paw".
pub fn search_key(name: Str) -> Text {
  var key = ""
  for char in unicode.nfd(unicode.fold_full(name)).chars {
    if char is not '\'' | '’' | '\u{300}'..='\u{36f}' { key.push_char(char) }
  }

  key
}
