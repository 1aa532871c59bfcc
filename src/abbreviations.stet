// The community's table of abbreviations, and how many stitches each one uses and makes.
import csv
import unicode
import ./fit { Tally }
import ./series { Count, max_stitches }

pub table Side | label: Str | other: Side {
  right_side   | "RS"       | :wrong_side
  wrong_side   | "WS"       | :right_side
}

// Rows count from 1, and their sides alternate.
pub fn side_of(number: Int, first_side: Side) -> Side {
  if number % 2 == 1 { first_side } else { first_side.other }
}

// The symbols have a character for each of the stitch's squares on a chart, from left to right.
pub data Stitch {
  name: Text,
  tally: Tally,
  techniques: List<Text>,  // Empty for a stitch that every knitter knows.
  meaning: Text,
  right_side_symbol: List<Char>,
  wrong_side_symbol: List<Char>,
}
  where right_side_symbol.size == squares_for(tally)
    and wrong_side_symbol.size == squares_for(tally)

// A chart has a square for each stitch that's made. One that's dropped or bound off gets one too.
pub fn squares_for(tally: Tally) -> Count { max(tally.makes, 1) }

pub fn Stitch.symbol(self, side: Side) -> [Char] {
  match side {
    :right_side => @right_side_symbol
    :wrong_side => @wrong_side_symbol
  }
}

// A marker, such as "pm", uses and makes nothing. It isn't a stitch, so only its name is kept.
pub type Abbreviations {
  by_name: Map<Text, Frozen<Stitch>>,
  markers: Set<Text>,
  pub readonly longest_name: Size,
}

pub data BadTable { line: Int, message: Text }

// Puts what people write into one form, in lower case and with single spaces.
pub fn normalize(text: Str) -> Text { unicode.words(unicode.lower(text)).join(" ") }

// The table and --knows both list techniques with commas between them.
pub fn techniques_in(list: Str) -> List<Text> {
  list.split(',').filter(name => not name.is_blank()).map(name => normalize(name))
}

// `name` has to be normalized.
pub fn Abbreviations.get(self, name: Str) -> Frozen<Stitch>? { @by_name.get(name) }

pub fn Abbreviations.is_marker(self, name: Str) -> Bool { @markers.has(name) }

pub fn Abbreviations.read(text: Str) -> Abbreviations fails BadTable {
  var by_name = Map<Text, Frozen<Stitch>>(), markers = Set<Text>(), longest_name: Size = 0
  lines = read_lines(text)
  stand_ins = choose_stand_ins(lines.filter(line => not line.is_marker()))
  for line in lines {
    name = line.name()
    if name.is_empty() { fail line.error("the abbreviation is blank") }
    stitch = if line.is_marker() { none } else { line.stitch(stand_ins) }
    if by_name.has(name) or markers.has(name) {
      fail line.error("\"{name}\" is in the table twice")
    }

    longest_name = max(longest_name, name.size)
    if stitch is some(found) { by_name[name] = Frozen.of(found) } else { markers.add(name) }
  }

  Abbreviations { by_name, markers, longest_name }
}

// A row of the table, with its cells under their normalized headings.
data Line { number: Int, cells: Map<Text, Text> }

fn read_lines(text: Str) -> List<Line> fails BadTable {
  {
    var reader = csv.named_reader(text, ','), lines = List<Line>()
    headings = reader.names.map(name => normalize(name))
    for needed in ["abbreviation", "uses", "makes"] {
      if not headings.has(needed) {
        fail BadTable { line: 1, message: "there's no column named \"{needed}\"" }
      }
    }

    while reader.next() {
      var cells = Map<Text, Text>()
      for column, cell in reader.row {
        if not cell.is_blank() { cells[headings[column]] = unicode.trim(cell) }
      }

      if not cells.is_empty() { lines.push(Line { number: reader.line, cells }) }
    }

    lines
  } catch csv.ParseError(e) {
    fail BadTable { line: e.line, message: "{e}" }
  }
}

fn Line.error(self, message: Str) -> BadTable { BadTable { line: @number, message } }

fn Line.name(self) -> Text { normalize(@cells.get("abbreviation") else "") }

fn Line.is_marker(self) -> Bool {
  @cells.get("uses")?.to_int() == 0 and @cells.get("makes")?.to_int() == 0
}

// From A to the end of Unicode's extended Latin.
const spare_letters =
  List.filled_by(0x250, code => Char(u32(code))).filter(char => unicode.is_letter(char))

// Gives each stitch that has no symbol a character of its own, for as long as they last. That's
// from its name if possible, and the shortest names choose first, so "k" is k and "k2tog" is 2.
fn choose_stand_ins(lines: [Line]) -> Map<Text, Char> {
  var taken = Set<Char>(), chosen = Map<Text, Char>()
  for line in lines {
    for heading in ["symbol", "wrong side symbol"] {
      if line.cells.get(heading) is some(symbol) { taken.extend(symbol.char_list()) }
    }
  }

  names = lines.filter(line => not line.cells.has("symbol")).map(line => line.name())
  for name in names.sorted_by(unsorted => unsorted.size) {
    choices = name.char_list() + copy spare_letters
    free = choices.first_where(
      char => not taken.has(char) and not char.is_space() and unicode.char_width(char) == 1
    ) else continue
    taken.add(free)
    chosen[name] = free
  }

  chosen
}

fn Line.stitch(self, stand_ins: Map<Text, Char>) -> Stitch {
  name = @name()
  tally = Tally { uses: @count("uses"), makes: @count("makes") }
  squares = squares_for(tally)
  symbol = @symbol("symbol", squares) else List.filled(squares, stand_ins.get(name) else '?')
  Stitch {
    name,
    tally,
    techniques: techniques_in(@cells.get("technique") else ""),
    meaning: @cells.get("meaning") else "",
    wrong_side_symbol: @symbol("wrong side symbol", squares) else symbol,
    right_side_symbol: symbol,
  }
}

fn Line.count(self, heading: Str) -> Count {
  if @cells.get(heading)?.to_int() is some(number) and Count.of(number) is some(count) {
    return count
  }

  fail @error("\"{heading}\" has to be a number from 0 to {max_stitches}")
}

fn Line.symbol(self, heading: Str, squares: Count) -> List<Char>? {
  chars = (try @cells.get(heading)).char_list()
  if chars.any(char => unicode.char_width(char) != 1) {
    fail @error("each character of \"{heading}\" has to be one column wide")
  }

  if chars is [only] { return List.filled(squares, only) }
  if chars.size != squares {
    fail @error("\"{heading}\" needs one character, or one for each stitch that's made")
  }

  chars
}
