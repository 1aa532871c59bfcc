import unicode
import ./dictionary { Dictionary }
import ./drawn_listings { Listed, dictionary_of }
import ./samples
import ./screens { backspace, down, end, frame_after, lines_after, shows }

test "at first, every pattern is listed with its widths" {
  expect shows(lines_after(""), "23 patterns 1 flagged")
  expect shows(lines_after(""), "Feather and Fan multiple of 18 + 4")
  expect shows(lines_after(""), "Fir Cone flagged at row 7")
}

test "a stitch count narrows the list to the fits and near misses" {
  expect shows(lines_after("94"), "8 fit 13 near misses 1 further off (hidden) 1 flagged (hidden)")
  expect shows(lines_after("94"), "Feather and Fan multiple of 18 + 4 fits")
  expect shows(lines_after("94"), "Basketweave multiple of 8 + 5 93 (1 fewer)")
  expect ui.highlighted_text(frame_after("94{down}")).contains("Double Rib")
}

test "a narrow list keeps the names, and how each pattern stands" {
  expect lines_after("94", (40, 30)).has("Quatrefoil Eyelets 96 (2 more)")
  expect lines_after("94", (50, 30)).any(line => line.starts_with("Feather and Fan "))
  expect lines_after("94a", (40, 30)).has("Fir Cone flagged")
}

test "a pattern's widths aren't cut short in the list" {
  wide =
    samples.dictionary_of([samples.pattern_of("Wide", "Row 1: k101, *k50, p50*\nRow 2: Purl.")])
  expect lines_after("", (130, 30), wide).has("Wide multiple of 100 + 101")
}

fn widest(texts: [Text]) -> Int { texts.map(text => unicode.display_width(text)).max() else 0 }

test "on any screen, names and standings get room first, then whole widths, then techniques" (
  drawn: [Listed; 3],
  size: u8,
) {
  columns = 20 + size % 130
  rows = lines_after("1a", (columns, 30), dictionary_of(drawn))[5..8]
  room = columns - 3  // Less the margins and the scroll bar.
  names = drawn.map(one => one.name()) + ["Pattern"]
  needed = widest(names) + 1 + widest(drawn.map(one => one.on_one()))
  for one in drawn {
    if needed + 1 + one.widths().size <= room {
      expect rows.any(row => row.starts_with("{one.name()} {one.widths()} {one.on_one()}"))
    } else if needed <= room {
      expect rows.has("{one.name()} {one.on_one()}")
    } else {
      expect rows.any(
        row => row.replace("N", "").replace("目", "").trim_prefix("…").trim() == one.on_one()
      )
    }
  }
}

test "pressing a lists the hidden patterns too" {
  expect not shows(lines_after("94{end}"), "Fir Cone")
    and shows(lines_after("94a{end}"), "Fir Cone flagged at row 7")
}

test "the count can be corrected, and starts afresh after another key" {
  expect shows(lines_after("95{backspace}4"), "Stitches 94_")
  expect shows(lines_after("95{down}12"), "Stitches 12_")
  expect shows(lines_after(each("0", "9{backspace}{backspace}")), "Stitches type a number")
}

test "a fifth digit is refused" {
  expect shows(lines_after("12345"), "Stitches 1234_")
    and shows(lines_after("12345"), "The most is 9999 stitches.")
}

test "the list narrows as a name is typed, and letters and digits aren't shortcuts there" {
  expect shows(lines_after("/qua"), "1 pattern")
    and shows(lines_after("/qua"), "Quatrefoil Eyelets")
  expect shows(lines_after("/lace 9"), "No pattern matches")
  expect shows(lines_after("/LACE\r94"), "Stitches 94_ Techniques all Name LACE")
    and shows(lines_after("/LACE\r94"), "1 fit 2 near misses")
}

test "the arrows move through the list while a name is typed" {
  expect ui.highlighted_text(frame_after("/lace{down}")).contains("Horseshoe Lace")
}

test "Esc clears the name" {
  expect shows(lines_after(each("/lace\x1b", "/lace\r\x1b")), "23 patterns")
}

test "techniques are ticked off in a dialog" {
  expect lines_after("t{down} ").any(line => line.contains("[ ] cables"))
  expect shows(lines_after("t{down} \r"), "20 patterns")
    and not shows(lines_after("t{down} \r"), "Honeycomb")
  expect shows(lines_after("t{down}  \r"), "23 patterns")
  expect shows(lines_after("ta\r"), "4 patterns")
    and shows(lines_after("ta\r"), "Stitches type a number Techniques 0 of 8")
}

test "an empty list says why" {
  expect shows(lines_after("94/plait"), "Nothing fits or comes close.")
}

fn folder_with(file: Str, text: Str) -> Dictionary {
  samples.dictionary_of(dictionary.read_file(file, text, samples.sample_table()))
}

test "a pattern with a blank name is listed under its file's, and accents are ignored" {
  folder = folder_with("p.txt", "Pattern: Échelle\nRow 1: Knit.\nPattern:\nRow 1: Purl.")
  expect lines_after("", patterns: folder)[5..8] == ["Échelle any number", "p any number", ""]
  expect lines_after("/echelle", patterns: folder)[5..7] == ["Échelle any number", ""]
}

test "a folder with no patterns says so, and has no techniques to tick" {
  folder = folder_with("p.txt", "# Nothing yet")
  expect lines_after("", patterns: folder).has("This folder has no patterns in .txt files.")
  expect frame_after("t", patterns: folder)
    .text()
    .contains("These patterns need no special techniques.")
}
