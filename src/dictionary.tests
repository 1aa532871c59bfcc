import system { FakeDisk }
import ./outcomes { describe, outcome }
import ./samples

with Fs, Disk, FileInfo, FileControl = FakeDisk.new()

fn by_name(patterns: [Pattern]) -> List<Text> {
  patterns.map(found => "{found.name}: {describe(found)}")
}

// These were counted by hand.
test "the sample patterns fit the widths that they're known for" {
  expect by_name(Dictionary.sample().patterns) == [
    "Basketweave: 8 rows, multiple of 8 + 5",
    "Bluebell Rib: 8 rows, multiple of 3 + 2",
    "Bobble Dots: 8 rows, multiple of 6 + 5",
    "Cat's Paw: 8 rows, multiple of 9 + 4",
    "Diamond Lace: 12 rows, multiple of 10 + 1",
    "Double Rib: 2 rows, multiple of 4 + 2",
    "Eye of Partridge: 4 rows, multiple of 2 + 3",
    "Faggot Mesh: 1 row, multiple of 2 + 2",
    "Feather and Fan: 4 rows, multiple of 18 + 4",
    "Fir Cone: row 7, line 77: it uses a multiple of 10 + 11, but row 6 makes a multiple of 9 + 1."
      + " The count last changed in row 5",
    "Gull Wings: 4 rows, multiple of 7",
    "Honeycomb: 8 rows, multiple of 8 + 2",
    "Horseshoe Lace: 8 rows, multiple of 10 + 1",
    "Little Arrowhead: 4 rows, multiple of 6 + 7",
    "Plait Panel: 8 rows, exactly 13",
    "Quatrefoil Eyelets: 8 rows, multiple of 8 + 8",
    "Razor Shell: 2 rows, multiple of 8 + 1",
    "Rope Cable Rib: 5 rows, multiple of 4 + 2",
    "Seed Stitch: 1 row, multiple of 2 + 1",
    "Stockinette: 2 rows, any number",
    "Trinity Stitch: 4 rows, multiple of 4 + 2",
    "Twisted Rib: 2 rows, multiple of 2 + 1",
    "Vine Lace: 4 rows, multiple of 9 + 4",
  ]
}

test "a file can hold one pattern with no heading, or several with" {
  lines = ["\u{feff}Row 1: *k1, p1*", "", "PATTERN:  Wide ", "# Ann's", "Row 1: *k3, p3*"]
  expect by_name(read_file("Ribs.txt", lines.join("\r\n"), samples.sample_table()))
    == ["Ribs: 1 row, multiple of 2", "Wide: 1 row, multiple of 6"]
  expect read_file("Ribs.txt", "# Nothing yet", samples.sample_table()).is_empty()
}

test "a row isn't lost after a line that ends as some editors end them" {
  end = each("\r", "\u{2028}")
  expect outcome(["Row 1: knit", "Note: Now the rib.{end}Row 2: *k3, p3*"])
    == "2 rows, multiple of 6"
  expect outcome(["# Ann's{end}Row 1: *k3, p3*"]) == "1 row, multiple of 6"
}

test "a bad pattern or file doesn't hide the others" {
  io.make_folders("group/folder.txt")
  io.save("group/abbreviations.csv", "abbreviation,uses,makes,technique\nk,1,1,\np,1,1,Purling")
  io.save("group/a.txt", "Pattern: Zigzag\nRow 1: *k2, p1*\nPattern: Échelle\nRow 1: yo")
  io.save("group/latin.TXT", [0xe9])
  io.save("group/.draft.txt", "Row 1: knit")
  io.save("group/photo.jpg", [0xff])
  loaded = Dictionary.load("group")
  expect by_name(loaded.patterns) == [
    "Échelle: row 1, line 4: \"yo\" isn't in the table of abbreviations",
    "folder: row 0, line 0: group/folder.txt: it's a folder",
    "latin: row 0, line 0: its file isn't saved as UTF-8",
    "Zigzag: 1 row, multiple of 3",
  ]
  expect loaded.techniques == ["purling"]
}
