import ./dictionary { Dictionary }
import ./names { search_key }

fn listed(query: Query) -> List<Text> {
  patterns = Dictionary.sample().patterns
  shortlist(candidates(patterns, query), query).map(found => match found.standing {
    :near(width) | :far(width) => "{patterns[found.at].name} at {width}"
    :flagged => "{patterns[found.at].name}!"
    :fits | :unmeasured => patterns[found.at].name
  })
}

test "lace for 94 stitches has the fits first, and then the nearest misses" {
  expect listed(Query { stitches: 94, name_words: ["lace"] })
    == ["Vine Lace", "Diamond Lace at 91", "Horseshoe Lace at 91"]
}

test "a miss by 4 is near, and a miss by 5 is only listed on request" {
  expect listed(Query { stitches: 98, name_words: ["feather"] }) == ["Feather and Fan at 94"]
  expect listed(Query { stitches: 99, name_words: ["feather"] }).is_empty()
  expect listed(Query { stitches: 99, name_words: ["feather"], shows_all: true })
    == ["Feather and Fan at 94"]
}

test "a flagged pattern is never offered for a width, and comes last among all" {
  expect listed(Query { stitches: each(11, 91, 94), name_words: ["fir"] }).is_empty()
  expect listed(Query { stitches: 94, shows_all: true }).last_items(2)
    == ["Plait Panel at 13", "Fir Cone!"]
}

test "with no stitch count, everything is listed by name" {
  expect listed(Query {}).size == 23 and listed(Query {})[9] == "Fir Cone!"
}

test "every word has to be in the name, in any order" {
  expect listed(Query { name_words: ["paw", search_key("CAT’S")] }) == ["Cat's Paw"]
  expect listed(Query { name_words: ["paw", "lace"] }).is_empty()
}

test "one unknown technique is enough to hide a pattern" {
  expect listed(Query {
    name_words: ["lace"],
    unknown_techniques: Set.of<Text>(["double decreases"]),
  }) == ["Vine Lace"]

  expect listed(Query { unknown_techniques: Set.of(Dictionary.sample().techniques) })
    == ["Basketweave", "Double Rib", "Seed Stitch", "Stockinette"]
}
