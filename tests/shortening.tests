// Worked examples of showing only a few matches of each answer.
import treesearch { Borrowed, Index, Options }
import ./helpers { found, node, red_wool }

fn shop() -> Index {
  Index(node("shop", "", [
    node("aisle", "coats", [  // 1
      node("product", "red wool duffel", [  // 2
        node("colour", "dark red"),
        node("care", "dry clean"),
        node("review", "lovely", [node("line", "red red wool")]),  // 5 and 6
      ]),
      node("product", "cape", [  // 7
        node("colour", "red"),
        node("material", "wool"),
        node("review", "soft wool"),
      ]),
      node("product", "red wool beret"),  // 11
    ]),
  ]))
}

// The beret has no match to spare, so it's always whole.
const beret = "11 product#2 red@0 wool@1 (0, 2)"

test "a tree is whole if there's room for all its matches" {
  expect red_wool(shop(), Options { matches_shown: each(6, 1_000_000, 1 << 56, none) }) == [
    "2 product#0 red@0 wool@1 [3 colour#0 red@1] [5 review#2 [6 line#0 red@0 red@1 wool@2]] (0, 2)",
    beret,
    "7 product#1 [8 colour#0 red@0] [9 material#1 wool@0] [10 review#2 wool@1] (2, 2)",
  ]
}

test "a node that neither shows a match nor leads to one is left out" {
  expect red_wool(shop(), Options { matches_shown: 3 }) == [
    "2 product#0 red@0 wool@1 [3 colour#0 red@1] (0, 2) +3",
    beret,
    "7 product#1 [8 colour#0 red@0] [9 material#1 wool@0] [10 review#2 wool@1] (2, 2)",
  ]
}

test "a node may show only some of its matches, and keeps its sibling index" {
  expect red_wool(shop(), Options { matches_shown: 4 })[0]
    == "2 product#0 red@0 wool@1 [3 colour#0 red@1] [5 review#2 [6 line#0 red@0]] (0, 2) +2"
}

test "matches that are left out don't pass up to an ancestor, with or without a limit" {
  all: List<Text> = [
    "2 product#0 red@0 wool@1 (0, 2) +4",
    beret,
    "7 product#1 [8 colour#0 red@0] [9 material#1 wool@0] (2, 2) +1",
  ]

  kinds = each("product", "aisle product")
  options = Options { matches_shown: 2 }
  expect found(shop(), "red wool", kinds, options) == all
  expect found(shop(), "red wool", kinds, options, limit: 2) == all[..2]
}

test "borrowed words are all listed, and don't count toward the number" {
  options = Options { skipped: ["review"], headings: ["aisle"], matches_shown: 2 }
  expect found(shop(), "red wool coats", "product", options) == [
    "2 product#0 red@0 wool@1 (0, 2) coats@1:0 +1",
    "{beret} coats@1:0",
    "7 product#1 [8 colour#0 red@0] [9 material#1 wool@0] (2, 2) coats@1:0",
  ]

  answers = shop().search_with(["red", "wool", "coats"], ["product"], options)
  coats = Borrowed { word: "coats", position: 0, id: 1, kind: "aisle", label: "" }
  expect answers.all(answer => answer.borrowed == [coats])
}

test "spread and span still measure the matches that are left out" {
  index = Index(node("book", "", [
    node("section", "a", [node("para", "b")]),
    node("section", "", [node("para", "a x"), node("para", "b x"), node("para", "a b")]),
  ]))

  expect found(index, "a b", "section", Options { matches_shown: 2 }) == [
    "3 section#1 [4 para#0 a@0] [5 para#1 b@0] (0, 2) +2",
    "1 section#0 a@0 [2 para#0 b@0] (1, 2)",
  ]
}

test "a shortened tree may not show the matches that earned its rank" {
  index = Index(node("product", "red hat in wool or red wool"))
  expect red_wool(index, Options { matches_shown: 2 }) == ["0 product#0 red@0 wool@3 (0, 2) +2"]
}

test "a word's first match is kept in place of an earlier repeat of another" {
  index = Index(node("product", "red red red", [node("note", "red"), node("note", "wool wool")]))
  expect red_wool(index, Options { matches_shown: 2 })
    == ["0 product#0 red@0 [2 note#1 wool@0] (1, 2) +4"]
  expect red_wool(index, Options { matches_shown: 3 })
    == ["0 product#0 red@0 red@1 [2 note#1 wool@0] (1, 2) +3"]
  expect red_wool(index, Options { matches_shown: 5 })
    == ["0 product#0 red@0 red@1 red@2 [1 note#0 red@0] [2 note#1 wool@0] (1, 2) +1"]
}

test "each word is still shown once if the number is too small for that" {
  index = Index(node("product", "red red red wool"))
  expect red_wool(index, Options { matches_shown: each(0, 1, 2) })
    == ["0 product#0 red@0 wool@3 (0, 2) +2"]
}
