// Worked examples of a search's options.
import treesearch { Borrowed, Index, Node, Options }
import ./helpers { confine, found, node, red_wool }

fn shop() -> Index {
  coats = node("aisle", "wool coats", [  // 2
    node("product", "duffel", [  // 3
      node("colour", "red"),
      node("review", "warm and light"),
      node("material", "boiled wool"),
    ]),
    node("product", "parka", [  // 7
      node("colour", "navy"),
      node("review", "great", [node("line", "suits my red wool hat")]),
    ]),
    node("product", "red cape"),  // 11
  ])

  Index(node("shop", "", [
    node("dept", "women", [  // 1
      Node { ..coats, label: "Coats" },
      node("aisle", "hats", [node("product", "red wool beret for coats")]),  // 12 and 13
    ]),
  ]))
}

// How the shop's products answer "red wool".
const duffel = "3 product#0 [4 colour#0 red@0] [6 material#2 wool@1] (2, 6)"
const parka = "7 product#1 [9 review#1 [10 line#0 red@2 wool@3]] (0, 2)"
const beret = "13 product#0 red@0 wool@1 (0, 2)"

test "no word counts in or below a skipped kind" {
  expect red_wool(shop()) == [parka, beret, duffel]
  expect red_wool(shop(), Options { skipped: ["review"] }) == [beret, duffel]
  expect red_wool(shop(), Options { skipped: ["review", "absent", "review"] }) == [beret, duffel]
  expect red_wool(shop(), Options { skipped: ["shop"] }) == []
}

test "ids and sibling indexes stay those of the whole document" {
  answers = shop().search_with(["red", "wool"], ["product"], Options { skipped: ["review"] })
  expect answers[1].branch.children.map(child => (child.id, child.sibling_index))
    == [(4, 0), (6, 2)]
}

test "a skipped node doesn't answer, even if its kind is permitted" {
  expect found(shop(), "red wool", "product review line", Options { skipped: ["review"] })
    == [beret, duffel]
}

test "a confined word only counts in or below its kinds" {
  expect red_wool(shop(), Options { confined: [confine("red", "colour")] }) == [duffel]
  expect red_wool(shop(), Options { confined: [confine("red", "colour absent colour")] })
    == [duffel]
  expect red_wool(shop(), Options { confined: [confine("red", "colour review")] })
    == [parka, duffel]
  expect red_wool(shop(), Options { confined: [confine("red", "")] }) == []
}

test "the kind that a word is confined to may be above the answer" {
  expect red_wool(shop(), Options { confined: [confine("red", "dept")] }) == red_wool(shop())
}

test "confining a word that isn't in the query does nothing" {
  expect red_wool(shop(), Options { confined: [confine("navy", each("colour", ""))] })
    == red_wool(shop())
}

test "a word that's confined twice has both lists" {
  colour = confine("red", "colour")
  expect red_wool(shop(), Options { confined: [colour, confine("red", "review")] })
    == [parka, duffel]
  expect red_wool(shop(), Options { confined: [colour, confine("red", "")] }) == [duffel]
}

test "skipping wins over confining" {
  no_reviews = Options { skipped: ["review"] }
  expect red_wool(shop(), Options { ..no_reviews, confined: [confine("red", "colour review")] })
    == [duffel]
  expect red_wool(shop(), Options { ..no_reviews, confined: [confine("red", "line")] }) == []
}

test "an occurrence that doesn't count is no match, but lengthens a span" {
  index =
    Index(node("item", "", [node("colour", "red"), node("review", "red"), node("note", "wool")]))
  options = each(Options { skipped: ["review"] }, Options { confined: [confine("red", "colour")] })
  expect found(index, "red wool", "item", options)
    == ["0 item#0 [1 colour#0 red@0] [3 note#2 wool@0] (2, 3)"]
}

test "answers that borrow fewer words come first, and only their own words are measured" {
  options = Options { skipped: ["review"], headings: ["aisle"] }
  all: List<Text> = [
    "13 product#0 red@0 wool@1 coats@4 (0, 5)",
    "{duffel} coats@2:1",
    "11 product#2 red@0 (0, 1) wool@2:0 coats@2:1",
  ]

  expect found(shop(), "red wool coats", "product", options) == all
  limit = each(0..=4)
  expect found(shop(), "red wool coats", "product", options, limit) == all.first_items(limit)
}

test "an answer needs a match of its own, and one that borrows is set aside" {
  expect found(shop(), "women coats", "aisle product", Options { headings: ["dept", "aisle"] })
    == ["2 aisle#0 coats@1 (0, 1) women@1:0", "13 product#0 coats@4 (0, 1) women@1:0"]
}

test "a heading lends to any number of answers, and may answer too" {
  options = Options { headings: ["aisle"] }
  expect found(shop(), "wool coats", "aisle product", options) == [
    "2 aisle#0 wool@0 coats@1 (0, 2)",
    "13 product#0 wool@1 coats@4 (0, 4)",
    "3 product#0 [6 material#2 wool@1] (0, 1) coats@2:1",
    "7 product#1 [9 review#1 [10 line#0 wool@3]] (0, 1) coats@2:1",
  ]

  answers = shop().search_with(["wool", "coats"], ["aisle", "product"], options)
  expect answers[0].branch.children.is_empty()
  expect answers[2].borrowed
    == [Borrowed { word: "coats", position: 1, id: 2, kind: "aisle", label: "Coats" }]
}

test "a heading only lends the words that count in it" {
  options = Options { headings: ["aisle"] }
  expect found(shop(), "red coats", "aisle product", options) == [
    "13 product#0 red@0 coats@4 (0, 5)",
    "3 product#0 [4 colour#0 red@0] (0, 1) coats@2:1",
    "7 product#1 [9 review#1 [10 line#0 red@2]] (0, 1) coats@2:1",
    "11 product#2 red@0 (0, 1) coats@2:1",
  ]

  confined = Options { ..options, confined: [confine("coats", "product")] }
  expect found(shop(), "red coats", "aisle product", confined)
    == ["13 product#0 red@0 coats@4 (0, 5)"]
}

test "a word comes from the nearest heading above, and not from a heading's children" {
  inner = node("section", "x a a", [node("title", "b d"), node("para", "c")])
  index = Index(node("section", "a b a", [inner]))
  options = Options { headings: ["section", "title"] }
  expect found(index, each("c a b", "c a b a"), "para", options)
    == ["3 para#1 c@0 (0, 1) b@0:1 a@1:1"]
  expect found(index, "c d", "para", options) == []
}

test "a close answer gives way to a permitted node below it that borrows, which ranks lower" {
  index = Index(node("book", "", [
    node("section", "refund", [node("para", "policy")]),                               // 1 and 2
    node("section", "", [node("para", "refund of any fee"), node("para", "policy")]),  // 3 to 5
  ]))

  close = "1 section#0 refund@0 [2 para#0 policy@0] (1, 2)"
  far = "3 section#1 [4 para#0 refund@0] [5 para#1 policy@0] (2, 5)"
  expect found(index, "refund policy", "section para") == [close, far]

  options = Options { headings: ["section"] }
  expect found(index, "refund policy", "section para", options)
    == [far, "2 para#0 policy@0 (0, 1) refund@1:0"]
  expect found(index, "refund policy", "section para", options, limit: 1) == [far]
  expect found(index, "refund policy", "section", options) == [close, far]
}

test "kinds and words in options match exactly, so a misspelled one does nothing" {
  index = Index(node("product", "wool", [node("review", "red")]))
  whole = "0 product#0 wool@0 [1 review#0 red@0] (1, 2)"
  expect red_wool(index) == [whole]
  expect red_wool(index, Options { skipped: ["Review"] }) == [whole]
  expect red_wool(index, Options { confined: [confine("Red", "colour")] }) == [whole]
  expect red_wool(index, Options { skipped: ["review"] }) == []
  expect red_wool(index, Options { confined: [confine("red", "colour")] }) == []
}

fn coats_aisle() -> Index {
  Index(node("aisle", "coats", [
    node("product", "red zip wool wool", [  // 1
      node("review", "coats"),
      node("colour", "red red"),
    ]),
    node("product", "wool coats", [node("colour", "red")]),  // 4 and 5
    node("product", "red wool"),                             // 6
  ]))
}

fn all_four_options(matches_shown: Size) -> Options {
  Options {
    skipped: ["review"],
    confined: [confine("red", "colour")],
    headings: ["aisle"],
    matches_shown,
  }
}

test "all four options work together, and the largest limit is the same as none" {
  limit: Size? = each(none, 1 << 56)
  expect found(coats_aisle(), "red wool coats", "product", all_four_options(3), limit) == [
    "4 product#1 wool@0 coats@1 [5 colour#0 red@0] (1, 3)",
    "1 product#0 wool@2 wool@3 [3 colour#1 red@0] (1, 3) coats@0:0 +1",
  ]
}

test "showing no matches still shows one of each word that isn't borrowed" {
  expect found(coats_aisle(), "red wool coats", "product", all_four_options(0)) == [
    "4 product#1 wool@0 coats@1 [5 colour#0 red@0] (1, 3)",
    "1 product#0 wool@2 [3 colour#1 red@0] (1, 3) coats@0:0 +2",
  ]
}

test "the largest limit is the same as none in a search with no options" {
  answers = coats_aisle().search(["red", "wool"], ["product"], limit: 1 << 56)
  expect answers.map(answer => (answer.branch.id, answer.spread, answer.span))
    == [(6, 0, 2), (1, 0, 3), (4, 1, 3)]
  expect answers == coats_aisle().search(["red", "wool"], ["product"])
  expect found(coats_aisle(), "red wool", "product", limit: 1 << 56) == red_wool(coats_aisle())
}
