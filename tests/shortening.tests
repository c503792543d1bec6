// Worked examples of showing only a few matches of each answer.
import treesearch { Borrowed, Branch, FullAnswer, Index, Node, Options }

fn node(kind: Str, text: Str, take children: List<Node> = []) -> Node {
  Node { kind, tokens: text.words().map(word => "{word}"), children }
}

fn shop() -> Index {
  Index(node("shop", "", [
    node("aisle", "coats", [  // 1
      node("product", "red wool duffel", [  // 2
        node("colour", "dark red"),
        node("care", "dry clean"),
        node("review", "lovely", [node("line", "red red wool")]),  // 5 and 6
      ]),
      node("product", "cape", [  // 7
        node("colour", "red"),
        node("material", "wool"),
        node("review", "soft wool"),
      ]),
      node("product", "red wool beret"),  // 11
    ]),
  ]))
}

// Writes a tree as its id, each match as word@position, and each child in brackets.
fn outline(branch: Branch) -> Text {
  matches = branch.matches.map(found => " {found.word}@{found.position}").join("")
  children = branch.children.map(child => " [{outline(child)}]").join("")
  "{branch.id}{matches}{children}"
}

// Writes each answer as its tree, its spread and span, and how many matches it leaves out.
fn written(answers: [FullAnswer]) -> List<Text> {
  answers.map(
    answer => "{outline(answer.branch)} ({answer.spread}, {answer.span}) +{answer.left_out}"
  )
}

fn red_wool(index: Index, matches_shown: Size?) -> List<Text> {
  written(index.search_with(["red", "wool"], ["product"], Options { matches_shown }))
}

test "a tree is whole if there's room for all its matches" {
  expect red_wool(shop(), each(6, 1_000_000, 1 << 56, none)) == [
    "2 red@0 wool@1 [3 red@1] [5 [6 red@0 red@1 wool@2]] (0, 2) +0",
    "11 red@0 wool@1 (0, 2) +0",
    "7 [8 red@0] [9 wool@0] [10 wool@1] (2, 2) +0",
  ]
}

test "a node that neither shows a match nor leads to one is left out" {
  expect red_wool(shop(), 3) == [
    "2 red@0 wool@1 [3 red@1] (0, 2) +3",
    "11 red@0 wool@1 (0, 2) +0",
    "7 [8 red@0] [9 wool@0] [10 wool@1] (2, 2) +0",
  ]
}

test "a node may show only some of its matches, and keeps its sibling index" {
  answers = shop().search_with(["red", "wool"], ["product"], Options { matches_shown: 4 })
  expect written(answers)[0] == "2 red@0 wool@1 [3 red@1] [5 [6 red@0]] (0, 2) +2"
  expect answers[0].branch.children.map(child => child.sibling_index) == [0, 2]
}

test "matches that are left out don't pass up to an ancestor, with or without a limit" {
  all: List<Text> = [
    "2 red@0 wool@1 (0, 2) +4",
    "11 red@0 wool@1 (0, 2) +0",
    "7 [8 red@0] [9 wool@0] (2, 2) +1",
  ]

  kinds = each("product", "aisle product").words().list()
  options = Options { matches_shown: 2 }
  expect written(shop().search_with(["red", "wool"], kinds, options)) == all
  expect written(shop().search_with(["red", "wool"], kinds, options, limit: 2)) == all[..2]
}

test "borrowed words are all listed, and don't count toward the number" {
  options = Options { skipped: ["review"], headings: ["aisle"], matches_shown: 2 }
  answers = shop().search_with(["red", "wool", "coats"], ["product"], options)
  expect written(answers)
    == ["2 red@0 wool@1 (0, 2) +1", "11 red@0 wool@1 (0, 2) +0", "7 [8 red@0] [9 wool@0] (2, 2) +0"]

  coats = Borrowed { word: "coats", position: 0, id: 1, kind: "aisle", label: "" }
  expect answers.all(answer => answer.borrowed == [coats])
}

test "spread and span still measure the matches that are left out" {
  index = Index(node("book", "", [
    node("section", "a", [node("para", "b")]),
    node("section", "", [node("para", "a x"), node("para", "b x"), node("para", "a b")]),
  ]))

  expect written(index.search_with(["a", "b"], ["section"], Options { matches_shown: 2 }))
    == ["3 [4 a@0] [5 b@0] (0, 2) +2", "1 a@0 [2 b@0] (1, 2) +0"]
}

test "a word's first match is kept in place of an earlier repeat of another" {
  index = Index(node("product", "red red red", [node("note", "red"), node("note", "wool wool")]))
  expect red_wool(index, 2) == ["0 red@0 [2 wool@0] (1, 2) +4"]
  expect red_wool(index, 3) == ["0 red@0 red@1 [2 wool@0] (1, 2) +3"]
  expect red_wool(index, 5) == ["0 red@0 red@1 red@2 [1 red@0] [2 wool@0] (1, 2) +1"]
}

test "each word is still shown once if the number is too small for that" {
  index = Index(node("product", "red red red wool"))
  expect red_wool(index, each(0, 1, 2)) == ["0 red@0 wool@3 (0, 2) +2"]
}
