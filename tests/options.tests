// Worked examples of a search's options.
import treesearch { Confinement, Index, Node, Options }

fn node(kind: Str, text: Str, take children: List<Node> = []) -> Node {
  Node { kind, label: text, tokens: text.words().map(word => "{word}"), children }
}

fn shop() -> Index {
  Index(node("shop", "", [
    node("dept", "women", [  // 1
      node("aisle", "wool coats", [  // 2
        node("product", "duffel", [  // 3
          node("colour", "red"),
          node("review", "warm and light"),
          node("material", "boiled wool"),
        ]),
        node("product", "parka", [  // 7
          node("colour", "navy"),
          node("review", "great", [node("line", "suits my red wool hat")]),
        ]),
        node("product", "red cape"),  // 11
      ]),
      node("aisle", "hats", [node("product", "red wool beret for coats")]),  // 12 and 13
    ]),
  ]))
}

// Writes each answer as its id, and then its spread and span.
fn found(
  index: Index,
  query: Str,
  kinds: Str,
  options: Options,
  limit: Size? = none,
) -> List<Text> {
  index.search_with(query.words().list(), kinds.words().list(), options, limit)
    .map(answer => "{answer.branch.id} ({answer.spread}, {answer.span})")
}

fn red_wool(options: Options) -> List<Text> { found(shop(), "red wool", "product", options) }

test "no word counts in or below a skipped kind" {
  expect red_wool(Options {}) == ["7 (0, 2)", "13 (0, 2)", "3 (2, 6)"]
  expect red_wool(Options { skipped: ["review"] }) == ["13 (0, 2)", "3 (2, 6)"]
  expect red_wool(Options { skipped: ["review", "absent", "review"] }) == ["13 (0, 2)", "3 (2, 6)"]
  expect red_wool(Options { skipped: ["shop"] }) == []
}

test "ids and sibling indexes stay those of the whole document" {
  answers = shop().search_with(["red", "wool"], ["product"], Options { skipped: ["review"] })
  expect answers[1].branch.children.map(child => (child.id, child.sibling_index))
    == [(4, 0), (6, 2)]
}

test "a skipped node doesn't answer, even if its kind is permitted" {
  expect found(shop(), "red wool", "product review line", Options { skipped: ["review"] })
    == ["13 (0, 2)", "3 (2, 6)"]
}

fn confine(word: Str, kinds: Str) -> Confinement {
  Confinement { word, kinds: kinds.words().map(kind => "{kind}") }
}

test "a confined word only counts in or below its kinds" {
  expect red_wool(Options { confined: [confine("red", "colour")] }) == ["3 (2, 6)"]
  expect red_wool(Options { confined: [confine("red", "colour absent colour")] }) == ["3 (2, 6)"]
  expect red_wool(Options { confined: [confine("red", "colour review")] })
    == ["7 (0, 2)", "3 (2, 6)"]
  expect red_wool(Options { confined: [confine("red", "")] }) == []
}

test "the kind that a word is confined to may be above the answer" {
  expect red_wool(Options { confined: [confine("red", "dept")] }) == red_wool(Options {})
}

test "confining a word that isn't in the query does nothing" {
  expect red_wool(Options { confined: [confine("navy", each("colour", ""))] })
    == red_wool(Options {})
}

test "a word that's confined twice has both lists" {
  expect red_wool(Options { confined: [confine("red", "colour"), confine("red", "review")] })
    == ["7 (0, 2)", "3 (2, 6)"]
  expect red_wool(Options { confined: [confine("red", "colour"), confine("red", "")] })
    == ["3 (2, 6)"]
}

test "skipping wins over confining" {
  expect red_wool(Options { skipped: ["review"], confined: [confine("red", "colour review")] })
    == ["3 (2, 6)"]
  expect red_wool(Options { skipped: ["review"], confined: [confine("red", "line")] }) == []
}

test "an occurrence that doesn't count is no match, but lengthens a span" {
  index =
    Index(node("item", "", [node("colour", "red"), node("review", "red"), node("note", "wool")]))
  options = each(Options { skipped: ["review"] }, Options { confined: [confine("red", "colour")] })
  expect found(index, "red wool", "item", options) == ["0 (2, 3)"]
}
