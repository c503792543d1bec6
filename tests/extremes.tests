// Shapes that generated tests don't reach.
import treesearch { Borrowed, Branch, Confinement, Index, Node, NodeId, Options }

// Returns `depth` nodes, one inside the other, with `bottom` inside the last.
fn chain(depth: Size, link: Node, take bottom: Node) -> Node {
  var root = bottom
  for _ in 0..depth { root = Node { ..link, children: [root] } }
  root
}

test "an answer can be 100,000 levels deep" {
  links = chain(99_999, Node { kind: "link" }, Node { kind: "note", tokens: ["wool"] })
  index = Index(Node { kind: "item", tokens: ["red"], children: [links] })
  answers = index.search(["red", "wool"], ["item"])
  expect answers.map(answer => (answer.spread, answer.span)) == [(100_000, 2)]
  expect index.path_to(100_000).size == 100_000
}

test "each of 100,000 nested nodes can answer" {
  item = Node { kind: "item", tokens: ["red", "wool"] }
  answers = Index(chain(99_999, item, item)).search(["red", "wool"], ["item"])
  expect answers.map(answer => answer.branch.id) == List.filled_by(100_000, id => id)
  expect answers.all(answer => answer.branch.children.is_empty())
}

test "a query can have more words than fit in a bit mask" {
  words: List<Text> = List.filled_by(300, number => "word{number}")
  notes = words.map(word => Node { kind: "note", tokens: [word] })
  complete = Node { kind: "item", children: notes }
  one_short = Node { kind: "item", children: copy notes[..299] }
  answers = Index(Node { kind: "shop", children: [one_short, complete] }).search(words, ["item"])
  expect answers.map(answer => (answer.branch.sibling_index, answer.spread, answer.span))
    == [(1, 2, 300)]
}

// If each child took a pass over its siblings, this would run out of time.
test "an answer can have 300,000 children" {
  note = Node { kind: "note", tokens: ["red"] }
  index = Index(Node { kind: "item", tokens: ["wool"], children: List.filled(300_000, note) })
  answers = index.search(["red", "wool"], ["item"])
  expect answers.map(answer => (answer.spread, answer.span)) == [(1, 2)]
  expect answers[0].branch.children.map(child => child.sibling_index)
    == List.filled_by(300_000, at => at)
}

test "each of 100,000 siblings can answer" {
  item = Node { kind: "item", tokens: ["red", "wool"] }
  index = Index(Node { kind: "item", children: List.filled(100_000, item) })
  answers = index.search(["red", "wool"], ["item"])
  expect answers.map(answer => index.path_to(answer.branch.id))
    == List<List<Size>>.filled_by(100_000, at => [at])
}

test "a node can have 100,000 matches" {
  var tokens = List<Text>.filled(99_999, "red")
  tokens.push("wool")
  answers = Index(Node { kind: "item", tokens }).search(["red", "wool"], ["item"])
  expect answers.map(answer => (answer.spread, answer.span)) == [(0, 2)]
  expect answers[0].branch.matches.map(found => found.position) == List.filled_by(100_000, at => at)
}

// If each search read the whole document, this would run out of time.
test "each of 100,000 nodes is found by its own word" {
  words: List<Text> = List.filled_by(100_000, number => "word{number}")
  items = words.map(word => Node { kind: "item", tokens: [word] })
  index = Index(Node { kind: "shop", children: items })
  for at, word in words {
    expect index.search([word], ["item"]).map(answer => answer.branch.sibling_index) == [at]
  }
}

test "each of a million nested headings can borrow from the top one" {
  set_time_limit(120s)
  step = Node { kind: "section", tokens: ["step"] }
  index = Index(Node { kind: "section", tokens: ["top"], children: [chain(999_999, step, step)] })
  options = Options {
    skipped: ["review"],
    confined: [Confinement { word: "step", kinds: ["section"] }],
    headings: ["section"],
  }

  answers = index.search_with(["top", "step"], ["section"], options)
  top = Borrowed { word: "top", position: 0, id: 0, kind: "section", label: "" }
  expect answers.size == 1_000_000
  for at, answer in answers {
    expect (answer.branch.id, answer.spread, answer.span) == (at + 1, 0, 1)
      and answer.borrowed == [top]
  }
}

// If each sibling looked through those headings, or the aisle's tokens, this would run out of time.
test "200,000 siblings can borrow from a long heading, past as many that aren't above them" {
  aisle = Node { kind: "aisle", tokens: ["coats"] }
  var children: List<Node> = [chain(199_999, aisle, aisle)]
  children.grow_by(200_000, Node { kind: "item", tokens: ["red"] })
  index = Index(Node { kind: "aisle", tokens: List.filled(200_000, "coats"), children })
  answers = index.search_with(["red", "coats"], ["item"], Options { headings: ["aisle"] })
  coats = Borrowed { word: "coats", position: 0, id: 0, kind: "aisle", label: "" }
  expect answers.size == 200_000 and answers.all(answer => answer.borrowed == [coats])
}

// If each node took a pass over the options, this would run out of time.
test "each option can list 100,000 kinds" {
  kinds: List<Text> = List.filled_by(100_000, number => "kind{number}")
  item = Node { kind: "item", tokens: ["red"] }
  aisles = kinds.map(kind => Node { kind, tokens: ["coats"], children: [item] })
  options = Options {
    skipped: kinds.map(kind => "other {kind}"),
    confined: kinds.map(kind => Confinement { word: "red", kinds: [kind] }),
    headings: kinds,
  }

  index = Index(Node { kind: "shop", children: aisles })
  expect index.search_with(["red", "coats"], ["item"], options).size == 100_000
}

// If the options made each search read the whole document, this would run out of time.
test "each of 100,000 nodes is found by its own word, with every option" {
  words: List<Text> = List.filled_by(100_000, number => "word{number}")
  items = words.map(word => Node { kind: "item", tokens: [word] })
  index = Index(Node { kind: "shop", tokens: ["sale"], children: items })
  matches_shown: Size? = each(0, none)
  for at, word in words {
    options = Options {
      skipped: ["review"],
      confined: [Confinement { word, kinds: ["item"] }],
      headings: ["shop", "item"],
      matches_shown,
    }

    expect index.search_with([word, "sale"], ["item"], options)
        .map(answer => answer.branch.sibling_index)
      == [at]
  }
}

fn last_id(branch: Branch) -> NodeId {
  var last: read Branch = branch
  while last.children.last() is some(child) { last = child }
  last.id
}

test "a tree that's a million deep can be shortened to half" {
  set_time_limit(120s)
  para = Node { kind: "para", tokens: ["a"] }
  index = Index(Node { kind: "book", tokens: ["a", "b"], children: [chain(999_999, para, para)] })
  answers = index.search_with(["a", "b"], ["book"], Options { matches_shown: 500_000 })
  expect answers.map(answer => (answer.branch.id, answer.spread, answer.span, answer.left_out))
    == [(0, 0, 2, 500_002)]
  expect last_id(answers[0].branch) == 499_998
}

// If each match looked through the others for its word, this would run out of time.
test "a tree that's a million wide can be shortened, and keeps a word that only its last child has" {
  set_time_limit(120s)
  var children = List.filled(999_999, Node { kind: "para", tokens: ["a"] })
  children.push(Node { kind: "para", tokens: ["b"] })
  index = Index(Node { kind: "book", children })
  for (wanted, shown) in [(0, 2), (500_000, 500_000)] {
    answers = index.search_with(["a", "b"], ["book"], Options { matches_shown: wanted })
    expect answers.map(answer => (answer.branch.children.size, answer.left_out))
      == [(shown, 1_000_000 - shown)]
    expect last_id(answers[0].branch) == 1_000_000
  }
}
