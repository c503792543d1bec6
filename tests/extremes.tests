// Shapes that generated tests don't reach.
import treesearch { Index, Node }

// Returns `depth` nodes, one inside the other, with `bottom` inside the last.
fn chain(depth: Size, link: Node, take bottom: Node) -> Node {
  var root = bottom
  for _ in 0..depth { root = Node { ..link, children: [root] } }
  root
}

test "an answer can be 100,000 levels deep" {
  links = chain(99_999, Node { kind: "link" }, Node { kind: "note", tokens: ["wool"] })
  index = Index(Node { kind: "item", tokens: ["red"], children: [links] })
  answers = index.search(["red", "wool"], ["item"])
  expect answers.map(answer => (answer.spread, answer.span)) == [(100_000, 2)]
  expect index.path_to(100_000).size == 100_000
}

test "each of 100,000 nested nodes can answer" {
  item = Node { kind: "item", tokens: ["red", "wool"] }
  answers = Index(chain(99_999, item, item)).search(["red", "wool"], ["item"])
  expect answers.map(answer => answer.branch.id) == List.filled_by(100_000, id => id)
  expect answers.all(answer => answer.branch.children.is_empty())
}

test "a query can have more words than fit in a bit mask" {
  words: List<Text> = List.filled_by(300, number => "word{number}")
  notes = words.map(word => Node { kind: "note", tokens: [word] })
  complete = Node { kind: "item", children: notes }
  one_short = Node { kind: "item", children: copy notes[..299] }
  answers = Index(Node { kind: "shop", children: [one_short, complete] }).search(words, ["item"])
  expect answers.map(answer => (answer.branch.sibling_index, answer.spread, answer.span))
    == [(1, 2, 300)]
}

// If each child took a pass over its siblings, this would run out of time.
test "an answer can have 300,000 children" {
  note = Node { kind: "note", tokens: ["red"] }
  index = Index(Node { kind: "item", tokens: ["wool"], children: List.filled(300_000, note) })
  answers = index.search(["red", "wool"], ["item"])
  expect answers.map(answer => (answer.spread, answer.span)) == [(1, 2)]
  expect answers[0].branch.children.map(child => child.sibling_index)
    == List.filled_by(300_000, at => at)
}

test "each of 100,000 siblings can answer" {
  item = Node { kind: "item", tokens: ["red", "wool"] }
  index = Index(Node { kind: "item", children: List.filled(100_000, item) })
  answers = index.search(["red", "wool"], ["item"])
  expect answers.map(answer => index.path_to(answer.branch.id))
    == List<List<Size>>.filled_by(100_000, at => [at])
}

test "a node can have 100,000 matches" {
  var tokens = List<Text>.filled(99_999, "red")
  tokens.push("wool")
  answers = Index(Node { kind: "item", tokens }).search(["red", "wool"], ["item"])
  expect answers.map(answer => (answer.spread, answer.span)) == [(0, 2)]
  expect answers[0].branch.matches.map(found => found.position) == List.filled_by(100_000, at => at)
}

// If each search read the whole document, this would run out of time.
test "each of 100,000 nodes is found by its own word" {
  words: List<Text> = List.filled_by(100_000, number => "word{number}")
  items = words.map(word => Node { kind: "item", tokens: [word] })
  index = Index(Node { kind: "shop", children: items })
  for at, word in words {
    expect index.search([word], ["item"]).map(answer => answer.branch.sibling_index) == [at]
  }
}
