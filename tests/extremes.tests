// Shapes that generated tests don't reach.
import treesearch { Index, Node }

// Returns `depth` nodes, one inside the other, with `bottom` inside the last.
fn chain(depth: Size, link: Node, take bottom: Node) -> Node {
  var root = bottom
  for _ in 0..depth { root = Node { ..link, children: [root] } }
  root
}

test "an answer can be 100,000 levels deep" {
  links = chain(99_999, Node { kind: "link" }, Node { kind: "note", tokens: ["wool"] })
  index = Index(Node { kind: "item", tokens: ["red"], children: [links] })
  answers = index.search(["red", "wool"], ["item"])
  expect answers.map(answer => (answer.spread, answer.span)) == [(100_000, 2)]
  expect index.path_to(100_000).size == 100_000
}

test "each of 100,000 nested nodes can answer" {
  item = Node { kind: "item", tokens: ["red", "wool"] }
  answers = Index(chain(99_999, item, item)).search(["red", "wool"], ["item"])
  expect answers.map(answer => answer.branch.id) == List.filled_by(100_000, id => id)
  expect answers.all(answer => answer.branch.children.is_empty())
}

test "a query can have more words than fit in a bit mask" {
  words: List<Text> = List.filled_by(300, number => "word{number}")
  notes = words.map(word => Node { kind: "note", tokens: [word] })
  complete = Node { kind: "item", children: notes }
  one_short = Node { kind: "item", children: copy notes[..299] }
  answers = Index(Node { kind: "shop", children: [one_short, complete] }).search(words, ["item"])
  expect answers.map(answer => (answer.branch.sibling_index, answer.spread, answer.span))
    == [(1, 2, 300)]
}
