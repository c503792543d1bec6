fn sample() -> Tree {
  shelf = Node { kind: "shelf", children: [Node { kind: "book" }, Node { kind: "map" }] }
  flatten(Node { kind: "shop", children: [shelf, Node { kind: "till" }] }).0
}

test "nodes are numbered in document order, and a branch is a range of ids" {
  nodes = sample().nodes
  expect nodes.map(node => node.kind) == ["shop", "shelf", "book", "map", "till"]
  expect nodes.map(node => node.parent) == [0, 0, 1, 1, 0]
  expect nodes.map(node => node.end) == [5, 4, 3, 4, 5]
}

test "a path says which child to take at each level" {
  tree = sample()
  expect tree.path_to(0) == []
  expect tree.path_to(3) == [0, 1]
  expect tree.path_to(4) == [1]
}

test "tokens are listed by their node's id" {
  root = Node {
    kind: "shop",
    tokens: ["open"],
    children: [Node { kind: "till", tokens: ["a", "b"] }],
  }

  expect flatten(root).1.map(tokens => tokens.join(" ")) == ["open", "a b"]
}
