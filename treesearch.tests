// Worked examples of a search with no options.
import ./tests/helpers { node, outline }

fn paths_found(root: Node, query: Str, kinds: Str) -> List<List<Size>> {
  index = Index(root)
  index.search(query.words().list(), kinds.words().list())
    .map(answer => index.path_to(answer.branch.id))
}

test "words in neighboring nodes are found at the tightest branch around them" {
  coat = node("item", "", [node("note", "red"), node("note", "wool")])
  root = node("shop", "", [node("aisle", "", [node("item", "red"), coat])])
  expect paths_found(root, "red wool", "shop aisle item note") == [[0, 1]]
}

test "a branch of another kind passes its words up to the nearest permitted ancestor" {
  root = node("shop", "", [node("item", "", [node("note", "red wool")])])
  expect paths_found(root, "red wool", "shop item") == [[0]]
  expect paths_found(root, "red wool", "shop") == [[]]
  expect paths_found(root, "red wool", "aisle") == []
}

test "an ancestor needs every word outside its answering descendants" {
  coat = node("item", "red wool")
  expect paths_found(node("shop", "red", [coat]), "red wool", "shop item") == [[0]]
  expect paths_found(node("shop", "red", [coat, node("item", "wool")]), "red wool", "shop item")
    == [[0], []]
}

test "all of an answering descendant is set aside, even the occurrences that it could spare" {
  coat = node("item", "red wool", [node("note", "wool")])
  expect paths_found(node("shop", "red", [coat]), "red wool", "shop item") == [[0]]
}

test "a descendant that has every word but doesn't answer isn't set aside" {
  aisle = node("aisle", "", [node("item", "red wool"), node("note", "wool")])
  expect paths_found(node("shop", "red", [aisle]), "red wool", "shop item") == [[0, 0], []]
}

test "odd queries" {
  root = node("item", "red wool")
  expect paths_found(root, "red red", "item item") == [[]]
  expect paths_found(root, "red silk", "item") == []
  expect paths_found(root, "Red", "item") == []
  expect paths_found(root, "", "item") == []
  expect paths_found(root, "red", "") == []
}

fn outlines(root: Node, query: Str, kinds: Str) -> List<Text> {
  Index(root)
    .search(query.words().list(), kinds.words().list())
    .map(answer => outline(answer.branch))
}

test "a pruned tree has the matches and what connects them, in their original order" {
  fabric = node("list", "made of", [node("note", "silk"), node("note", "wool on wool")])
  coat = node("item", "coat", [node("note", "new"), fabric, node("note", "dark red")])
  expect outlines(coat, "red wool", "item")
    == ["0 item#0 [2 list#1 [4 note#1 wool@0 wool@2]] [5 note#2 red@1]"]
}

test "an ancestor's pruned tree leaves out its answering descendants" {
  aisle = node("aisle", "", [node("item", "red wool")])
  root = node("shop", "wool", [aisle, node("item", "red")])
  expect outlines(root, "red wool", "shop item")
    == ["2 item#0 red@0 wool@1", "0 shop#0 wool@0 [3 item#1 red@0]"]
}

fn ranking(items: List<Node>) -> List<(Size, Size)> {
  answers = Index(node("shop", "", items)).search(["red", "wool"], ["item"])
  answers.map(answer => (answer.branch.sibling_index, answer.spread))
}

test "the answer whose words are fewer edges apart comes first" {
  cousins = node("item", "", [node("list", "", [node("note", "red")]), node("note", "wool")])
  siblings = node("item", "", [node("note", "red"), node("note", "wool")])
  parent_and_child = node("item", "red", [node("note", "wool")])
  expect ranking([cousins, siblings, parent_and_child, node("item", "red wool"), siblings])
    == [(3, 0), (2, 1), (1, 2), (4, 2), (0, 3)]
}

test "words that are close count as close however deep they are, and whatever other matches there are" {
  deep = node("list", "", [node("list", "", [node("note", "red", [node("note", "wool")])])])
  expect ranking([node("item", "", [node("note", "red"), node("note", "wool"), deep])]) == [(0, 1)]
}

test "among equal spreads, the answer with fewer tokens between its words comes first" {
  root = node("shop", "", [
    node("item", "red silk with a wool lining"),
    node("item", "", [node("note", "red"), node("note", "warm and soft"), node("note", "wool")]),
    node("item", "", [node("note", "dark red"), node("note", "wool coat")]),
    node("item", "red hat of soft wool red"),
  ])

  answers = Index(root).search(["red", "wool"], ["item"])
  expect answers.map(answer => (answer.branch.sibling_index, answer.spread, answer.span))
    == [(3, 0, 2), (0, 0, 5), (2, 2, 2), (1, 2, 5)]
}

test "a set-aside branch lengthens its ancestor's span, and lends it no matches" {
  root = node("shop", "red", [node("item", "wool and red"), node("note", "wool")])
  answers = Index(root).search(["red", "wool"], ["shop", "item"])
  expect answers.map(answer => (answer.branch.id, answer.span)) == [(1, 3), (0, 5)]
}

test "a limit keeps the best answers, and those that it drops are still set aside" {
  far = node("item", "", [node("note", "red"), node("note", "wool")])
  index = Index(node("shop", "", [far, node("item", "red wool"), far]))
  all = index.search(["red", "wool"], ["shop", "item"])
  expect all.map(answer => answer.branch.sibling_index) == [1, 0, 2]
  limit = each(0..=4)
  expect index.search(["red", "wool"], ["shop", "item"], limit) == all.first_items(limit)
}

test "a limit that falls among equal spreads keeps the shortest spans, and then the earliest" {
  items = ["red and soft wool", "red soft wool", "red wool", "wool red"]
  index = Index(node("shop", "", items.map(words => node("item", words))))
  limit = each(0..=5)
  kept = index.search(["red", "wool"], ["item"], limit)
  expect kept.map(answer => answer.branch.sibling_index) == [2, 3, 1, 0].first_items(limit)
}

test "an ancestor that a limit keeps shows nothing of a descendant that it drops" {
  far = node("item", "", [node("note", "red"), node("note", "wool")])
  index = Index(node("shop", "red wool", [far]))
  kept = index.search(["red", "wool"], ["shop", "item"], limit: 1)
  expect kept.map(answer => outline(answer.branch)) == ["0 shop#0 red@0 wool@1"]
}
