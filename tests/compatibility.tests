// Callers like these were written before there were options. A new field of Answer, or a new
// parameter of `search`, could stop them from building.
import treesearch { Answer, Index, Node }

fn beret() -> Index { Index(Node { kind: "item", tokens: ["red", "wool"] }) }

test "an Answer can be taken apart and rebuilt from its three fields" {
  answer = beret().search(["red", "wool"], ["item"])[0]
  Answer { branch, spread, span } = answer
  expect Answer { branch, spread, span } == answer
}

fn count_found(search: fn(Index, [Str], [Str], Size?) -> List<Answer>) -> Size {
  search(beret(), ["red"], ["item"], none).size
}

test "search can be passed as a function" { expect count_found(Index.search) == 1 }
