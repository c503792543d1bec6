import ./tree { Node, flatten }

test "a word that has no hit isn't measured" {
  note = Node { kind: "note", tokens: ["red", "soft", "wool"] }
  flat = flatten(Node { kind: "item", children: [note, note] }).0
  red = Hit { node: 1, position: 0, word: 1 }
  wool = Hit { node: 2, position: 2, word: 3 }
  expect spread(flat, Choice { node: 0, hits: [red, wool], borrow_count: 3 }, word_count: 5) == 2
  expect span(flat, [red, wool], word_count: 5) == 6
  expect spread(flat, Choice { node: 0, hits: [wool], borrow_count: 4 }, word_count: 5) == 0
  expect span(flat, [wool], word_count: 5) == 1
}
