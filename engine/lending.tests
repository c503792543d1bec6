import ./tree { Node, flatten }

test "a word comes from its first place in the nearest heading above" {
  leaf = Node { kind: "leaf" }
  inner = Node { kind: "heading", children: [leaf] }
  outer = Node { kind: "heading", children: [inner, leaf] }
  flat = flatten(Node { kind: "root", children: [outer, leaf] }).0
  offers = [
    Hit { node: 1, position: 3, word: 0 },
    Hit { node: 1, position: 4, word: 1 },
    Hit { node: 2, position: 5, word: 0 },
    Hit { node: 2, position: 6, word: 0 },
  ]

  lenders = Lenders(flat, offers, word_count: 3)

  // Each node has the position that it's lent, or a dash.
  for word, expected in ["--353-", "--444-", "------"] {
    lent: List<Text> = List.filled_by(6, node => if lenders.best_offer(node, word) is some(best) {
      "{best.position}"
    } else {
      "-"
    })

    expect lent.join("") == expected
  }
}
