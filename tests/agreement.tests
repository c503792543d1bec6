// Compares the package with the model, on many small documents.
import random
import treesearch { Answer, Branch, Confinement, FullAnswer, Index, Node, Options }
import ./model

// Checks one search against the model, and then each way to vary it against that search.
fn expect_agreement(root: Node, words: [Str], kinds: [Str], options: Options = Options {}) {
  index = Index(root)
  expect_as_in_model(root, index, words, kinds, options)
  expect_limits_keep_the_start(index, words, kinds, options)
  expect_shortening_as_in_model(index, words, kinds, options)
  if options == Options {} { expect_plain_search_agrees(index, words, kinds) }
}

fn expect_as_in_model(root: Node, index: Index, words: [Str], kinds: [Str], options: Options) {
  nodes = model.blanked(model.locate(root), options)
  expected = model.answers(nodes, words, kinds, options.headings).sorted_by(
    answer => (
      answer.borrowed.size,
      model.spread(answer, answer.held),
      model.span(nodes, answer, answer.held),
    )
  )
  found = index.search_with(words, kinds, options)
  expect found.map(answer => index.path_to(answer.branch.id)) == expected.map(answer => answer.path)
  for at, answer in expected {
    expect rows_of(found[at].branch, answer.path) == model.pruned(nodes, answer, words)
    expect found[at].left_out == 0
    expect found[at].borrowed == answer.borrowed
    expect found[at].spread == model.spread(answer, answer.held)
    expect found[at].span == model.span(nodes, answer, answer.held)
  }
}

fn expect_limits_keep_the_start(index: Index, words: [Str], kinds: [Str], options: Options) {
  all = index.search_with(words, kinds, options)
  for limit in 0..=all.size + 1 {
    expect index.search_with(words, kinds, options, limit) == all.first_items(limit)
  }
}

// Tries each `matches_shown` until there's room to spare, at every limit.
fn expect_shortening_as_in_model(index: Index, words: [Str], kinds: [Str], options: Options) {
  whole = index.search_with(words, kinds, options)
  for wanted in 0..=(whole.map(answer => match_count(answer.branch)).max() else 0) + 1 {
    shortening = Options { ..options, matches_shown: wanted }
    found = index.search_with(words, kinds, shortening)
    expect found.size == whole.size
    for at, answer in found {
      branch = whole[at].branch
      expect answer.branch.id == branch.id
      expect FullAnswer { ..answer, branch, left_out: 0 } == whole[at]
      expect rows_of(answer.branch, []) == model.shortened(rows_of(branch, []), wanted)
      expect match_count(answer.branch) + answer.left_out == match_count(branch)
    }

    expect_limits_keep_the_start(index, words, kinds, shortening)
  }
}

// `search` gives what `search_with` does with no options, at every limit.
fn expect_plain_search_agrees(index: Index, words: [Str], kinds: [Str]) {
  all = index.search_with(words, kinds, Options {})
    .map(full => Answer { branch: full.branch, spread: full.spread, span: full.span })
  expect index.search(words, kinds) == all
  for limit in 0..=all.size + 1 {
    expect index.search(words, kinds, limit) == all.first_items(limit)
  }
}

fn match_count(branch: Branch) -> Int { model.match_count(rows_of(branch, [])) }

fn rows_of(branch: Branch, path: [Size]) -> List<model.Row> {
  matches: List<(Text, Int)> = branch.matches.map(found => (found.word, Int(found.position)))
  var rows: List<model.Row> = [
    model.Row { path: copy path, kind: branch.kind, label: branch.label, matches },
  ]
  for child in branch.children { rows.append(rows_of(child, path + [child.sibling_index])) }
  rows
}

// Each node after the root goes under the previous node or one of its ancestors, so any shape can
// be made. `depths` has the root's 0 too.
fn tree_of(nodes: [Node], depths: [Size]) -> Node {
  var root = nodes[0], start = 1
  while start < nodes.size {
    var end = start + 1
    while end < nodes.size and depths[end] > depths[start] { end += 1 }
    root.children.push(tree_of(nodes[start..end], depths[start..end]))
    start = end
  }

  root
}

const shapes_of_four: List<List<Size>> = [
  [0, 1, 1, 1],
  [0, 1, 1, 2],
  [0, 1, 2, 1],
  [0, 1, 2, 2],
  [0, 1, 2, 3],
]

const token_sets: List<List<Text>> = [[], ["a"], ["b"], ["a", "b"]]

test "every tree of four nodes, two kinds and two words" {
  for depths in shapes_of_four {
    // Each node takes three bits of the number: one for its kind, and two for its tokens.
    for number in 0..1 << 12 {
      nodes = List.filled_by(4, at => {
        bits = (number >> (3 * at)) & 7
        Node { kind: if bits < 4 { "item" } else { "note" }, tokens: token_sets[bits % 4] }
      })

      expect_agreement(tree_of(nodes, depths), ["a", "b"], ["item"])
    }
  }
}

const vocabulary: List<Str> = ["a", "b", "c", "d", "e"]
const all_kinds: List<Str> = ["aisle", "item", "note"]

fn picks(edit rng: random.Rng, from_list: [Str], count: Size) -> List<Text> {
  List.filled_by(count, _ => "{from_list[rng.below(from_list.size)]}")
}

fn random_tree(edit rng: random.Rng) -> Node {
  // These vary from tree to tree, so that some are deep, some bushy, and some have few words.
  steepness = rng.below(4)
  most_tokens = 1 + rng.below(3)
  var nodes = List<Node>(), depths: List<Size> = [0]
  for at in 0..1 + rng.below(40) {
    tokens = picks(edit rng, vocabulary, rng.below(most_tokens + 1))
    nodes.push(Node { kind: all_kinds[rng.below(all_kinds.size)], label: "#{at}", tokens })
    depths.push(
      if rng.below(4) < steepness { depths[at] + 1 } else { 1 + rng.below(depths[at] + 1) }
    )
  }

  tree_of(nodes, depths)
}

test "each id leads to its own node, even one that no query finds" (root: Node) {
  index = Index(root)
  for id, node in model.locate(root) { expect index.path_to(id) == node.path }
}

test "random trees and queries" (seed: u32) {
  var rng = random.new(seed)
  root = random_tree(edit rng)
  for word_count in 0..=5 {
    words = picks(edit rng, vocabulary, word_count)
    kinds = picks(edit rng, all_kinds, 1 + rng.below(3))
    expect_agreement(root, words, kinds)
  }
}

fn random_options(edit rng: random.Rng) -> Options {
  kinds = all_kinds + ["absent"]
  Options {
    skipped: picks(edit rng, kinds, rng.below(2) * rng.below(3)),
    confined: picks(edit rng, vocabulary, rng.below(2) * rng.below(6))
      .map(word => Confinement { word, kinds: picks(edit rng, kinds, rng.below(3)) }),
    headings: picks(edit rng, kinds, rng.below(5)),
  }
}

test "random trees, queries and options" (seed: u32) {
  var rng = random.new(seed)
  root = random_tree(edit rng)
  for word_count in 0..=5 {
    words = picks(edit rng, vocabulary, word_count)
    kinds = picks(edit rng, all_kinds, 1 + rng.below(3))
    expect_agreement(root, words, kinds, random_options(edit rng))
  }
}

// The trees above are so full of words that their answers are seldom more than a few edges wide.
test "random trees whose words are far apart" (seed: u32) {
  var rng = random.new(seed)
  var nodes = List.filled(80, Node { kind: "note", tokens: ["filler"] }), depths: List<Size> = [0]
  for at in 1..nodes.size {
    depths.push(max(1, depths[at - 1] + 1 - rng.below(2) * rng.below(5)))
  }

  nodes[0].kind = "item"
  for word in vocabulary {
    for _ in 0..=rng.below(3) { nodes[rng.below(nodes.size)].tokens.push(word) }
  }

  root = tree_of(nodes, depths)
  for word_count in 2..=5 { expect_agreement(root, vocabulary[..word_count], ["item"]) }
}

// The last two are the same letter, composed and decomposed.
const odd_texts: List<Text> = ["", " ", "a", "A", "a b", "\u{e9}", "e\u{301}"]

test "tokens and kinds that are empty, or nearly alike, only match themselves" {
  children = odd_texts.map(text => Node { kind: text, tokens: [text, "filler", text] })
  root = Node { kind: "item", children }
  for word in odd_texts {
    for other in odd_texts { expect_agreement(root, [word, other], ["item", word]) }
  }
}
