// Times the package on a catalog of a million nodes, and on a chain that's a million deep.
import random
import treesearch { Confinement, Index, Node, Options }

// Low-numbered words are far commoner than the rest, as in real text.
fn random_tokens(edit rng: random.Rng) -> List<Text> {
  List.filled_by(5, _ => "w{rng.below(1 << rng.below(17))}")
}

fn catalog() -> Node {
  var rng = random.new(1), root = Node { kind: "shop" }
  for _ in 0..1_000 {
    var aisle = Node { kind: "aisle" }
    for _ in 0..100 {
      details = List.filled_by(9, _ => Node { kind: "detail", tokens: random_tokens(edit rng) })
      aisle.children.push(Node {
        kind: "product",
        tokens: random_tokens(edit rng),
        children: details,
      })
    }

    root.children.push(aisle)
  }

  root
}

fn chain() -> Node {
  var root = Node { kind: "product", tokens: ["w0"] }
  for _ in 0..1_000_000 {
    root = Node { kind: "product", tokens: ["w1"], children: [root] }
  }

  Node { kind: "product", tokens: ["w2"], children: [root] }
}

fn timed_index(title: Str, root: Node) -> Index {
  start = Clock.monotonic()
  index = Index(root)
  Console.print("{title}: indexed in {Clock.monotonic() - start}")
  index
}

fn time_search(index: Index, title: Str, words: [Str], limit: Size? = none) {
  start = Clock.monotonic()
  answers = index.search(words, ["shop", "aisle", "product"], limit)
  Console.print("  {title}: {answers.size} answers in {Clock.monotonic() - start}")
}

fn time_options(index: Index, title: Str, words: [Str]) {
  options = Options {
    skipped: ["review"],
    confined: words.map(word => Confinement { word, kinds: ["product"] }),
    headings: ["product"],
  }

  start = Clock.monotonic()
  answers = index.search_with(words, ["product", "detail"], options)
  Console.print(
    "  {title}, with three options: {answers.size} answers in {Clock.monotonic() - start}"
  )
}

fn time_shortened(index: Index, title: Str, words: [Str], wanted: Size) {
  start = Clock.monotonic()
  answers = index.search_with(words, ["product"], Options { matches_shown: wanted })
  Console.print(
    "  {title}, showing {wanted}: {answers.size} answers in {Clock.monotonic() - start}"
  )
}

fn main() {
  wide = timed_index("catalog", catalog())
  time_search(wide, "two rare words", ["w9000", "w9001"])
  time_search(wide, "two middling words", ["w100", "w101"])
  time_search(wide, "a rare word and the commonest", ["w9000", "w0"])
  time_search(wide, "the two commonest words", ["w0", "w1"])
  time_search(wide, "the same, best ten", ["w0", "w1"], limit: 10)
  many: List<Text> = List.filled_by(1_000, number => "w{number}")
  time_search(wide, "the thousand commonest words", many)
  time_options(wide, "two rare words", ["w9000", "w9001"])
  time_options(wide, "the two commonest words", ["w0", "w1"])
  time_options(wide, "the thousand commonest words", many)
  time_shortened(wide, "the two commonest words", ["w0", "w1"], 3)

  deep = timed_index("chain", chain())
  time_search(deep, "words at its two ends", ["w0", "w2"])
  time_search(deep, "a word at each level", ["w1"])
  time_options(deep, "that word and the top one", ["w1", "w2"])
  for wanted in [0, 500_000, 1_000_000] {
    time_shortened(deep, "all three words", ["w0", "w1", "w2"], wanted)
  }
}
