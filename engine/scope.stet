// Decides which occurrences of a query's words count.
import ./paths { leads_to_hit, walk_back }
import ./postings { Hit, are_distinct, are_in_order }
import ./tree { NodeId, Tree }

// Where a search's words count, and which nodes lend them.
pub data Options {
  // No word counts in a node of one of these kinds, or anywhere below one.
  skipped: List<Text> = [],
  // Skipping wins over these. A word that's confined twice has both lists of kinds.
  confined: List<Confinement> = [],
  // A node of one of these kinds lends the words that count among its own tokens to every node
  // below it.
  headings: List<Text> = [],
}

// The word only counts in a node of one of the kinds, or anywhere below one.
pub data Confinement { word: Text, kinds: List<Text> }

// Whether a node is of one of the kinds, or is anywhere below one that is.
pub spec fn is_inside(tree: Tree, node: Int, kinds: [Text]) -> Bool {
  any top in 0..tree.nodes.size {
    tree.is_within(node, top) and kinds.has(tree.nodes[top].kind)
  }
}

// Whether an occurrence of the word in this node counts.
pub spec fn counts(tree: Tree, options: Options, node: Int, word: Str) -> Bool {
  not is_inside(tree, node, options.skipped)
    and (not is_confined(options.confined, word)
      or any rule in options.confined { rule.word == word and is_inside(tree, node, rule.kinds) })
}

pub spec fn is_confined(rules: [Confinement], word: Str) -> Bool {
  any rule in rules { rule.word == word }
}

// Returns the hits that count. It only visits the paths that lead to the hits.
pub fn hits_that_count(
  tree: Tree,
  take hits: List<Hit>,
  words: [Str],
  options: Options,
) -> List<Hit> {
  proved require are_in_order(hits) and are_distinct(words)
  proved require every hit in hits { hit.node < tree.nodes.size and hit.word < words.size }
  claim are_in_order(result)
  claim every hit: Hit {
    result.has(hit) == ((old hits).has(hit) and counts(tree, options, hit.node, words[hit.word]))
  }

  if options.skipped.is_empty() and options.confined.is_empty() { return hits }

  skipped = Set.of(options.skipped)
  (is_free, admitted_by) = tabulate(options.confined, words)

  // The walk is in document order, so it's inside a branch until it reaches that branch's end.
  var skipped_until = 0, admitted_until = List.filled(words.size, 0)
  var kept = List<Hit>()
  for stop in reverse walk_back(tree, 0, hits) {
    node = tree.nodes[stop.node]
    if skipped.has(node.kind) { skipped_until = max(skipped_until, node.end) }
    if admitted_by.get(node.kind) is some(admitted) {
      for word in admitted { admitted_until[word] = max(admitted_until[word], node.end) }
    }

    if stop.node < skipped_until { continue }

    for hit in stop.hits {
      if is_free[hit.word] or stop.node < admitted_until[hit.word] { kept.push(hit) }
    }
  }

  kept
}

// Returns which of the words aren't confined, and which are confined to each kind. That lets a node
// be judged by one lookup, however long the rules are.
fn tabulate(rules: [Confinement], words: [Str]) -> (List<Bool>, Map<Text, Set<Size>>) {
  numbers = Set.of(words)
  var is_free = List.filled(words.size, true), admitted_by = Map<Text, Set<Size>>()
  for rule in rules {
    word = numbers.position(rule.word) else continue
    is_free[word] = false
    for kind in rule.kinds { admitted_by.get_or_insert(kind, Set()).add(word) }
  }

  (is_free, admitted_by)
}
