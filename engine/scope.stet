// Decides which occurrences of a query's words count.
part proofs/scope

import ./options { Confinement, Options }
import ./paths { Stop, are_stops_of, each_hit_has_a_stop, walk_back }
import ./postings { Hit, are_distinct, are_in_order }
import ./tree { FlatNode, NodeId, Tree }

// Whether a node is of one of the kinds, or is anywhere below one that is.
pub spec fn is_inside(tree: Tree, node: Int, kinds: [Text]) -> Bool {
  any top in 0..tree.nodes.size {
    tree.is_within(node, top) and kinds.has(tree.nodes[top].kind)
  }
}

// Whether an occurrence of the word in this node counts.
pub spec fn counts(tree: Tree, options: Options, node: Int, word: Str) -> Bool {
  not is_inside(tree, node, options.skipped)
    and (not is_confined(options.confined, word)
      or is_inside(tree, node, kinds_for(options.confined, word)))
}

pub spec fn is_confined(confined: [Confinement], word: Str) -> Bool {
  any confinement in confined { confinement.word == word }
}

// All the kinds that a word is confined to.
pub spec fn kinds_for(confined: [Confinement], word: Str) -> [Text] {
  opaque

  claim every kind: Text { result.has(kind) == confine_to(confined, word, kind) }

  confined
    .filter(confinement => confinement.word == word)
    .flat_map(confinement => confinement.kinds)
}

pub spec fn confine_to(confined: [Confinement], word: Str, kind: Str) -> Bool {
  any confinement in confined { confinement.word == word and confinement.kinds.has(kind) }
}

// Returns the hits that count. It only visits the paths that lead to the hits.
pub fn hits_that_count(
  tree: Tree,
  take hits: List<Hit>,
  words: [Str],
  options: Options,
) -> List<Hit> {
  proved require are_in_order(hits) and are_distinct(words)
  proved require every hit in hits { hit.node < tree.nodes.size and hit.word < words.size }
  claim are_in_order(result)
  claim every hit: Hit {
    result.has(hit) == ((old hits).has(hit) and counts(tree, options, hit.node, words[hit.word]))
  }

  if options.skipped.is_empty() and options.confined.is_empty() { return hits }

  var kept = List<Hit>(), scope = Scope(words, options)
  stops = walk_back(tree, 0, hits)
  for at, stop in reverse stops {
    // Each of the scope's ends is the farthest of any branch of its kinds that has been entered.
    invariant scope.tables.are_for(words, options)
      and scope.has_entered(tree, words, options, stops, at)
    invariant are_in_order(kept) and every hit: Hit {
      kept.has(hit)
        == (hits.has(hit)
          and hit.node <= reached(stops, at)
          and counts(tree, options, hit.node, words[hit.word]))
    }

    proof no_hit_is_passed(tree, hits, stops, at)
    spec before = scope
    scope.enter(tree.nodes[stop.node])
    proof entering_keeps_track(tree, words, options, stops, at, before, scope)
    proof scope_says_what_counts(tree, words, options, hits, stops, at, scope)
    scope.keep(stop.hits, edit kept)
  }

  proof no_hit_is_passed(tree, hits, stops, -1)
  kept
}

// The options, as tables that judge a node by two lookups, however long their lists are.
type Tables {
  skipped: Set<Text>,
  // Whether each word isn't confined.
  is_free: List<Bool>,
  // The words that are confined to each kind.
  admitted: Map<Text, Set<Size>>,
}

fn Tables.new(words: [Str], options: Options) -> Tables {
  proved require are_distinct(words)
  claim result.are_for(words, options)

  numbers = numbers_of(words)
  var is_free = List.filled(words.size, true), admitted = Map<Text, Set<Size>>()
  for done, confinement in options.confined {
    invariant are_tables_of(options.confined[..done], words, is_free, admitted)

    word = numbers.get(confinement.word) else continue
    is_free[word] = false
    admit(edit admitted, word, confinement.kinds)
  }

  Tables { skipped: Set.of(options.skipped), is_free, admitted }
}

fn numbers_of(words: [Str]) -> Map<Text, Size> {
  proved require are_distinct(words)
  claim every number, word in words { result.get(word) == number }
  claim every word, number in result { words.get(number) == word }

  var numbers = Map<Text, Size>()
  for number, word in words { numbers[word] = number }

  numbers
}

fn admit(edit admitted: Map<Text, Set<Size>>, word: Size, kinds: [Text]) {
  claim adds(old admitted, word, kinds, admitted)

  for done, kind in kinds {
    invariant adds(old admitted, word, kinds[..done], admitted)

    admitted.get_or_insert(kind, Set()).add(word)
  }
}

// What counts during a walk in document order, which is in a branch until it reaches its end.
type Scope { tables: Tables, skipped_until: NodeId, admitted_until: List<NodeId> }

fn Scope.new(words: [Str], options: Options) -> Scope {
  proved require are_distinct(words)

  Scope {
    tables: Tables(words, options),
    skipped_until: 0,
    admitted_until: List.filled(words.size, 0),
  }
}

fn Scope.enter(edit self, node: FlatNode) {
  proved require every word: Size {
    if admits(@tables.admitted, node.kind, word) { word < @admitted_until.size }
  }

  claim is_after_entering(old self, node, self)

  if @tables.skipped.has(node.kind) { @skipped_until = max(@skipped_until, node.end) }

  words = @tables.admitted.get(node.kind) else return
  for word in words {
    invariant @admitted_until.size == (old @admitted_until).size
      and every other, until in old @admitted_until {
        @admitted_until[other]
          == if words.has(other) and not _rest.has(other) { max(until, node.end) } else { until }
      }

    @admitted_until[word] = max(@admitted_until[word], node.end)
  }
}

// Takes the hits of the node that was last entered, and adds those that count to `kept`.
fn Scope.keep(self, hits: [Hit], edit kept: List<Hit>) {
  proved require are_in_order(hits)
    and are_in_order(kept)
    and @tables.is_free.size == @admitted_until.size
  proved require every hit in hits {
    hit.word < @admitted_until.size and every earlier in kept { earlier.node < hit.node }
  }

  claim are_in_order(kept)
  claim every hit: Hit {
    kept.has(hit) == ((old kept).has(hit) or (hits.has(hit) and @allows(hit)))
  }

  for next in hits {
    if @allows(next) { kept.push(next) }
  }
}

fn Scope.allows(self, hit: Hit) -> Bool {
  hit.node >= @skipped_until and (@tables.is_free[hit.word] or hit.node < @admitted_until[hit.word])
}
