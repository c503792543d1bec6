// Why a walk can tell what counts from the ends of the branches that it has entered.
part of scope

spec fn admits(admitted: Map<Text, Set<Size>>, kind: Str, word: Size) -> Bool {
  admitted.get(kind) is some(words) and words.has(word)
}

spec fn adds(
  before: Map<Text, Set<Size>>,
  new: Size,
  kinds: [Text],
  after: Map<Text, Set<Size>>,
) -> Bool {
  every kind: Text {
    every word: Size {
      admits(after, kind, word) == (admits(before, kind, word) or (word == new and kinds.has(kind)))
    }
  }
}

spec fn are_tables_of(
  confined: [Confinement],
  words: [Str],
  is_free: [Bool],
  admitted: Map<Text, Set<Size>>,
) -> Bool {
  is_free.size == words.size
    and (every number, word in words { is_free[number] == not is_confined(confined, word) })
    and every kind: Text {
      every word: Size {
        admits(admitted, kind, word)
          == (word < words.size and confine_to(confined, words[word], kind))
      }
    }
}

spec fn Tables.are_for(self, words: [Str], options: Options) -> Bool {
  are_tables_of(options.confined, words, @is_free, @admitted)
    and every kind: Text { @skipped.has(kind) == options.skipped.has(kind) }
}

spec fn is_after_entering(before: Scope, node: FlatNode, after: Scope) -> Bool {
  identical(after.tables, before.tables)
    and after.skipped_until
      == max(before.skipped_until, if before.tables.skipped.has(node.kind) { node.end } else { 0 })
    and after.admitted_until.size == before.admitted_until.size
    and every word: Size {
      if word < before.admitted_until.size {
        after.admitted_until[word] == max(
          before.admitted_until[word],
          if admits(before.tables.admitted, node.kind, word) { node.end } else { 0 },
        )
      }
    }
}

// The last node that the walk has entered, once it has been through stops[at..].
spec fn reached(stops: [Stop], at: Int) -> Int {
  if 0 <= at < stops.size { stops[at].node } else { -1 }
}

// The end of a node's branch if it's of one of the kinds, or else 0.
spec fn reach_of(tree: Tree, id: Int, kinds: [Text]) -> Int {
  if tree.nodes.get(id) is some(node) and kinds.has(node.kind) { node.end } else { 0 }
}

spec fn is_farthest_reach(tree: Tree, stops: [Stop], at: Int, kinds: [Text], until: Int) -> Bool {
  0 <= at
    and (every i in at..stops.size { reach_of(tree, stops[i].node, kinds) <= until })
    and (until == 0 or any i in at..stops.size { reach_of(tree, stops[i].node, kinds) == until })
}

spec fn Scope.has_entered(
  self,
  tree: Tree,
  words: [Str],
  options: Options,
  stops: [Stop],
  at: Int,
) -> Bool {
  is_farthest_reach(tree, stops, at, options.skipped, @skipped_until)
    and @admitted_until.size == words.size
    and every number, word in words {
      is_farthest_reach(tree, stops, at, kinds_for(options.confined, word), @admitted_until[number])
    }
}

proof fn no_hit_is_passed(tree: Tree, hits: [Hit], stops: [Stop], at: Int) {
  require are_stops_of(tree, 0, hits, stops) and -1 <= at < stops.size
  require every hit in hits { hit.node < tree.nodes.size }
  claim every hit in hits {
    hit.node <= reached(stops, at + 1) or (at >= 0 and hit.node >= stops[at].node)
  }

  each_hit_has_a_stop(tree, 0, hits, stops)
}

proof fn entering_keeps_track(
  tree: Tree,
  words: [Str],
  options: Options,
  stops: [Stop],
  at: Int,
  before: Scope,
  after: Scope,
) {
  require 0 <= at < stops.size and stops[at].node < tree.nodes.size
  require before.tables.are_for(words, options)
    and before.has_entered(tree, words, options, stops, at + 1)
  require is_after_entering(before, tree.nodes[stops[at].node], after)
  claim after.has_entered(tree, words, options, stops, at)
}

proof fn scope_says_what_counts(
  tree: Tree,
  words: [Str],
  options: Options,
  hits: [Hit],
  stops: [Stop],
  at: Int,
  scope: Scope,
) {
  require are_stops_of(tree, 0, hits, stops) and 0 <= at < stops.size
  require scope.tables.are_for(words, options)
    and scope.has_entered(tree, words, options, stops, at)
  claim every hit: Hit {
    if hit.node == stops[at].node and hit.word < words.size {
      scope.allows(hit) == counts(tree, options, hit.node, words[hit.word])
    }
  } by {
    // The stop is in a skipped branch just if it comes before `skipped_until`.
    is_inside_until_reach(tree, hits, stops, at, options.skipped, scope.skipped_until)

    // The argument is the same for the kinds that the word is confined to.
    is_inside_until_reach(
      tree,
      hits,
      stops,
      at,
      kinds_for(options.confined, words[hit.word]),
      scope.admitted_until[hit.word],
    )
  }
}

// Each of a stop's ancestors is a stop too, so the walk has entered it.
proof fn is_inside_until_reach(
  tree: Tree,
  hits: [Hit],
  stops: [Stop],
  at: Int,
  kinds: [Text],
  until: Int,
) {
  require are_stops_of(tree, 0, hits, stops) and 0 <= at < stops.size
  require is_farthest_reach(tree, stops, at, kinds, until)
  claim is_inside(tree, stops[at].node, kinds) == (stops[at].node < until)
}
