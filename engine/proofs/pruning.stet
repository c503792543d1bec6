// Why `prune` passes no hit and no parent between one stop and the next.
part of pruning

// The hits that a stop adds are all those between it and the stop before, and are at its own node.
proof fn stop_has_the_next_hits(
  tree: Tree,
  top: Int,
  hits: [Hit],
  words: [Str],
  stops: [Stop],
  at: Int,
) {
  require are_under(tree, top, hits) and are_stops_of(tree, top, hits, stops)
  require 0 <= at < stops.size
  claim every hit in hits {
    hit.node <= stops[at].node or (at > 0 and hit.node >= stops[at - 1].node)
  }

  claim every id: NodeId {
    every position: Size {
      every word: Text {
        has_hit(stops[at].hits, words, id, position, word)
          == (id == stops[at].node and has_hit(hits, words, id, position, word))
      }
    }
  }

  each_hit_has_a_stop(tree, top, hits, stops)
}

// A waiting branch's parent is this stop, or one that's still to come.
proof fn no_parent_is_passed(
  tree: Tree,
  top: Int,
  hits: [Hit],
  stops: [Stop],
  at: Int,
  waiting: [Branch],
) {
  require are_stops_of(tree, top, hits, stops) and 0 <= at < stops.size
  require every branch in waiting {
    at > 0
      and tree.is_below(branch.id, top)
      and leads_to_hit(tree, branch.id, hits)
      and tree.nodes[branch.id].parent < stops[at - 1].node
  }

  claim every branch in waiting { tree.nodes[branch.id].parent <= stops[at].node }

  // The parent leads to the same hit as its child, so the walk stops there.
  prove every branch in waiting { leads_to_hit(tree, tree.nodes[branch.id].parent, hits) }
}
