// Joins the paths that lead from a node down to its hits.
import ./postings { Hit, are_in_order }
import ./tree { NodeId, Tree }

// A node on one of the paths, and the hits at that node itself.
pub data Stop { node: NodeId, hits: [Hit] }

// Returns the nodes on the paths, from the last to the first, so each comes after its descendants.
pub fn walk_back(tree: Tree, top: NodeId, hits: [Hit]) -> List<Stop> {
  from hits
  proved require are_under(tree, top, hits)
  claim are_stops_of(tree, top, hits, result)
  claim result.sum(stop => stop.hits.size) == hits.size

  var stops = List<Stop>(), unread = hits.size
  var node = (hits.last() else return []).node
  loop {
    invariant 0 <= unread <= hits.size
      and tree.is_within(node, top)
      and leads_to_hit(tree, node, hits)
    invariant every at, hit in hits { (at < unread) == (hit.node <= node) }

    invariant every later in node + 1..tree.nodes.size {
      if leads_to_hit(tree, later, hits) {
        any stop in stops { stop.node == later }
      }
    }

    invariant every j in 0..stops.size {
      every i in 0..j { stops[i].node > stops[j].node }
    }

    invariant every stop in stops {
      stop.node > node and tree.is_within(stop.node, top) and leads_to_hit(tree, stop.node, hits)
    }

    invariant every stop in stops { has_own_hits(stop, hits) }
    invariant stops.sum(stop => stop.hits.size) == hits.size - unread
    decreases node

    end = unread
    while unread > 0 and hits[unread - 1].node == node { unread -= 1 }

    stops.push(Stop { node, hits: hits[unread..end] })

    // The hits are in order, so the run that was just read has all of this node's.
    prove has_own_hits(stops[stops.size - 1], hits)
    if node == top { return stops }

    // The nodes between these two and this one have no hit in their branches.
    parent = tree.nodes[node].parent
    node = if unread > 0 { max(parent, hits[unread - 1].node) } else { parent }
  }
}

// Whether the stops are just the nodes on the paths from `top` to the hits, from the last to the
// first, each with its own hits.
pub spec fn are_stops_of(tree: Tree, top: Int, hits: [Hit], stops: [Stop]) -> Bool {
  (every j in 0..stops.size {
    every i in 0..j { stops[i].node > stops[j].node }
  })
    and (every stop in stops {
      tree.is_within(stop.node, top) and leads_to_hit(tree, stop.node, hits)
    })
    and (every node in top..tree.nodes.size {
      if leads_to_hit(tree, node, hits) {
        any stop in stops { stop.node == node }
      }
    })
    and every stop in stops { has_own_hits(stop, hits) }
}

// Whether the hits are in order, and are all in the branch of `top`.
pub spec fn are_under(tree: Tree, top: Int, hits: [Hit]) -> Bool {
  are_in_order(hits) and every hit in hits { tree.is_within(hit.node, top) }
}

pub spec fn leads_to_hit(tree: Tree, node: Int, hits: [Hit]) -> Bool {
  any hit in hits { tree.is_within(hit.node, node) }
}

pub spec fn has_own_hits(stop: Stop, hits: [Hit]) -> Bool {
  are_in_order(stop.hits)
    and (every hit in stop.hits { hit.node == stop.node and hits.has(hit) })
    and every hit in hits {
      if hit.node == stop.node { stop.hits.has(hit) }
    }
}

// A walk never passes a hit without stopping at its node.
pub proof fn each_hit_has_a_stop(tree: Tree, top: Int, hits: [Hit], stops: [Stop]) {
  require are_stops_of(tree, top, hits, stops)
  require every hit in hits { tree.is_within(hit.node, top) }
  claim every hit in hits {
    any stop in stops { stop.node == hit.node }
  }

  // A node is in its own branch, so a hit's node is one of those that lead to it.
  prove every hit in hits {
    tree.is_within(hit.node, hit.node) and leads_to_hit(tree, hit.node, hits)
  }
}
