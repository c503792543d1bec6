// Joins the paths that lead from a node down to its hits.
import ./postings { Hit }
import ./tree { NodeId, Tree }

// A node on one of the paths, and the hits at that node itself.
pub data Stop { node: NodeId, hits: [Hit] }

// Returns the nodes on the paths, from the last to the first, so each comes after its descendants.
// The hits have to be in document order, and inside the branch of `top`.
pub fn walk_back(tree: Tree, top: NodeId, hits: [Hit]) -> List<Stop> {
  from hits

  var stops = List<Stop>(), unread = hits.size
  var node = (hits.last() else return []).node
  loop {
    end = unread
    while unread > 0 and hits[unread - 1].node == node { unread -= 1 }
    stops.push(Stop { node, hits: hits[unread..end] })
    if node == top { return stops }

    // The nodes between these two and this one have no hit in their branches.
    parent = tree.nodes[node].parent
    node = if unread > 0 { max(parent, hits[unread - 1].node) } else { parent }
  }
}
