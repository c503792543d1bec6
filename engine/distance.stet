// What the claims mean by the distance between two nodes, and the facts about it that they need.
import ./tree { Tree }

// Counts the edges on the route between two nodes. The later one can't be an ancestor of the
// other, so the route leaves it by its parent.
pub spec fn edges_between(tree: Tree, a: Int, b: Int) -> Int {
  claim result >= 0
  decreases max(a + b, 0)

  (earlier, later) = (min(a, b), max(a, b))
  if not 0 <= earlier < later < tree.nodes.size { return 0 }
  1 + edges_between(tree, earlier, tree.nodes[later].parent)
}

pub proof fn same_both_ways(tree: Tree, a: Int, b: Int) {
  claim edges_between(tree, a, b) == edges_between(tree, b, a)
}
