// What the claims mean by the distance between two nodes, and the facts about it that they need.
part proofs/distance

import ./tree { NodeId, Tree }

// Counts the edges on the route between two nodes. The later one can't be an ancestor of the
// other, so the route leaves it by its parent.
pub spec fn edges_between(tree: Tree, a: Int, b: Int) -> Int {
  claim result >= 0
  decreases max(a + b, 0)

  (earlier, later) = (min(a, b), max(a, b))
  if not 0 <= earlier < later < tree.nodes.size { return 0 }
  1 + edges_between(tree, earlier, tree.nodes[later].parent)
}

// Whether no two of the nodes are more than this many edges apart.
pub spec fn are_close(tree: Tree, nodes: [NodeId], edges: Int) -> Bool {
  every a in nodes {
    every b in nodes { edges_between(tree, a, b) <= edges }
  }
}

// The middle of an edge, which has a length of 1, or else a node, which is both ends and has none.
pub spec data Center { lower: Int, upper: Int, length: Int }

pub spec fn node_center(node: Int) -> Center { Center { lower: node, upper: node, length: 0 } }
pub spec fn edge_center(lower: Int, upper: Int) -> Center { Center { lower, upper, length: 1 } }

// Twice the distance from a center to a node.
pub spec fn width_to(tree: Tree, center: Center, node: Int) -> Int {
  2 * min(edges_between(tree, center.lower, node), edges_between(tree, center.upper, node))
    + center.length
}

pub spec fn are_around(tree: Tree, nodes: [NodeId], center: Center, width: Int) -> Bool {
  every node in nodes { width_to(tree, center, node) <= width }
}

pub spec fn Center.is_in(self, tree: Tree) -> Bool {
  0 <= @lower < tree.nodes.size
    and 0 <= @upper < tree.nodes.size
    and edges_between(tree, @lower, @upper) <= @length
}

// Whether the nodes are all around `middle` or the edge above it, which is on a path from `top` to
// one of them.
pub spec fn is_middle(tree: Tree, top: Int, nodes: [NodeId], width: Int, middle: Int) -> Bool {
  tree.is_within(middle, top)
    and (any node in nodes { tree.is_within(node, middle) })
    and (are_around(tree, nodes, node_center(middle), width)
      or (middle != top
        and are_around(tree, nodes, edge_center(middle, tree.nodes[middle].parent), width)))
}

// Nodes that are all within d/2 of a center are within d of each other.
pub proof fn nodes_around_are_close(tree: Tree, nodes: [NodeId], center: Center, width: Int) {
  require center.is_in(tree) and every node in nodes { node < tree.nodes.size }
  require are_around(tree, nodes, center, width)
  claim are_close(tree, nodes, width)

  prove every a in nodes {
    every b in nodes {
      2 * edges_between(tree, a, b) <= width_to(tree, center, a) + width_to(tree, center, b)
    }
  } by {
    route_by_center(tree, center, a, b)
  }
}

// Nodes that are within d of each other are all within d/2 of some center.
pub proof fn close_nodes_have_middle(tree: Tree, top: Int, nodes: [NodeId], width: Int) {
  require nodes.size > 0 and every node in nodes { tree.is_within(node, top) }
  require are_close(tree, nodes, width)
  claim any middle in 0..tree.nodes.size { is_middle(tree, top, nodes, width, middle) }

  climb_to_middle(tree, top, nodes, width, deepest(tree, top, nodes), 0)
}
