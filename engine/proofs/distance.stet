// How routes in a tree add up.
part of distance

// A step up from a node leads away from its own branch, and toward every other node.
proof fn step_up(tree: Tree, child: Int, other: Int) {
  require 0 < child < tree.nodes.size and 0 <= other < tree.nodes.size

  parent = tree.nodes[child].parent
  claim edges_between(tree, parent, other)
    == edges_between(tree, child, other) + if tree.is_within(other, child) { 1 } else { -1 }

  decreases other

  if other > child { step_up(tree, child, tree.nodes[other].parent) }
}

// A route into a branch goes through its top.
proof fn route_enters_at_top(tree: Tree, outside: Int, top: Int, inside: Int) {
  require 0 <= outside <= top and tree.is_within(inside, top)
  claim edges_between(tree, outside, inside)
    == edges_between(tree, outside, top) + edges_between(tree, top, inside)
  decreases inside

  if inside != top {
    route_enters_at_top(tree, outside, top, tree.nodes[inside].parent)
  }
}

proof fn no_detour_is_shorter(tree: Tree, a: Int, b: Int, other: Int) {
  require 0 <= a < tree.nodes.size and 0 <= b < tree.nodes.size and 0 <= other < tree.nodes.size
  claim (edges_between(tree, a, other) - edges_between(tree, b, other)).abs()
    <= edges_between(tree, a, b)
  decreases a + b

  (earlier, later) = (min(a, b), max(a, b))
  if a != b {
    no_detour_is_shorter(tree, earlier, tree.nodes[later].parent, other)
    step_up(tree, later, other)
  }
}

proof fn route_by_center(tree: Tree, center: Center, a: Int, b: Int) {
  require center.is_in(tree) and 0 <= a < tree.nodes.size and 0 <= b < tree.nodes.size
  claim 2 * edges_between(tree, a, b) <= width_to(tree, center, a) + width_to(tree, center, b)

  no_detour_is_shorter(tree, center.lower, a, b)
  no_detour_is_shorter(tree, center.upper, a, b)
  no_detour_is_shorter(tree, center.lower, center.upper, b)
}

spec fn deepest(tree: Tree, top: Int, nodes: [NodeId]) -> NodeId {
  require nodes.size > 0
  claim nodes.has(result)
  claim every node in nodes {
    edges_between(tree, top, node) <= edges_between(tree, top, result)
  }

  if nodes.size == 1 { return nodes[0] }
  other = deepest(tree, top, nodes[1..])
  if edges_between(tree, top, other) > edges_between(tree, top, nodes[0]) {
    other
  } else {
    nodes[0]
  }
}

// The center is half the width above the deepest of the nodes, unless that's above `top`. So far
// we've climbed this many edges from it, to `at`.
proof fn climb_to_middle(tree: Tree, top: Int, nodes: [NodeId], width: Int, at: Int, climbed: Int) {
  require every node in nodes { tree.is_within(node, top) }
  require tree.is_within(at, top) and any node in nodes { tree.is_within(node, at) }
  require 0 <= 2 * climbed <= width
  require every node in nodes {
    edges_between(tree, top, node) <= edges_between(tree, top, at) + climbed
  }

  require every node in nodes {
    tree.is_within(node, at) or climbed + edges_between(tree, at, node) <= width
  }

  claim any middle in 0..tree.nodes.size { is_middle(tree, top, nodes, width, middle) }
  decreases at

  prove every node in nodes {
    if tree.is_within(node, at) { edges_between(tree, at, node) <= climbed }
  } by {
    route_enters_at_top(tree, top, at, node)
  }

  if at == top or width == 2 * climbed {
    // The center is this node.
    prove is_middle(tree, top, nodes, width, at)
    return
  }

  parent = tree.nodes[at].parent
  prove every node in nodes {
    tree.is_within(node, at)
      or edges_between(tree, parent, node) == edges_between(tree, at, node) - 1
  } by {
    step_up(tree, at, node)
  }

  if width == 2 * climbed + 1 {
    // The center is the middle of the edge above it.
    prove are_around(tree, nodes, edge_center(at, parent), width)
  } else {
    climb_to_middle(tree, top, nodes, width, parent, climbed + 1)
  }
}
