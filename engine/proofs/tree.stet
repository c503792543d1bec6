// Why `flatten` ends and copies the caller's tree, and why ids can stand in for paths.
part of tree

// Whether each node has the kind and label of its original, which is the child that it says it is.
spec fn are_copies(nodes: [FlatNode], originals: [Node]) -> Bool {
  originals.size == nodes.size and every id, node in nodes {
    node.kind == originals[id].kind
      and node.label == originals[id].label
      and (id == 0
        or (node.parent < id
          and node.sibling_index < originals[node.parent].children.size
          and identical(originals[id], originals[node.parent].children[node.sibling_index])))
  }
}

// Whether a node's children have just the sibling indexes 0..count.
spec fn has_children(nodes: [FlatNode], parent: Int, count: Int) -> Bool {
  (every id in 1..nodes.size {
    if nodes[id].parent == parent { nodes[id].sibling_index < count }
  }) and every index in 0..count { has_child(nodes, parent, index) }
}

spec fn has_child(nodes: [FlatNode], parent: Int, index: Int) -> Bool {
  any id in 1..nodes.size {
    nodes[id].parent == parent and nodes[id].sibling_index == index
  }
}

// `flatten` takes one pass to open each node and one to close it.
spec fn passes_for(node: Node) -> Int {
  claim result >= 2

  2 + node.children.sum(child => passes_for(child))
}

spec fn passes_left(visit: Visit) -> Int {
  claim result >= 1

  unvisited = visit.children[min(visit.next_child, visit.children.size)..]
  1 + unvisited.sum(child => passes_for(child))
}

spec fn are_originals(tree: Tree, originals: [Node]) -> Bool {
  are_copies(tree.nodes, originals)
    and every id, original in originals { has_children(tree.nodes, id, original.children.size) }
}

// `flatten` ties each node to its original by way of its parent. This restates that in terms of
// whole paths.
proof fn paths_lead_to_originals(tree: Tree, originals: [Node]) {
  require are_originals(tree, originals)
  claim every id, original in originals {
    originals[0].at(tree.path_of(id)) is some(found) and identical(found, original)
  } by {
    path_leads_to_original(tree, originals, id)
  }

  claim tree.is_copy_of(originals[0])

  prove every path: List<Size> {
    if originals[0].at(path) is not none {
      any id in 0..tree.nodes.size { tree.path_of(id) == path }
    }
  } by {
    path_has_id(tree, originals, path)
  }
}

proof fn path_leads_to_original(tree: Tree, originals: [Node], id: Int) {
  require are_copies(tree.nodes, originals) and 0 <= id < originals.size
  claim originals[0].at(tree.path_of(id)) is some(found) and identical(found, originals[id])
  decreases id

  if id > 0 {
    path_leads_to_original(tree, originals, tree.nodes[id].parent)
  }
}

proof fn path_has_id(tree: Tree, originals: [Node], path: [Size]) {
  require are_originals(tree, originals) and originals[0].at(path) is not none
  claim any id in 0..tree.nodes.size { tree.path_of(id) == path }

  if path.last() is some(last) {
    above = path[..path.size - 1]
    path_has_id(tree, originals, above)
    prove every parent in 0..tree.nodes.size {
      if tree.path_of(parent) == above { has_child(tree.nodes, parent, last) }
    } by {
      path_leads_to_original(tree, originals, parent)
    }
  }
}

proof fn path_goes_through(tree: Tree, top: Int, id: Int) {
  require tree.is_within(id, top) and id != top
  claim tree.path_of(top).is_prefix_of(tree.path_of(id))
  claim tree.path_of(top).size < tree.path_of(id).size
  decreases id

  if tree.nodes[id].parent != top { path_goes_through(tree, top, tree.nodes[id].parent) }
}

proof fn paths_fork(tree: Tree, a: Int, b: Int) {
  require 0 <= a < b < tree.nodes.size and not tree.is_within(b, a)
  claim any level in 0..tree.path_of(a).size {
    forks_left_at(tree.path_of(a), tree.path_of(b), level)
  }

  decreases a + b

  (above_a, above_b) = (tree.nodes[a].parent, tree.nodes[b].parent)
  if above_a == above_b {
    // Siblings' paths fork at their last step.
    prove forks_left_at(tree.path_of(a), tree.path_of(b), tree.path_of(above_a).size)
  } else if above_b > a {
    paths_fork(tree, a, above_b)
  } else {
    paths_fork(tree, above_a, b)
  }
}
