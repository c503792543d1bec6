// A document's nodes, in one flat list that's in document order.
//
// A node's place in that list is its id, and stands for its path from the root: ids sort as paths
// do, and a branch is a range of ids. Unlike a path, an id is as small at any depth.
part proofs/tree

// A node of the document that's searched.
pub data Node {
  kind: Text,
  // Anything that helps to recognize this node in an answer, such as a title. It isn't searched.
  label: Text = "",
  // The words at this node itself, in reading order, and not those of its children.
  tokens: List<Text> = [],
  children: List<Node> = [],
}

// A node's place in document order, which has each node before its children. The root's is 0.
pub type NodeId = Size

// A document's tokens are counted in a Size, and this is the largest.
pub const most_tokens = 1 << 56

pub data FlatNode {
  kind: Text,
  label: Text,
  // The root has 0 for both of these.
  parent: NodeId,
  sibling_index: Size,
  // The first id after this node's branch.
  end: NodeId,
  // How many tokens all the earlier nodes have.
  tokens_before: Size,
}

pub type Tree { pub readonly nodes: List<FlatNode> }
  // The root's branch is the whole document.
  claim @nodes.size > 0 and @nodes[0].end == @nodes.size
  // It has no siblings, and no path has a step for it, so nothing else settles this.
  claim @nodes[0].sibling_index == 0
  claim every id, node in @nodes { id < node.end <= @nodes.size }
  // A node's parent is the last node before it whose branch it's in, and branches nest.
  claim every id, node in @nodes {
    id == 0 or (node.parent < id and id < @nodes[node.parent].end)
  }
  claim every id, node in @nodes {
    every above in 0..id {
      if id < @nodes[above].end { above <= node.parent and node.end <= @nodes[above].end }
    }
  }
  // Earlier siblings have lower ids.
  claim are_siblings_in_order(@nodes)

spec fn are_siblings_in_order(nodes: [FlatNode]) -> Bool {
  every j in 1..nodes.size {
    every i in 1..j {
      if nodes[i].parent == nodes[j].parent { nodes[i].sibling_index < nodes[j].sibling_index }
    }
  }
}

// Whether a node is `top` or one of its descendants.
pub spec fn Tree.is_within(self, node: Int, top: Int) -> Bool {
  0 <= top < @nodes.size and top <= node < @nodes[top].end
}

pub spec fn Tree.is_below(self, node: Int, top: Int) -> Bool {
  node != top and @is_within(node, top)
}

pub spec fn Tree.is_child_of(self, node: Int, parent: Int) -> Bool {
  0 < node < @nodes.size and @nodes[node].parent == parent
}

// How many of the document's tokens come before the one at this position in a node.
pub spec fn Tree.number_of(self, node: Int, position: Int) -> Int {
  (@nodes.get(node)?.tokens_before else 0) + position
}

// Which child to take at each level to get from the root to a node.
pub spec fn Tree.path_of(self, id: Int) -> [Size] {
  decreases max(id, 0)

  if not 0 < id < @nodes.size { return [] }
  @path_of(@nodes[id].parent) + [@nodes[id].sibling_index]
}

// Ids can stand in for paths: they're in the same order, and a branch's range has just the nodes
// whose paths go through its top.
pub proof fn ids_stand_for_paths(tree: Tree, a: Int, b: Int) {
  require 0 <= a < b < tree.nodes.size
  claim tree.is_within(b, a) == tree.path_of(a).is_prefix_of(tree.path_of(b))
  claim comes_before(tree.path_of(a), tree.path_of(b))

  if tree.is_within(b, a) { path_goes_through(tree, a, b) } else { paths_fork(tree, a, b) }
}

// Document order: a node comes before its descendants, and before its later siblings' branches.
spec fn comes_before(a: [Size], b: [Size]) -> Bool {
  (a.size < b.size and a.is_prefix_of(b)) or any level in 0..a.size { forks_left_at(a, b, level) }
}

spec fn forks_left_at(a: [Size], b: [Size], level: Int) -> Bool {
  0 <= level < min(a.size, b.size) and a[..level] == b[..level] and a[level] < b[level]
}

// The node that a path leads to, if there is one.
pub spec fn Node.at(self, path: [Size]) -> Node? {
  last = path.last() else return self
  parent = try @at(path[..path.size - 1])
  parent.children.get(last)
}

// Whether the tree has just the paths that `root` has, with the same kind and label at each.
pub spec fn Tree.is_copy_of(self, root: Node) -> Bool {
  (every id, node in @nodes {
    root.at(@path_of(id)) is some(original)
      and node.kind == original.kind
      and node.label == original.label
  })
    and every path: List<Size> {
      if root.at(path) is not none {
        any id in 0..@nodes.size { @path_of(id) == path }
      }
    }
}

// The tokens that `root` has at a node's path.
pub spec fn Tree.tokens_in(self, root: Node, id: Int) -> [Text] {
  original = root.at(@path_of(id)) else return []
  original.tokens
}

// Whether each node's `tokens_before` counts the tokens of the earlier nodes.
pub spec fn counts_tokens(nodes: [FlatNode], tokens: [[Text]]) -> Bool {
  tokens.size == nodes.size
    and every id, node in nodes { node.tokens_before == tokens[..id].sum(own => own.size) }
}

// A node whose children are being numbered.
type Visit { id: NodeId, children: [Node], next_child: Size = 0 }

// Also returns each node's tokens, by its id. It keeps a stack of its own, since a document may be
// too deep to recurse over.
pub fn flatten(root: Node) -> (Tree, List<[Text]>) {
  claim result.0.is_copy_of(root) and counts_tokens(result.0.nodes, result.1)
  claim every id, own in result.1 { own == result.0.tokens_in(root, id) }
  claim result.1.sum(own => own.size) <= most_tokens

  var nodes: List<FlatNode> = [flat_node(root, parent: 0, sibling_index: 0, tokens_before: 0)]
  var tokens: List<[Text]> = [root.tokens], token_count: Size = root.tokens.size
  var open: List<Visit> = [Visit { id: 0, children: root.children }]
  spec var originals: List<Node> = [root]
  while open.pop() is some(visit) {
    // The open nodes are a path from the root, and are the only ones that have no end yet.
    invariant if open.is_empty() { nodes[0].end == nodes.size } else { open[0].id == 0 }
    invariant every held in open { held.id < nodes.size and nodes[held.id].end == 0 }
    invariant every j in 0..open.size {
      every i in 0..j { open[i].id < open[j].id }
    }

    invariant every id, node in nodes {
      if node.end == 0 {
        any held in open { held.id == id }
      } else {
        id < node.end <= nodes.size
      }
    }

    // Tree's claims hold so far, if an open node's branch is taken to have no end.
    invariant every id, node in nodes {
      id == 0 or (node.parent < id and (nodes[node.parent].end == 0 or id < nodes[node.parent].end))
    }

    invariant every id, node in nodes {
      every above in 0..id {
        if nodes[above].end == 0 or id < nodes[above].end { above <= node.parent }
      }
    }

    invariant every id, node in nodes {
      every above in 0..id {
        if id < nodes[above].end { 0 < node.end <= nodes[above].end }
      }
    }

    // Each node is a copy of its original, and has the children that have been visited.
    invariant are_copies(nodes, originals) and identical(originals[0], root)
    invariant are_siblings_in_order(nodes) and nodes[0].sibling_index == 0
    invariant every held in open {
      identical(held.children, originals[held.id].children)
        and has_children(nodes, held.id, held.next_child)
    }

    invariant every held in open { held.next_child <= held.children.size }

    invariant every id, node in nodes {
      node.end == 0 or has_children(nodes, id, originals[id].children.size)
    }

    invariant counts_tokens(nodes, tokens) and token_count == tokens.sum(own => own.size)
    invariant every id, own in tokens { own == originals[id].tokens }

    decreases open.sum(held => passes_left(held))

    child = visit.children.get(visit.next_child) else {
      nodes[visit.id].end = nodes.size
      continue
    }

    open.push(Visit { ..visit, next_child: visit.next_child + 1 })
    open.push(Visit { id: nodes.size, children: child.children })
    nodes.push(
      flat_node(
        child,
        parent: visit.id,
        sibling_index: visit.next_child,
        tokens_before: token_count,
      )
    )
    tokens.push(child.tokens)
    token_count = Size.of(token_count + child.tokens.size) else too_many_tokens()
    spec originals = originals + [child]
  }

  tree = Tree { nodes }
  proof paths_lead_to_originals(tree, originals)
  (tree, tokens)
}

pub fn too_many_tokens() -> never { panic("a document has at most 2^56 tokens") }

// Its `end` is set once its descendants have been numbered.
fn flat_node(node: Node, parent: NodeId, sibling_index: Size, tokens_before: Size) -> FlatNode {
  FlatNode { kind: node.kind, label: node.label, parent, sibling_index, end: 0, tokens_before }
}

pub fn Tree.path_to(self, id: NodeId) -> List<Size> {
  require id < @nodes.size
  claim result == @path_of(id)

  var path = List<Size>(), at = id
  while at > 0 {
    invariant at < @nodes.size and @path_of(id) == @path_of(at) + path.reversed()

    path.push(@nodes[at].sibling_index)
    at = @nodes[at].parent
  }

  path.reverse()
  path
}
