// A document's nodes, in one flat list that's in document order.
//
// A node's place in that list is its id, and stands for its path from the root: ids sort as paths
// do, and a branch is a range of ids. Unlike a path, an id is as small at any depth.

// A node of the document that's searched.
pub data Node {
  kind: Text,
  // Anything that helps to recognize this node in an answer, such as a title. It isn't searched.
  label: Text = "",
  // The words at this node itself, in reading order, and not those of its children.
  tokens: List<Text> = [],
  children: List<Node> = [],
}

// A node's place in document order, which has each node before its children. The root's is 0.
pub type NodeId = Size

pub data FlatNode {
  kind: Text,
  label: Text,
  // The root has 0 for both of these.
  parent: NodeId,
  sibling_index: Size,
  // The first id after this node's branch.
  end: NodeId,
  // How many tokens all the earlier nodes have.
  tokens_before: Size,
}

pub type Tree { pub readonly nodes: List<FlatNode> }
  // The root's branch is the whole document.
  claim @nodes.size > 0 and @nodes[0].end == @nodes.size
  claim every id, node in @nodes { id < node.end <= @nodes.size }
  // A node's parent is the last node before it whose branch it's in, and branches nest.
  claim every id, node in @nodes {
    id == 0 or (node.parent < id and id < @nodes[node.parent].end)
  }
  claim every id, node in @nodes {
    every above in 0..id {
      if id < @nodes[above].end { above <= node.parent and node.end <= @nodes[above].end }
    }
  }

// Whether a node is `top` or one of its descendants.
pub spec fn Tree.is_within(self, node: Int, top: Int) -> Bool {
  0 <= top < @nodes.size and top <= node < @nodes[top].end
}

// A node whose children are being numbered.
type Visit { id: NodeId, children: [Node], next_child: Size = 0 }

// Also returns each node's tokens, by its id. It keeps a stack of its own, since a document may be
// too deep to recurse over.
pub fn flatten(root: Node) -> (Tree, List<[Text]>) {
  claim result.1.size == result.0.nodes.size

  var nodes: List<FlatNode> = [flat_node(root, parent: 0, sibling_index: 0, tokens_before: 0)]
  var tokens: List<[Text]> = [root.tokens], token_count = root.tokens.size
  var open: List<Visit> = [Visit { id: 0, children: root.children }]
  while open.pop() is some(visit) {
    // The open nodes are a path from the root, and are the only ones that have no end yet.
    invariant if open.is_empty() { nodes[0].end == nodes.size } else { open[0].id == 0 }
    invariant every held in open { held.id < nodes.size and nodes[held.id].end == 0 }
    invariant every j in 0..open.size {
      every i in 0..j { open[i].id < open[j].id }
    }

    invariant every id, node in nodes {
      if node.end == 0 {
        any held in open { held.id == id }
      } else {
        id < node.end <= nodes.size
      }
    }

    // Tree's claims hold so far, if an open node's branch is taken to have no end.
    invariant every id, node in nodes {
      id == 0 or (node.parent < id and (nodes[node.parent].end == 0 or id < nodes[node.parent].end))
    }

    invariant every id, node in nodes {
      every above in 0..id {
        if nodes[above].end == 0 or id < nodes[above].end { above <= node.parent }
      }
    }

    invariant every id, node in nodes {
      every above in 0..id {
        if id < nodes[above].end { 0 < node.end <= nodes[above].end }
      }
    }

    child = visit.children.get(visit.next_child) else {
      nodes[visit.id].end = nodes.size
      continue
    }

    open.push(Visit { ..visit, next_child: visit.next_child + 1 })
    open.push(Visit { id: nodes.size, children: child.children })
    nodes.push(
      flat_node(
        child,
        parent: visit.id,
        sibling_index: visit.next_child,
        tokens_before: token_count,
      )
    )
    tokens.push(child.tokens)
    token_count += child.tokens.size
  }

  (Tree { nodes }, tokens)
}

// Its `end` is set once its descendants have been numbered.
fn flat_node(node: Node, parent: NodeId, sibling_index: Size, tokens_before: Size) -> FlatNode {
  FlatNode { kind: node.kind, label: node.label, parent, sibling_index, end: 0, tokens_before }
}

pub fn Tree.path_to(self, id: NodeId) -> List<Size> {
  require id < @nodes.size

  var path = List<Size>(), at = id
  while at > 0 {
    path.push(@nodes[at].sibling_index)
    at = @nodes[at].parent
  }

  path.reverse()
  path
}
