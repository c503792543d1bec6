// A document's nodes, in one flat list that's in document order.
//
// A node's place in that list is its id, and stands for its path from the root: ids sort as paths
// do, and a branch is a range of ids. Unlike a path, an id is as small at any depth.

// A node of the document that's searched.
pub data Node {
  kind: Text,
  // Anything that helps to recognize this node in an answer, such as a title. It isn't searched.
  label: Text = "",
  // The words at this node itself, in reading order, and not those of its children.
  tokens: List<Text> = [],
  children: List<Node> = [],
}

// A node's place in document order, which has each node before its children. The root's is 0.
pub type NodeId = Size

pub data FlatNode {
  kind: Text,
  label: Text,
  // The root has 0 for both of these.
  parent: NodeId,
  sibling_index: Size,
  // The first id after this node's branch.
  end: NodeId,
  // How many tokens all the earlier nodes have.
  tokens_before: Size,
}

pub type Tree { pub readonly nodes: List<FlatNode> }

// A node whose children are being numbered.
type Visit { id: NodeId, children: [Node], next_child: Size = 0 }

// Also returns each node's tokens, by its id. It keeps a stack of its own, since a document may be
// too deep to recurse over.
pub fn flatten(root: Node) -> (Tree, List<[Text]>) {
  var nodes: List<FlatNode> = [flat_node(root, parent: 0, sibling_index: 0, tokens_before: 0)]
  var tokens: List<[Text]> = [root.tokens], token_count = root.tokens.size
  var open: List<Visit> = [Visit { id: 0, children: root.children }]
  while open.pop() is some(visit) {
    child = visit.children.get(visit.next_child) else {
      nodes[visit.id].end = nodes.size
      continue
    }

    open.push(Visit { ..visit, next_child: visit.next_child + 1 })
    open.push(Visit { id: nodes.size, children: child.children })
    nodes.push(
      flat_node(
        child,
        parent: visit.id,
        sibling_index: visit.next_child,
        tokens_before: token_count,
      )
    )
    tokens.push(child.tokens)
    token_count += child.tokens.size
  }

  (Tree { nodes }, tokens)
}

// Its `end` is set once its descendants have been numbered.
fn flat_node(node: Node, parent: NodeId, sibling_index: Size, tokens_before: Size) -> FlatNode {
  FlatNode { kind: node.kind, label: node.label, parent, sibling_index, end: 0, tokens_before }
}

pub fn Tree.path_to(self, id: NodeId) -> List<Size> {
  require id < @nodes.size

  var path = List<Size>(), at = id
  while at > 0 {
    path.push(@nodes[at].sibling_index)
    at = @nodes[at].parent
  }

  path.reverse()
  path
}
