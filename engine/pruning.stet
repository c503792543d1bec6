// Cuts an answer's branch down to its matches and the nodes that connect them.
import ./choosing { Choice }
import ./paths { are_under, walk_back }
import ./tree { NodeId, Tree }

// An occurrence of a query word. `position` is its index among its node's tokens.
pub data Match { word: Text, position: Size }

// A node of a pruned tree.
pub type Branch {
  pub readonly id: NodeId,
  pub readonly kind: Text,
  pub readonly label: Text,
  // Its index among its parent's children in the whole document, or 0 for the document's root.
  pub readonly sibling_index: Size,
  // The matches at this node itself, in order. A node that only connects others has none.
  pub readonly matches: List<Match>,
  pub readonly children: List<Branch>,
}

// It builds the tree from its leaves up, since a branch may be too deep to recurse over.
pub fn prune(tree: Tree, choice: Choice, words: [Str]) -> Branch {
  proved require are_under(tree, choice.node, choice.hits)
  claim result.id == choice.node

  // These are finished, and are waiting for their parents. The first in the document is on top.
  var waiting = List<Branch>()
  for stop in walk_back(tree, choice.node, choice.hits) {
    node = tree.nodes[stop.node]
    var children = List<Branch>()
    while waiting.last() is some(next) and next.id < node.end {
      children.push(waiting.remove(waiting.size - 1))
    }

    waiting.push(Branch {
      id: stop.node,
      kind: node.kind,
      label: node.label,
      sibling_index: node.sibling_index,
      matches: stop.hits.map(hit => Match { word: words[hit.word], position: hit.position }),
      children,
    })
  }

  waiting.pop() else panic("an answer has at least one hit")
}
