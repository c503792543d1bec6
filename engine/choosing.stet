// Decides which nodes answer a query.
import ./postings { Hit }
import ./tree { NodeId, Tree }
import ./unclaimed { Unclaimed }

// A node that answers, with the hits in its branch that no answering descendant has claimed. Those
// are in document order.
pub data Choice { node: NodeId, hits: List<Hit> }

// Returns the nodes that answer, from the last to the first. `hits` has to be in document order.
//
// It walks backward through the document, so that a node's descendants have claimed their hits
// before the node is judged, and it only visits the paths that lead to hits.
pub fn choose(tree: Tree, hits: [Hit], word_count: Size, kinds: Set<Text>) -> List<Choice> {
  var choices = List<Choice>(), unclaimed = Unclaimed(word_count), unread = hits.size
  var node = (hits.last() else return []).node
  loop {
    while unread > 0 and hits[unread - 1].node == node {
      unread -= 1
      unclaimed.push(hits[unread])
    }

    here = tree.nodes[node]
    if unclaimed.has_every_word_before(here.end) and kinds.has(here.kind) {
      choices.push(Choice { node, hits: unclaimed.take_before(here.end) })
    }

    if node == 0 { return choices }

    // The nodes between these two and this one have no hit in their branches.
    node = if unread > 0 { max(here.parent, hits[unread - 1].node) } else { here.parent }
  }
}
