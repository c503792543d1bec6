// Decides which nodes answer a query.
import ./paths { walk_back }
import ./postings { Hit }
import ./tree { NodeId, Tree }
import ./unclaimed { Unclaimed }

// A node that answers, with the hits in its branch that no answering descendant has claimed. Those
// are in document order.
pub data Choice { node: NodeId, hits: List<Hit> }

// Returns the nodes that answer, from the last to the first. `hits` has to be in document order.
//
// It walks backward through the document, so that a node's descendants have claimed their hits
// before the node is judged, and it only visits the paths that lead to hits.
pub fn choose(tree: Tree, hits: [Hit], word_count: Size, kinds: Set<Text>) -> List<Choice> {
  var choices = List<Choice>(), unclaimed = Unclaimed(word_count)
  for stop in walk_back(tree, 0, hits) {
    for hit in reverse stop.hits { unclaimed.push(hit) }
    node = tree.nodes[stop.node]
    if unclaimed.has_every_word_before(node.end) and kinds.has(node.kind) {
      choices.push(Choice { node: stop.node, hits: unclaimed.take_before(node.end) })
    }
  }

  choices
}
