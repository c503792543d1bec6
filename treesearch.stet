// Keyword search inside trees. It finds the smallest parts of a nested document that contain all
// the query words, and ranks them by how closely the words sit together.

pub module

import ./engine/choosing { Choice, Query, choose }
import ./engine/closeness
import ./engine/postings { Postings }
import ./engine/pruning { prune }
import ./engine/tree { Tree, flatten }

pub type Node = tree.Node
pub type NodeId = tree.NodeId
pub type Branch = pruning.Branch
pub type Match = pruning.Match

pub data Answer {
  // The answering node, pruned to its matches and the nodes that connect them.
  branch: Branch,
  // Takes the closest set of matches that has every word, and counts the edges between its two
  // farthest. It's 0 if one node has every word, 1 for a parent and its child, and 2 for siblings.
  spread: Size,
  // The length of the shortest run of tokens that has a match of every word, when the document is
  // read in order. The words may be in any order.
  span: Size,
}

// A document that's ready to be searched. It keeps its own copy of what it needs.
pub type Index { tree: Tree, postings: Postings }
  claim every node: NodeId {
    every token: Text {
      if @postings.has_token(node, token) { node < @tree.nodes.size }
    }
  }

pub fn Index.new(root: Node) -> Index {
  (flat_tree, tokens) = flatten(root)
  Index { tree: flat_tree, postings: Postings(tokens) }
}

// Returns each node that's of one of the `kinds`, and whose branch has all the `words` once the
// branches of its answering descendants are set aside. Each is pruned to what's left of its
// matches.
//
// The answers with the least spread come first. Ties go to the least span, and then to document
// order. With a `limit`, only that many of the best are returned.
//
// A word only matches a token that's exactly the same. A word that's repeated counts once, and a
// query with no words finds nothing.
pub fn Index.search(self, words: [Str], kinds: [Str], limit: Size? = none) -> List<Answer> {
  if words.is_empty() { return [] }

  distinct_words = Set.of(words).keys()
  query = Query {
    hits: @postings.hits(distinct_words),
    word_count: distinct_words.size,
    kinds: Set.of(kinds.map(kind => "{kind}")),
  }

  choices = choose(@tree, query)
  var ranking = choices.map(choice => Ranked {
    choice,
    spread: closeness.spread(@tree, choice, distinct_words.size),
    span: closeness.span(@tree, choice.hits, distinct_words.size),
  })

  ranking.sort_by(ranked => (ranked.spread, ranked.span, ranked.choice.node))
  if limit is some(most) { ranking.truncate(most) }
  ranking.map(ranked => Answer {
    branch: prune(@tree, ranked.choice, distinct_words),
    spread: ranked.spread,
    span: ranked.span,
  })
}

// An answer whose pruned tree hasn't been built, since it may be past the limit.
type Ranked { choice: read Choice, spread: Size, span: Size }

// Returns which child to take at each level to get from the root to a node, counting from 0. The id
// has to come from this index.
pub fn Index.path_to(self, id: NodeId) -> List<Size> { @tree.path_to(id) }
