// Keyword search inside trees. It finds the smallest parts of a nested document that contain all
// the query words, and ranks them by how closely the words sit together.

pub module

part proofs/search

import ./engine/choosing { Query, choose }
import ./engine/postings { Postings, are_distinct }
import ./engine/pruning { is_cut_from }
import ./engine/ranking { best_answers }
import ./engine/tree { Tree, flatten }

pub type Node = tree.Node
pub type NodeId = tree.NodeId
pub type Branch = pruning.Branch
pub type Match = pruning.Match
pub type Answer = ranking.Answer

// A document that's ready to be searched. It keeps its own copy of what it needs.
pub type Index { tree: Tree, postings: Postings }
  claim every node: NodeId {
    every token: Text {
      if @postings.has_token(node, token) { node < @tree.nodes.size }
    }
  }

pub fn Index.new(root: Node) -> Index {
  // The index has just the caller's nodes, with their kinds and labels.
  claim result.tree.is_copy_of(root)

  // It has just their tokens, each at its own position, and counts them in document order.
  claim every id in 0..result.tree.nodes.size {
    every position: Size {
      every token: Text {
        result.postings.has_token_at(id, position, token)
          == (result.tree.tokens_in(root, id).get(position) == token)
      }
    }
  }

  claim every id, node in result.tree.nodes {
    node.tokens_before
      == range_list(0, id).sum(earlier => result.tree.tokens_in(root, earlier).size)
  }

  (flat_tree, tokens) = flatten(root)
  Index { tree: flat_tree, postings: Postings(tokens) }
}

// Returns each node that's of one of the `kinds`, and whose branch has all the `words` once the
// branches of its answering descendants are set aside. Each is pruned to what's left of its
// matches.
//
// The answers with the least spread come first. Ties go to the least span, and then to document
// order. With a `limit`, only that many of the best are returned.
//
// A word only matches a token that's exactly the same. A word that's repeated counts once, and a
// query with no words finds nothing.
pub fn Index.search(self, words: [Str], kinds: [Str], limit: Size? = none) -> List<Answer> {
  // Each node of a pruned tree is one of the document's, and sits under its own parent.
  claim every answer in result { is_cut_from(@tree, answer.branch) }

  claim every answer in result { kinds.has(answer.branch.kind) }

  // Every answer shows every word, and the index really has each match that it shows.
  claim every answer in result {
    every word in words {
      any id in 0..@tree.nodes.size { answer.branch.shows(id, word) }
    }
  }

  claim every answer in result {
    every id: NodeId {
      every word: Text {
        if answer.branch.shows(id, word) {
          words.has(word)
            and @postings.has_token(id, word)
            and @tree.is_within(id, answer.branch.id)
        }
      }
    }
  }

  // With no limit, the answers are just the nodes that qualify, and each shows all that it has
  // left.
  claim if limit is none and words.size > 0 {
    every id in 0..@tree.nodes.size {
      (any answer in result { answer.branch.id == id }) == @qualifies(words, kinds, result, id)
    }
  }

  claim if limit is none {
    every answer in result {
      every id in 0..@tree.nodes.size {
        every word in words {
          answer.branch.shows(id, word) == @has_left(result, answer.branch.id, id, word)
        }
      }
    }
  }

  // No node answers twice, and the closest come first.
  claim every j in 0..result.size {
    every i in 0..j {
      result[i].branch.id != result[j].branch.id and result[i].rank() < result[j].rank()
    }
  }

  claim if limit is some(most) { result.size <= most }

  if words.is_empty() { return [] }

  distinct_words = Set.of(words).keys()
  query = @query(distinct_words, kinds)
  choices = choose(@tree, query)
  answers = best_answers(@tree, choices, distinct_words, limit)

  proof verdicts_by_word(self, words, distinct_words, kinds, query, choices)
  proof shown_by_word(self, words, distinct_words, query, choices, answers)
  prove if limit is none { sets_aside_alike(self, choices, answers) } by {
    same_nodes_set_aside(self, choices, answers)
  }

  answers
}

fn Index.query(self, words: [Str], kinds: [Str]) -> Query {
  proved require are_distinct(words)
  claim result.word_count == words.size and @postings.are_hits_of(result.hits, words, 0, words.size)
  claim every kind: Text { result.kinds.has(kind) == kinds.has(kind) }

  Query {
    hits: @postings.hits(words),
    word_count: words.size,
    kinds: Set.of(kinds.map(kind => "{kind}")),
  }
}

// Returns which child to take at each level to get from the root to a node, counting from 0. The id
// has to come from this index.
pub fn Index.path_to(self, id: NodeId) -> List<Size> {
  // By the claims of `Index.new`, that path leads to the same node in the caller's tree.
  claim result == @tree.path_of(id)

  @tree.path_to(id)
}

// The claims of `search` are written in these terms.

// Whether a node is of a permitted kind, and holds every word once its answering descendants are
// set aside.
pub spec fn Index.qualifies(self, words: [Str], kinds: [Str], answers: [Answer], top: Int) -> Bool {
  0 <= top < @tree.nodes.size and kinds.has(@tree.nodes[top].kind) and every word in words {
    any id in 0..@tree.nodes.size { @has_left(answers, top, id, word) }
  }
}

// Whether the node `id` has the word, and counts for `top`.
pub spec fn Index.has_left(self, answers: [Answer], top: Int, id: Int, word: Str) -> Bool {
  @postings.has_token(id, word) and @is_left_to(answers, top, id)
}

// Whether the node `id` is in the branch of `top`, and not in that of an answer below `top`.
pub spec fn Index.is_left_to(self, answers: [Answer], top: Int, id: Int) -> Bool {
  @tree.is_within(id, top) and not any answer in answers {
    answer.branch.id != top
      and @tree.is_within(answer.branch.id, top)
      and @tree.is_within(id, answer.branch.id)
  }
}
