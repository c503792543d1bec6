// The terms that the claims of `search` are written in. They say what the answers should be from
// the index and the query alone, and use none of the code that finds or measures them.
part of treesearch

pub spec data Search { index: Index, words: [Str], kinds: [Str], options: Options = Options {} }

// Whether the node `id` has this query word at this position, and the options let it count.
pub spec fn Search.counts_at(self, id: Int, position: Int, word: Str) -> Bool {
  @words.has(word)
    and @index.postings.has_token_at(id, position, word)
    and scope.counts(@index.tree, @options, id, word)
}

// Whether a node is of a permitted kind, and holds every word once its answering descendants are
// set aside. A limit plays no part in that.
pub spec fn Search.qualifies(self, top: Int) -> Bool {
  decreases (max(@index.tree.nodes.size - top, 0), 2)

  nodes = @index.tree.nodes
  0 <= top < nodes.size
    and @kinds.has(nodes[top].kind)
    and @words.size > 0
    and every word in @words { @holds(top, word) }
}

// Whether `top` has a match of the word, once its answering descendants are set aside.
pub spec fn Search.holds(self, top: Int, word: Str) -> Bool {
  decreases (max(@index.tree.nodes.size - top, 0), 1)

  any id: NodeId {
    any position: Size { @counts_at(id, position, word) and @is_left_to(top, id) }
  }
}

// Whether the node `id` is in the branch of `top`, and not in that of an answer below `top`.
pub spec fn Search.is_left_to(self, top: Int, id: Int) -> Bool {
  decreases (max(@index.tree.nodes.size - top, 0), 0)

  @index.tree.is_within(id, top) and not any below in top + 1..@index.tree.nodes[top].end {
    @index.tree.is_within(id, below) and @qualifies(below)
  }
}

// Whether the node `id` has this query word at this position, and it counts for `top`.
pub spec fn Search.is_match(self, top: Int, id: Int, position: Int, word: Str) -> Bool {
  @counts_at(id, position, word) and @is_left_to(top, id)
}

// Whether each of the answers ranks before the node `top`, by its true spread and span.
pub spec fn Search.ranks_after(self, top: Int, answers: [Answer]) -> Bool {
  any rank: (Size, Size, NodeId) {
    rank.2 == top and @is_rank(rank) and ranking.all_beat(answers, rank)
  }
}

// Whether a rank has the true spread and span of its node.
pub spec fn Search.is_rank(self, rank: (Int, Int, Int)) -> Bool {
  opaque

  (spread, span, top) = rank
  @is_spread(top, spread) and @is_span(top, span)
}

// Whether some nodes that have a match of every word for `top` are within this many edges of each
// other, and no such nodes are closer.
pub spec fn Search.is_spread(self, top: Int, least: Int) -> Bool {
  (any nodes: List<NodeId> {
    @have_every_word(top, nodes) and are_close(@index.tree, nodes, least)
  })
    and every nodes: List<NodeId> {
      if @have_every_word(top, nodes) { not are_close(@index.tree, nodes, least - 1) }
    }
}

pub spec fn Search.have_every_word(self, top: Int, nodes: [NodeId]) -> Bool {
  every word in @words { @have_word(top, word, nodes) }
}

pub spec fn Search.have_word(self, top: Int, word: Str, nodes: [NodeId]) -> Bool {
  any id in nodes {
    any position: Size { @is_match(top, id, position, word) }
  }
}

// Whether some run of this many tokens has a match of every word for `top`, and no shorter one
// does.
pub spec fn Search.is_span(self, top: Int, shortest: Int) -> Bool {
  (any start: Int { @is_full_run(top, start, shortest) }) and every start: Int {
    every length: Int {
      if @is_full_run(top, start, length) { shortest <= length }
    }
  }
}

pub spec fn Search.is_full_run(self, top: Int, start: Int, length: Int) -> Bool {
  every word in @words { @run_has(top, word, start, length) }
}

pub spec fn Search.run_has(self, top: Int, word: Str, start: Int, length: Int) -> Bool {
  any id: NodeId {
    any position: Size {
      @is_match(top, id, position, word)
        and start <= @index.tree.number_of(id, position) < start + length
    }
  }
}

pub spec fn Search.shows_own_matches(self, branch: Branch) -> Bool {
  every id: NodeId {
    every position: Size {
      every word: Text {
        branch.shows_at(id, position, word) == @is_match(branch.id, id, position, word)
      }
    }
  }
}
