// The terms that the claims of a search are written in. They say what the answers should be from
// the index and the query alone, and use none of the code that finds or measures them.
part of treesearch

pub spec data Search { index: Index, words: [Str], kinds: [Str], options: Options = Options {} }

// Whether the node `id` has this query word at this position, and the options let it count.
pub spec fn Search.counts_at(self, id: Int, position: Int, word: Str) -> Bool {
  @words.has(word)
    and @index.postings.has_token_at(id, position, word)
    and scope.counts(@index.tree, @options, id, word)
}

// Whether a node is of a permitted kind and, once its answering descendants are set aside, holds
// some word and is lent the rest. A limit plays no part in that.
pub spec fn Search.qualifies(self, top: Int) -> Bool {
  decreases (max(@index.tree.nodes.size - top, 0), 2)

  nodes = @index.tree.nodes
  0 <= top < nodes.size
    and @kinds.has(nodes[top].kind)
    and (any word in @words { @holds(top, word) })
    and every word in @words { @holds(top, word) or @is_lent(top, word) }
}

pub spec fn Search.is_lent(self, top: Int, word: Str) -> Bool {
  any id: NodeId {
    any position: Size { @lends(top, id, position, word) }
  }
}

// Whether the node `id` is a heading above `top`, and the word counts at this position in it.
pub spec fn Search.lends(self, top: Int, id: Int, position: Int, word: Str) -> Bool {
  @index.tree.is_below(top, id)
    and @options.headings.has(@index.tree.nodes[id].kind)
    and @counts_at(id, position, word)
}

// Whether `top` has a match of the word, once its answering descendants are set aside.
pub spec fn Search.holds(self, top: Int, word: Str) -> Bool {
  decreases (max(@index.tree.nodes.size - top, 0), 1)

  any id: NodeId {
    any position: Size { @counts_at(id, position, word) and @is_left_to(top, id) }
  }
}

// Whether the node `id` is in the branch of `top`, and not in that of an answer below `top`.
pub spec fn Search.is_left_to(self, top: Int, id: Int) -> Bool {
  decreases (max(@index.tree.nodes.size - top, 0), 0)

  @index.tree.is_within(id, top) and not any below in top + 1..@index.tree.nodes[top].end {
    @index.tree.is_within(id, below) and @qualifies(below)
  }
}

// Whether the node `id` has this query word at this position, and it counts for `top`.
pub spec fn Search.is_match(self, top: Int, id: Int, position: Int, word: Str) -> Bool {
  @counts_at(id, position, word) and @is_left_to(top, id)
}

// A rank has two shapes, and so has each term about one. An Answer's is (spread, span, node), and a
// FullAnswer's puts the number of borrowed words in front of those. Importers' claims use both
// shapes, so both stay. The "full" terms differ only in that number.

// Whether each of the answers ranks before the node `top`, by its true rank.
pub spec fn Search.ranks_after(self, top: Int, answers: [Answer]) -> Bool {
  any rank: (Size, Size, NodeId) {
    (_, _, node) = rank
    node == top and @is_rank(rank) and every answer in answers { answer.rank() < rank }
  }
}

pub spec fn Search.ranks_after_full(self, top: Int, answers: [FullAnswer]) -> Bool {
  any rank: (Size, Size, Size, NodeId) {
    (_, _, _, node) = rank
    node == top and @is_full_rank(rank) and every answer in answers { answer.rank() < rank }
  }
}

// Whether a rank has the true spread and span of its node.
pub spec fn Search.is_rank(self, rank: (Int, Int, Int)) -> Bool {
  opaque

  (spread, span, top) = rank
  @is_spread(top, spread) and @is_span(top, span)
}

// Whether a rank has the number of words that its node lacks, and then its true spread and span.
pub spec fn Search.is_full_rank(self, rank: (Int, Int, Int, Int)) -> Bool {
  (borrow_count, spread, span, top) = rank
  borrow_count == @lacking_count(top) and @is_rank((spread, span, top))
}

pub spec fn Search.lacking_count(self, top: Int) -> Int {
  without_repeats(@words).count(word => not @holds(top, word))
}

pub spec fn without_repeats(words: [Str]) -> [Str] {
  opaque

  claim are_distinct(result)
  claim (every word in words { result.has(word) }) and every word in result { words.has(word) }

  last = words.last() else return []
  earlier = without_repeats(words[..words.size - 1])
  if earlier.has(last) { earlier } else { earlier + [last] }
}

// Whether some nodes that have a match of every word that `top` holds are within this many edges of
// each other, and no such nodes are closer.
pub spec fn Search.is_spread(self, top: Int, least: Int) -> Bool {
  (any nodes: List<NodeId> {
    @have_every_word(top, nodes) and are_close(@index.tree, nodes, least)
  })
    and every nodes: List<NodeId> {
      if @have_every_word(top, nodes) { not are_close(@index.tree, nodes, least - 1) }
    }
}

// Whether the nodes, between them, have a match of every word that `top` holds. It's only for
// measuring spread, and is unrelated to `has_every_word`. Importers can use both names, so neither
// can change.
pub spec fn Search.have_every_word(self, top: Int, nodes: [NodeId]) -> Bool {
  every word in @words {
    if @holds(top, word) { @have_word(top, word, nodes) }
  }
}

pub spec fn Search.have_word(self, top: Int, word: Str, nodes: [NodeId]) -> Bool {
  any id in nodes {
    any position: Size { @is_match(top, id, position, word) }
  }
}

// Whether some run of this many tokens has a match of every word that `top` holds, and no
// shorter one does.
pub spec fn Search.is_span(self, top: Int, shortest: Int) -> Bool {
  (any start: Int { @is_full_run(top, start, shortest) }) and every start: Int {
    every length: Int {
      if @is_full_run(top, start, length) { shortest <= length }
    }
  }
}

pub spec fn Search.is_full_run(self, top: Int, start: Int, length: Int) -> Bool {
  every word in @words {
    if @holds(top, word) { @run_has(top, word, start, length) }
  }
}

pub spec fn Search.run_has(self, top: Int, word: Str, start: Int, length: Int) -> Bool {
  any id: NodeId {
    any position: Size {
      @is_match(top, id, position, word)
        and start <= @index.tree.number_of(id, position) < start + length
    }
  }
}

pub spec fn Search.shows_own_matches(self, branch: Branch) -> Bool {
  every id: NodeId {
    every position: Size {
      every word: Text {
        branch.shows_at(id, position, word) == @is_match(branch.id, id, position, word)
      }
    }
  }
}

// Whether a tree shows only its own matches, including the first of each word, and only shows
// another if it shows all the earlier ones.
pub spec fn Search.shows_earliest_matches(self, branch: Branch) -> Bool {
  opaque

  every id: NodeId {
    every position: Size {
      every word: Text {
        if branch.shows_at(id, position, word) {
          @is_match(branch.id, id, position, word)
            and (@is_first_of_word(branch.id, id, position, word)
              or @shows_all_before(branch, id, position))
        } else {
          not @is_match(branch.id, id, position, word)
            or shows_word_before(branch, id, position, word)
        }
      }
    }
  }
}

pub spec fn Search.is_first_of_word(self, top: Int, id: Int, position: Int, word: Str) -> Bool {
  every other: NodeId {
    every at: Size {
      if @is_match(top, other, at, word) { (id, position) <= (other, at) }
    }
  }
}

pub spec fn Search.shows_all_before(self, branch: Branch, id: Int, position: Int) -> Bool {
  every other: NodeId {
    every at: Size {
      every word: Text {
        if @is_match(branch.id, other, at, word) and (other, at) < (id, position) {
          branch.shows_at(other, at, word)
        }
      }
    }
  }
}

pub spec fn shows_word_before(branch: Branch, id: Int, position: Int, word: Str) -> Bool {
  any other: NodeId {
    any at: Size {
      branch.shows_at(other, at, word) and (other, at) < (id, position)
    }
  }
}

// Whether a tree shows as near to `matches_shown` as it can, and `left_out` counts the rest.
pub spec fn Search.shows_right_number(self, branch: Branch, left_out: Int) -> Bool {
  total = branch.match_count() + left_out
  @is_match_count(branch.id, total) and match @options.matches_shown {
    some(wanted) => branch.match_count() == min(total, max(wanted, @held_count(branch.id)))
    none => left_out == 0
  }
}

// How many of the words `top` has a match of, which is the fewest matches that it can show.
pub spec fn Search.held_count(self, top: Int) -> Int {
  without_repeats(@words).size - @lacking_count(top)
}

// Whether `top` has this many matches in all.
pub spec fn Search.is_match_count(self, top: Int, count: Int) -> Bool {
  opaque

  any places: List<(NodeId, Size)> { @are_match_places(top, places) and places.size == count }
}

// Whether the list has just the node and position of each match of `top`, once each.
pub spec fn Search.are_match_places(self, top: Int, places: [(NodeId, Size)]) -> Bool {
  (every j in 0..places.size {
    every i in 0..j { places[i] < places[j] }
  })
    and every id: NodeId {
      every position: Size {
        places.has((id, position)) == any word in @words { @is_match(top, id, position, word) }
      }
    }
}

// Whether the list is in document order, and has just the words that `top` lacks.
pub spec fn Search.lists_loans(self, top: Int, borrowed: [Borrowed]) -> Bool {
  (every loan in borrowed { not @holds(top, loan.word) and @is_true_loan(top, loan) })
    and (every word in @words {
      @holds(top, word) or any loan in borrowed { loan.word == word }
    })
    and every j in 0..borrowed.size {
      every i in 0..j {
        (borrowed[i].id, borrowed[i].position) < (borrowed[j].id, borrowed[j].position)
      }
    }
}

// Whether a loan is from the right place, and has that heading's kind and label.
pub spec fn Search.is_true_loan(self, top: Int, loan: Borrowed) -> Bool {
  @lends_first(top, loan.id, loan.position, loan.word)
    and loan.kind == @index.tree.nodes[loan.id].kind
    and loan.label == @index.tree.nodes[loan.id].label
}

// Whether this is the nearest heading that lends the word to `top`, and its first position there.
pub spec fn Search.lends_first(self, top: Int, id: Int, position: Int, word: Str) -> Bool {
  @lends(top, id, position, word) and every other: NodeId {
    every at: Size {
      if @lends(top, other, at, word) { other < id or (other == id and at >= position) }
    }
  }
}

// Whether an answer shows each query word in its tree, or borrows it from a node above it. It's
// unrelated to `have_every_word`.
pub spec fn Search.has_every_word(self, answer: FullAnswer) -> Bool {
  every word in @words {
    (any id in 0..@index.tree.nodes.size { answer.branch.shows(id, word) })
      or any loan in answer.borrowed {
        loan.word == word and @index.tree.is_below(answer.branch.id, loan.id)
      }
  }
}

// Whether an answer is of a permitted kind and isn't skipped, and each word that it shows or
// borrows is really there, and counts.
pub spec fn Search.stays_in_scope(self, answer: FullAnswer) -> Bool {
  @kinds.has(answer.branch.kind)
    and not scope.is_inside(@index.tree, answer.branch.id, @options.skipped)
    and (every loan in answer.borrowed { @counts_at(loan.id, loan.position, loan.word) })
    and every id: NodeId {
      every position: Size {
        every word: Text {
          if answer.branch.shows_at(id, position, word) { @counts_at(id, position, word) }
        }
      }
    }
}
