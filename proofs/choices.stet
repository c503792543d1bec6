// The engine chooses nodes by their hits, whose words are numbers. These lemmas restate that in
// terms of the nodes that qualify and the caller's words.
part of treesearch

// Whether the query has the hits of the words, which it numbers by their place in `distinct`.
spec fn is_query_for(search: Search, distinct: [Str], query: Query) -> Bool {
  has_same_words(search, distinct)
    and query.word_count == distinct.size
    and are_counted_hits(search.index, distinct, search.options, query.hits)
    and are_lenders_for(search, distinct, query.lenders)
    and every kind: Text { query.kinds.has(kind) == search.kinds.has(kind) }
}

// Whether the hits are in order, and are just the occurrences of the words that count.
spec fn are_counted_hits(index: Index, words: [Str], options: Options, hits: [Hit]) -> Bool {
  are_in_order(hits)
    and (every hit in hits {
      hit.word < words.size
        and index.postings.has_token_at(hit.node, hit.position, words[hit.word])
        and scope.counts(index.tree, options, hit.node, words[hit.word])
    })
    and every number, word in words {
      every id: NodeId {
        every position: Size {
          if index.postings.has_token_at(id, position, word)
              and scope.counts(index.tree, options, id, word) {
            has_hit_at(hits, id, position, number)
          }
        }
      }
    }
}

spec fn has_hit_at(hits: [Hit], id: Int, position: Int, word: Int) -> Bool {
  any hit in hits {
    hit.node == id and hit.position == position and hit.word == word
  }
}

spec fn has_same_words(search: Search, distinct: [Str]) -> Bool {
  are_distinct(distinct)
    and (every word in search.words { distinct.has(word) })
    and every word in distinct { search.words.has(word) }
}

// Whether the choices are all that `choose` claims them to be.
spec fn are_chosen(search: Search, query: Query, choices: [Choice]) -> Bool {
  (every choice in choices { choosing.is_sound(search.index.tree, query, choices, choice) })
    and choosing.misses_none_from(search.index.tree, query, choices, 0)
}

// Whether just the nodes that qualify are chosen, from `first` on.
spec fn agree_from(search: Search, choices: [Choice], first: Int) -> Bool {
  every top in first..search.index.tree.nodes.size {
    search.qualifies(top) == any choice in choices { choice.node == top }
  }
}

// Whether a choice's hits are just the matches that are left to its node.
spec fn has_own_matches(search: Search, distinct: [Str], choice: Choice) -> Bool {
  (every hit in choice.hits {
    hit.word < distinct.size
      and search.is_match(choice.node, hit.node, hit.position, distinct[hit.word])
  })
    and every number, word in distinct {
      every id: NodeId {
        every position: Size {
          if search.is_match(choice.node, id, position, word) {
            has_hit_at(choice.hits, id, position, number)
          }
        }
      }
    }
}

// Whether a choice has all that it needs to become a true answer.
spec fn is_ready(search: Search, distinct: [Str], lenders: Lenders, choice: Choice) -> Bool {
  has_own_matches(search, distinct, choice)
    and ranking.is_complete(search.index.tree, choice, distinct.size)
    and borrowing.can_borrow(lenders, choice, distinct.size)
}

proof fn choices_qualify(search: Search, distinct: [Str], query: Query, choices: [Choice]) {
  require is_query_for(search, distinct, query) and are_chosen(search, query, choices)
  claim agree_from(search, choices, 0)
  claim every choice in choices { is_ready(search, distinct, query.lenders, choice) }

  verdicts_agree(search, distinct, query, choices, 0)
  prove every choice in choices { is_ready(search, distinct, query.lenders, choice) } by {
    choice_has_own_matches(search, distinct, query, choices, choice)
    choice_is_complete(search, distinct, choice)
    choice_can_borrow(search.index.tree, query, choices, choice)
  }
}

proof fn choice_has_own_matches(
  search: Search,
  distinct: [Str],
  query: Query,
  choices: [Choice],
  choice: Choice,
) {
  require has_same_words(search, distinct) and agree_from(search, choices, 0)
  require are_counted_hits(search.index, distinct, search.options, query.hits)
  require choosing.is_sound(search.index.tree, query, choices, choice)
  claim has_own_matches(search, distinct, choice) and choice.hits.size > 0

  same_nodes_left(search, choices, choice.node)
  prove every hit in choice.hits {
    query.hits.has(hit) and search.is_left_to(choice.node, hit.node)
  }

  prove every hit in query.hits {
    if search.is_left_to(choice.node, hit.node) { choice.hits.has(hit) }
  }
}

proof fn choice_is_complete(search: Search, distinct: [Str], choice: Choice) {
  require has_own_matches(search, distinct, choice)
    and choice.hits.size > 0
    and are_in_order(choice.hits)
  claim ranking.is_complete(search.index.tree, choice, distinct.size)
}

proof fn choice_can_borrow(tree: Tree, query: Query, choices: [Choice], choice: Choice) {
  require choosing.is_sound(tree, query, choices, choice)
  claim borrowing.can_borrow(query.lenders, choice, query.word_count)
}

// A node's verdict only depends on those of the nodes after it.
proof fn verdicts_agree(
  search: Search,
  distinct: [Str],
  query: Query,
  choices: [Choice],
  first: Int,
) {
  require is_query_for(search, distinct, query) and are_chosen(search, query, choices)
  require 0 <= first <= search.index.tree.nodes.size
  claim agree_from(search, choices, first)
  decreases search.index.tree.nodes.size - first

  if first < search.index.tree.nodes.size {
    verdicts_agree(search, distinct, query, choices, first + 1)
    same_verdict(search, distinct, query, choices, first)
  }
}

proof fn same_verdict(search: Search, distinct: [Str], query: Query, choices: [Choice], top: Int) {
  require is_query_for(search, distinct, query)
  require 0 <= top < search.index.tree.nodes.size and agree_from(search, choices, top + 1)
  claim search.qualifies(top) == choosing.qualifies(search.index.tree, query, choices, top)

  prove every number, word in distinct {
    search.holds(top, word) == is_word_left(search.index.tree, query, choices, top, number)
  } by {
    same_word_left(search, distinct, query, choices, top, number)
  }

  prove every number, word in distinct {
    search.is_lent(top, word) == query.lenders.lend_word(top, number)
  }
}

spec fn is_word_left(tree: Tree, query: Query, choices: [Choice], top: Int, word: Int) -> Bool {
  any hit in query.hits {
    hit.word == word and choosing.is_left_to(tree, choices, hit.node, top)
  }
}

proof fn same_word_left(
  search: Search,
  distinct: [Str],
  query: Query,
  choices: [Choice],
  top: Int,
  word: Int,
) {
  require 0 <= word < distinct.size
    and search.words.has(distinct[word])
    and agree_from(search, choices, top + 1)
  require are_counted_hits(search.index, distinct, search.options, query.hits)
  claim search.holds(top, distinct[word])
    == is_word_left(search.index.tree, query, choices, top, word)

  same_nodes_left(search, choices, top)
}

proof fn same_nodes_left(search: Search, choices: [Choice], top: Int) {
  require agree_from(search, choices, top + 1)
  claim every id: Int {
    search.is_left_to(top, id) == choosing.is_left_to(search.index.tree, choices, id, top)
  }
}

proof fn same_words_held(search: Search, distinct: [Str], choice: Choice) {
  require has_own_matches(search, distinct, choice)
  claim every number, word in distinct {
    search.holds(choice.node, word) == has_word(choice.hits, number)
  }

  claim every hit in choice.hits { search.holds(choice.node, distinct[hit.word]) }
}
