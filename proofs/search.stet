// The engine's claims are about hits, whose words are numbers, and about choices. These lemmas
// restate them for `search`, in terms of the caller's words and the answers.
part of treesearch

// Whether the query has the hits of the words, which it numbers by their place in `distinct`.
spec fn is_query_for(search: Search, distinct: [Str], query: Query) -> Bool {
  has_same_words(search, distinct)
    and query.word_count == distinct.size
    and are_counted_hits(search.index, distinct, search.options, query.hits)
    and every kind: Text { query.kinds.has(kind) == search.kinds.has(kind) }
}

// Whether the hits are in order, and are just the occurrences of the words that count.
spec fn are_counted_hits(index: Index, words: [Str], options: Options, hits: [Hit]) -> Bool {
  are_in_order(hits) and every hit: Hit {
    hits.has(hit)
      == (hit.word < words.size
        and index.postings.has_token_at(hit.node, hit.position, words[hit.word])
        and scope.counts(index.tree, options, hit.node, words[hit.word]))
  }
}

spec fn has_same_words(search: Search, distinct: [Str]) -> Bool {
  search.words.size > 0
    and (every word in search.words { distinct.has(word) })
    and every word in distinct { search.words.has(word) }
}

// Whether the choices are all that `choose` claims them to be.
spec fn are_chosen(search: Search, query: Query, choices: [Choice]) -> Bool {
  (every choice in choices { choosing.is_sound(search.index.tree, query, choices, choice) })
    and choosing.misses_none_from(search.index.tree, query, choices, 0)
}

// Whether just the nodes that qualify are chosen, from `first` on.
spec fn agree_from(search: Search, choices: [Choice], first: Int) -> Bool {
  every top in first..search.index.tree.nodes.size {
    search.qualifies(top) == any choice in choices { choice.node == top }
  }
}

// Whether a choice's hits are just the matches that are left to its node.
spec fn has_own_matches(search: Search, distinct: [Str], choice: Choice) -> Bool {
  every id: NodeId {
    every position: Size {
      every word: Text {
        pruning.has_hit(choice.hits, distinct, id, position, word)
          == search.is_match(choice.node, id, position, word)
      }
    }
  }
}

proof fn choices_qualify(search: Search, distinct: [Str], query: Query, choices: [Choice]) {
  require is_query_for(search, distinct, query) and are_chosen(search, query, choices)
  claim agree_from(search, choices, 0)
  claim every choice in choices { has_own_matches(search, distinct, choice) }

  verdicts_agree(search, distinct, query, choices, 0)
  prove every choice in choices { has_own_matches(search, distinct, choice) } by {
    same_nodes_left(search, choices, choice.node)
  }
}

// A node's verdict only depends on those of the nodes after it.
proof fn verdicts_agree(
  search: Search,
  distinct: [Str],
  query: Query,
  choices: [Choice],
  first: Int,
) {
  require is_query_for(search, distinct, query) and are_chosen(search, query, choices)
  require 0 <= first <= search.index.tree.nodes.size
  claim agree_from(search, choices, first)
  decreases search.index.tree.nodes.size - first

  if first < search.index.tree.nodes.size {
    verdicts_agree(search, distinct, query, choices, first + 1)
    same_verdict(search, distinct, query, choices, first)
  }
}

proof fn same_verdict(search: Search, distinct: [Str], query: Query, choices: [Choice], top: Int) {
  require is_query_for(search, distinct, query)
  require 0 <= top < search.index.tree.nodes.size and agree_from(search, choices, top + 1)
  claim search.qualifies(top) == choosing.qualifies(search.index.tree, query, choices, top)

  same_nodes_left(search, choices, top)
}

proof fn same_nodes_left(search: Search, choices: [Choice], top: Int) {
  require agree_from(search, choices, top + 1)
  claim every id: Int {
    search.is_left_to(top, id) == choosing.is_left_to(search.index.tree, choices, id, top)
  }
}

proof fn own_matches_have_every_word(search: Search, branch: Branch) {
  require search.qualifies(branch.id) and search.shows_own_matches(branch)
  claim shows_every_word(search, branch)
}

spec fn shows_every_word(search: Search, branch: Branch) -> Bool {
  every word in search.words {
    any id in 0..search.index.tree.nodes.size { branch.shows(id, word) }
  }
}
