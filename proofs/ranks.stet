// The engine measures a choice by its hits. These lemmas restate that in terms of a node's matches.
part of treesearch

proof fn choice_is_complete(
  search: Search,
  distinct: [Str],
  query: Query,
  choices: [Choice],
  choice: Choice,
) {
  require is_query_for(search, distinct, query)
  require choosing.is_sound(search.index.tree, query, choices, choice)
  claim ranking.is_complete(search.index.tree, choice, distinct.size)
}

spec fn ranks_after_best(search: Search, top: Int, best: [Ranked]) -> Bool {
  any rank: (Size, Size, Size, NodeId) {
    rank.3 == top and search.is_full_rank(rank) and ranking.all_beat(best, rank)
  }
}

// Why a limit keeps the best: a choice that the engine ranks after the answers does so in the
// query's terms too.
proof fn dropped_by_word(search: Search, distinct: [Str], choices: [Choice], best: [Ranked]) {
  tree = search.index.tree

  require has_same_words(search, distinct) and are_distinct(distinct)
  require every choice in choices { has_own_matches(search, distinct, choice) }

  claim every choice in choices {
    if ranking.ranks_after(tree, choice, best) { ranks_after_best(search, choice.node, best) }
  }

  prove every choice in choices {
    every rank: (Size, Size, Size, NodeId) {
      if ranking.is_rank_of(tree, choice, rank) { search.is_full_rank(rank) }
    }
  } by {
    same_rank(search, distinct, choice, rank)
  }
}

proof fn same_rank(search: Search, distinct: [Str], choice: Choice, rank: (Int, Int, Int, Int)) {
  require has_same_words(search, distinct) and are_distinct(distinct)
  require has_own_matches(search, distinct, choice)
  require ranking.is_rank_of(search.index.tree, choice, rank)
  claim search.is_full_rank(rank)

  same_sets(search, distinct, choice)
  same_runs(search, distinct, choice)
}

proof fn same_sets(search: Search, distinct: [Str], choice: Choice) {
  require has_same_words(search, distinct) and are_distinct(distinct)
  require has_own_matches(search, distinct, choice)
  claim every nodes: List<NodeId> {
    search.have_every_word(choice.node, nodes) == closeness.have_every_word(choice.hits, nodes)
  }

  prove every nodes: List<NodeId> {
    every word in 0..distinct.size {
      search.have_word(choice.node, distinct[word], nodes)
        == closeness.have_word(choice.hits, word, nodes)
    }
  } by {
    same_word_in_set(search, distinct, choice, word, nodes)
  }
}

proof fn same_word_in_set(
  search: Search,
  distinct: [Str],
  choice: Choice,
  word: Int,
  nodes: [NodeId],
) {
  require 0 <= word < distinct.size and are_distinct(distinct)
  require has_own_matches(search, distinct, choice)
  claim search.have_word(choice.node, distinct[word], nodes)
    == closeness.have_word(choice.hits, word, nodes)

  prove every hit in choice.hits {
    if hit.word == word {
      pruning.has_hit(choice.hits, distinct, hit.node, hit.position, distinct[word])
        and search.is_match(choice.node, hit.node, hit.position, distinct[word])
    }
  }
}

spec fn has_same_runs(search: Search, distinct: [Str], choice: Choice) -> Bool {
  every start: Int {
    every length: Int {
      search.is_full_run(choice.node, start, length)
        == closeness.is_full_run(search.index.tree, choice.hits, start, length)
    }
  }
}

proof fn same_runs(search: Search, distinct: [Str], choice: Choice) {
  require has_same_words(search, distinct) and are_distinct(distinct)
  require has_own_matches(search, distinct, choice)
  claim has_same_runs(search, distinct, choice)

  prove every start: Int {
    every length: Int {
      every word in 0..distinct.size {
        search.run_has(choice.node, distinct[word], start, length)
          == closeness.run_has(search.index.tree, choice.hits, word, start, length)
      }
    }
  }
}
