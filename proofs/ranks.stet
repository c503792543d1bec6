// The engine measures a choice by its hits. These lemmas restate that in terms of a node's matches.
part of treesearch

proof fn same_rank(search: Search, distinct: [Str], choice: Choice, rank: Rank) {
  require has_same_words(search, distinct) and has_own_matches(search, distinct, choice)
  require choice.borrow_count == lacking_count(choice.hits, distinct.size)
  require ranking.is_rank_of(search.index.tree, choice, rank)
  claim search.is_full_rank(rank.as_tuple())

  prove rank.borrow_count == search.lacking_count(choice.node) by {
    same_count(search, distinct, choice)
  }

  prove search.is_spread(choice.node, rank.spread) by { same_sets(search, distinct, choice) }
  prove search.is_span(choice.node, rank.span) by { same_runs(search, distinct, choice) }
}

proof fn same_count(search: Search, distinct: [Str], choice: Choice) {
  require has_same_words(search, distinct) and has_own_matches(search, distinct, choice)
  claim search.lacking_count(choice.node) == lacking_count(choice.hits, distinct.size)

  same_words_held(search, distinct, choice)
  prove is_permutation(without_repeats(search.words), distinct) by {
    same_distinct_words(search, distinct)
  }
}

proof fn same_distinct_words(search: Search, distinct: [Str]) {
  require has_same_words(search, distinct)
  claim is_permutation(without_repeats(search.words), distinct)

  keys = without_repeats(search.words)
  prove every word in keys + distinct { keys.count_of(word) == distinct.count_of(word) } by {
    occurs_once(keys, word)

    // Neither list has a repeat, and they have the same words.
    occurs_once(distinct, word)
  }
}

proof fn occurs_once(words: [Str], word: Str) {
  require are_distinct(words)
  claim words.count_of(word) == Int(words.has(word))

  if words.size > 0 { occurs_once(words[..words.size - 1], word) }
}

proof fn same_sets(search: Search, distinct: [Str], choice: Choice) {
  require has_same_words(search, distinct) and has_own_matches(search, distinct, choice)
  claim every nodes: List<NodeId> {
    search.have_every_word(choice.node, nodes) == closeness.have_every_word(choice.hits, nodes)
  }

  prove every nodes: List<NodeId> {
    every word in 0..distinct.size {
      search.have_word(choice.node, distinct[word], nodes)
        == closeness.have_word(choice.hits, word, nodes)
    }
  }
}

spec fn has_same_runs(search: Search, choice: Choice) -> Bool {
  every start: Int {
    every length: Int {
      search.is_full_run(choice.node, start, length)
        == closeness.is_full_run(search.index.tree, choice.hits, start, length)
    }
  }
}

proof fn same_runs(search: Search, distinct: [Str], choice: Choice) {
  require has_same_words(search, distinct) and has_own_matches(search, distinct, choice)
  claim has_same_runs(search, choice)

  same_words_held(search, distinct, choice)
  prove every start: Int {
    every length: Int {
      every word in 0..distinct.size {
        search.run_has(choice.node, distinct[word], start, length)
          == closeness.run_has(search.index.tree, choice.hits, word, start, length)
      }
    }
  }
}
