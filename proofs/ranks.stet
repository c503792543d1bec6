// The engine measures a choice by its hits. These lemmas restate that in terms of a node's matches.
part of treesearch

proof fn choice_is_complete(
  search: Search,
  distinct: [Str],
  query: Query,
  choices: [Choice],
  choice: Choice,
) {
  require is_query_for(search, distinct, query)
  require choosing.is_sound(search.index.tree, query, choices, choice)
  claim ranking.is_complete(search.index.tree, choice, distinct.size)
}

proof fn ranks_by_word(search: Search, distinct: [Str], choices: [Choice], answers: [Answer]) {
  require has_same_words(search, distinct) and are_distinct(distinct)
  require every choice in choices { has_own_matches(search, distinct, choice) }
  require every answer in answers {
    any choice in choices {
      ranking.is_answer_for(search.index.tree, distinct, choice, answer)
    }
  }

  claim every answer in answers { search.is_span(answer.branch.id, answer.span) }

  prove every choice in choices { has_same_runs(search, distinct, choice) } by {
    same_runs(search, distinct, choice)
  }
}

spec fn has_same_runs(search: Search, distinct: [Str], choice: Choice) -> Bool {
  every start: Int {
    every length: Int {
      search.is_full_run(choice.node, start, length)
        == closeness.is_full_run(search.index.tree, choice.hits, distinct.size, start, length)
    }
  }
}

proof fn same_runs(search: Search, distinct: [Str], choice: Choice) {
  require has_same_words(search, distinct) and are_distinct(distinct)
  require has_own_matches(search, distinct, choice)
  claim has_same_runs(search, distinct, choice)

  prove every start: Int {
    every length: Int {
      every word in 0..distinct.size {
        search.run_has(choice.node, distinct[word], start, length)
          == closeness.run_has(search.index.tree, choice.hits, word, start, length)
      }
    }
  } by {
    same_word_in_run(search, distinct, choice, word, start, length)
  }
}

proof fn same_word_in_run(
  search: Search,
  distinct: [Str],
  choice: Choice,
  word: Int,
  start: Int,
  length: Int,
) {
  require 0 <= word < distinct.size and are_distinct(distinct)
  require has_own_matches(search, distinct, choice)
  claim search.run_has(choice.node, distinct[word], start, length)
    == closeness.run_has(search.index.tree, choice.hits, word, start, length)

  prove every hit in choice.hits {
    if hit.word == word {
      pruning.has_hit(choice.hits, distinct, hit.node, hit.position, distinct[word])
        and search.is_match(choice.node, hit.node, hit.position, distinct[word])
    }
  }
}
