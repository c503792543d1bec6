// The engine's claims are about hits, whose words are numbers, and about choices. These lemmas
// restate them for `search`, in terms of the caller's words and the answers.
part of treesearch

// Whether the query has the hits of the words, which it numbers by their place in `distinct`.
spec fn is_query_for(index: Index, words: [Str], distinct: [Str], query: Query) -> Bool {
  (every word in words { distinct.has(word) })
    and (every word in distinct { words.has(word) })
    and query.word_count == distinct.size
    and index.postings.are_hits_of(query.hits, distinct, 0, distinct.size)
}

spec fn counts_for(index: Index, choices: [choosing.Choice], top: Int, id: Int, word: Str) -> Bool {
  index.postings.has_token(id, word) and choosing.is_left_to(index.tree, choices, id, top)
}

spec fn holds_word(index: Index, choices: [choosing.Choice], top: Int, word: Str) -> Bool {
  any id in 0..index.tree.nodes.size { counts_for(index, choices, top, id, word) }
}

proof fn verdicts_by_word(
  index: Index,
  words: [Str],
  distinct: [Str],
  kinds: [Str],
  query: Query,
  choices: [choosing.Choice],
) {
  require is_query_for(index, words, distinct, query)
  require every kind: Text { query.kinds.has(kind) == kinds.has(kind) }
  claim every top in 0..index.tree.nodes.size {
    choosing.qualifies(index.tree, query, choices, top)
      == (kinds.has(index.tree.nodes[top].kind)
        and every word in words { holds_word(index, choices, top, word) })
  }
}

proof fn shown_by_word(
  index: Index,
  words: [Str],
  distinct: [Str],
  query: Query,
  choices: [choosing.Choice],
  answers: [Answer],
) {
  require is_query_for(index, words, distinct, query)
  require every choice in choices { choosing.is_sound(index.tree, query, choices, choice) }
  require every answer in answers {
    any choice in choices { ranking.is_answer_for(index.tree, distinct, choice, answer) }
  }

  claim every answer in answers {
    every id: NodeId {
      every word: Text {
        answer.branch.shows(id, word)
          == (words.has(word) and counts_for(index, choices, answer.branch.id, id, word))
      }
    }
  }

  prove every choice in choices {
    every id: NodeId {
      every word: Text {
        pruning.has_hit(choice.hits, distinct, id, word)
          == (pruning.has_hit(query.hits, distinct, id, word)
            and choosing.is_left_to(index.tree, choices, id, choice.node))
      }
    }
  }
}

spec fn sets_aside_alike(index: Index, choices: [choosing.Choice], answers: [Answer]) -> Bool {
  every top in 0..index.tree.nodes.size {
    every id in 0..index.tree.nodes.size {
      index.is_left_to(answers, top, id) == choosing.is_left_to(index.tree, choices, id, top)
    }
  }
}

proof fn same_nodes_set_aside(index: Index, choices: [choosing.Choice], answers: [Answer]) {
  require every choice in choices {
    any answer in answers { answer.branch.id == choice.node }
  }

  require every answer in answers {
    any choice in choices { answer.branch.id == choice.node }
  }

  claim sets_aside_alike(index, choices, answers)
}
