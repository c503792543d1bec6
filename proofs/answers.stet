// Why the answers that are built from a shortlist meet the claims of a search.
part of treesearch

spec fn Shortlist.is_for(self, search: Search) -> Bool {
  has_same_words(search, @words)
    and are_lenders_for(search, @words, @lenders)
    and @lenders.are_in(search.index.tree)
    and (every choice in @choices { is_ready(search, @words, @lenders, choice) })
    and every entry in @best {
      entry.at < @choices.size
        and entry.rank.node == @choices[entry.at].node
        and entry.rank.borrow_count == @choices[entry.at].borrow_count
    }
}

spec fn is_branch_of(search: Search, top: Int, branch: Branch) -> Bool {
  branch.id == top and is_cut_from(search.index.tree, branch) and search.shows_own_matches(branch)
}

spec fn is_answer_for(search: Search, entry: Ranked, answer: Answer) -> Bool {
  is_branch_of(search, entry.rank.node, answer.branch)
    and answer.spread == entry.rank.spread
    and answer.span == entry.rank.span
}

spec fn is_full_answer_for(search: Search, entry: Ranked, answer: FullAnswer) -> Bool {
  is_cut_from(search.index.tree, answer.branch)
    and shows_right_matches(search, answer.branch, answer.left_out)
    and answer.rank() == entry.rank.as_tuple()
    and search.lists_loans(entry.rank.node, answer.borrowed)
}

spec fn shows_hits(branch: Branch, distinct: [Str], hits: [Hit]) -> Bool {
  every id: NodeId {
    every position: Size {
      every word: Text {
        branch.shows_at(id, position, word) == pruning.has_hit(hits, distinct, id, position, word)
      }
    }
  }
}

proof fn shown_by_word(search: Search, distinct: [Str], choice: Choice, branch: Branch) {
  require has_same_words(search, distinct) and has_own_matches(search, distinct, choice)
  require branch.id == choice.node and shows_hits(branch, distinct, choice.hits)
  claim search.shows_own_matches(branch)
}

proof fn full_answers_are_right(
  search: Search,
  limit: Size?,
  best: [Ranked],
  answers: [FullAnswer],
) {
  require are_best(search, limit, best) and answers.size == best.size
  require every at, answer in answers { is_full_answer_for(search, best[at], answer) }
  claim every answer in answers {
    search.has_every_word(answer) and search.stays_in_scope(answer)
  } by {
    answer_does_no_harm(search, answer)
  }

  claim every id in 0..search.index.tree.nodes.size {
    if search.qualifies(id) and not has_full_answer_at(answers, id) {
      limit == answers.size and search.ranks_after_full(id, answers)
    }
  }

  prove every at, entry in best { answers[at].branch.id == entry.rank.node }
}

proof fn answer_does_no_harm(search: Search, answer: FullAnswer) {
  require search.qualifies(answer.branch.id)
    and is_cut_from(search.index.tree, answer.branch)
    and search.shows_earliest_matches(answer.branch)
  require search.lists_loans(answer.branch.id, answer.borrowed)
  claim search.has_every_word(answer) and search.stays_in_scope(answer)

  held_words_are_shown(search, answer.branch)
}

proof fn held_words_are_shown(search: Search, branch: Branch) {
  require search.shows_earliest_matches(branch)
  claim every word in search.words {
    if search.holds(branch.id, word) {
      any id in 0..search.index.tree.nodes.size { branch.shows(id, word) }
    }
  }
}

// With no headings nothing is borrowed, so the order is by spread and span alone.
proof fn answers_are_right(search: Search, limit: Size?, best: [Ranked], answers: [Answer]) {
  require search.options.headings.size == 0
  require are_best(search, limit, best) and answers.size == best.size
  require every at, answer in answers { is_answer_for(search, best[at], answer) }
  claim every entry in best { entry.rank.borrow_count == 0 }
  claim every answer in answers { shows_every_word(search, answer.branch) } by {
    held_words_are_shown(search, answer.branch)
  }

  claim every id in 0..search.index.tree.nodes.size {
    if search.qualifies(id) and not has_answer_at(answers, id) {
      limit == answers.size and search.ranks_after(id, answers)
    }
  }

  prove every at, entry in best {
    answers[at].branch.id == entry.rank.node and entry.rank.borrow_count == 0
  } by {
    nothing_is_borrowed(search, entry.rank.node)
  }

  prove every rank: Rank {
    if search.qualifies(rank.node)
        and search.is_full_rank(rank.as_tuple())
        and ranking.all_beat(best, rank) {
      search.ranks_after(rank.node, answers)
    }
  } by {
    nothing_is_borrowed(search, rank.node)
  }
}

proof fn nothing_is_borrowed(search: Search, top: Int) {
  require search.options.headings.size == 0 and search.qualifies(top)
  claim every word in search.words { search.holds(top, word) }
  claim search.lacking_count(top) == 0
}

spec fn shows_every_word(search: Search, branch: Branch) -> Bool {
  every word in search.words {
    any id in 0..search.index.tree.nodes.size { branch.shows(id, word) }
  }
}
