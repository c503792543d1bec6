// Why the answers that are built from a shortlist meet the claims of a search.
part of treesearch

spec fn Shortlist.is_for(self, search: Search, limit: Size?) -> Bool {
  has_same_words(search, @words)
    and are_lenders_for(search, @words, @lenders)
    and @lenders.are_in(search.index.tree)
    and (every choice in @choices { is_ready(search, @words, @lenders, choice) })
    and agree_from(search, @choices, 0)
    and ranking.are_best_of(search.index.tree, @choices, limit, @best)
}

// An Answer is a FullAnswer that borrows nothing and leaves nothing out, so one proof serves both.
spec fn as_full(answer: Answer) -> FullAnswer {
  FullAnswer { branch: answer.branch, spread: answer.spread, span: answer.span, borrowed: [] }
}

// Whether an answer is all that it should be for its entry in the shortlist.
spec fn is_answer_for(search: Search, entry: Ranked, answer: FullAnswer) -> Bool {
  is_cut_from(search.index.tree, answer.branch)
    and shows_right_matches(search, answer.branch, answer.left_out)
    and answer.rank() == entry.rank.as_tuple()
    and search.lists_loans(entry.rank.node, answer.borrowed)
}

proof fn answers_are_right(search: Search, limit: Size?, found: Shortlist, answers: [FullAnswer]) {
  require found.is_for(search, limit) and answers.size == found.best.size
  require every at, answer in answers { is_answer_for(search, found.best[at], answer) }
  claim every answer in answers {
    search.qualifies(answer.branch.id) and search.is_full_rank(answer.rank())
  }

  claim every answer in answers {
    search.has_every_word(answer) and search.stays_in_scope(answer)
  } by {
    answer_does_no_harm(search, answer)
  }

  claim every id in 0..search.index.tree.nodes.size {
    if search.qualifies(id) and not answers.any(answer => answer.branch.id == id) {
      limit == answers.size and search.ranks_after_full(id, answers)
    }
  }

  // The engine's claims are about the entries, and each of those has become an answer.
  prove every at, entry in found.best { answers[at].branch.id == entry.rank.node }

  // The engine's ranks are the true ones, even for the choices that the limit drops.
  prove every choice in found.choices {
    every rank: Rank {
      if ranking.is_rank_of(search.index.tree, choice, rank) {
        search.is_full_rank(rank.as_tuple())
      }
    }
  } by {
    same_rank(search, found.words, choice, rank)
  }
}

proof fn answer_does_no_harm(search: Search, answer: FullAnswer) {
  require search.qualifies(answer.branch.id)
    and is_cut_from(search.index.tree, answer.branch)
    and search.shows_earliest_matches(answer.branch)
  require search.lists_loans(answer.branch.id, answer.borrowed)
  claim search.has_every_word(answer) and search.stays_in_scope(answer)

  held_words_are_shown(search, answer.branch)
}

proof fn held_words_are_shown(search: Search, branch: Branch) {
  require search.shows_earliest_matches(branch)
  claim every word in search.words {
    if search.holds(branch.id, word) {
      any id in 0..search.index.tree.nodes.size { branch.shows(id, word) }
    }
  }
}

// With no options, a choice's whole tree is all that there is to say of it.
proof fn plain_answer_is_full(
  search: Search,
  limit: Size?,
  found: Shortlist,
  choice: Choice,
  branch: Branch,
) {
  require search.options.headings.size == 0 and search.options.matches_shown is none
  require found.is_for(search, limit) and found.choices.has(choice)
  require branch.id == choice.node and shows_hits(branch, found.words, choice.hits)
  require branch.match_count() == choice.hits.size
  claim shows_right_matches(search, branch, 0)
  claim choice.borrow_count == 0 and search.lists_loans(choice.node, [])

  nothing_is_borrowed(search, choice.node)
  same_count(search, found.words, choice)
  shown_matches_are_right(search, found.words, choice, branch, 0)
}

// With no headings nothing is borrowed, so the order is by spread and span alone.
proof fn plain_ranks_suffice(search: Search, answers: [Answer]) {
  require search.options.headings.size == 0
  claim every id: Int {
    if search.qualifies(id) and search.ranks_after_full(id, answers.map(as_full)) {
      search.ranks_after(id, answers)
    }
  } by {
    nothing_is_borrowed(search, id)
  }
}

proof fn nothing_is_borrowed(search: Search, top: Int) {
  require search.options.headings.size == 0 and search.qualifies(top)
  claim every word in search.words { search.holds(top, word) }
  claim search.lacking_count(top) == 0
}
