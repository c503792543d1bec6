// Puts the nodes that answer in order, and keeps the best of them.
import ./choosing { Choice, are_last_first }
import ./closeness
import ./paths { are_under }
import ./tree { NodeId, Tree }

// What answers are sorted by. Ranks compare field by field, in this order, and the least is best.
pub data Rank { borrow_count: Size, spread: Size, span: Size, node: NodeId }

Rank is Ordered

// `at` is a choice's index. Its tree isn't built yet, since it may be past the limit.
pub data Ranked { rank: Rank, at: Size }

pub fn best_of(tree: Tree, choices: [Choice], word_count: Size, limit: Size?) -> List<Ranked> {
  proved require are_last_first(choices)
  proved require every choice in choices { is_complete(tree, choice, word_count) }
  claim are_best_of(tree, choices, limit, result)

  var ranking = ranked(tree, choices, word_count)
  if limit is some(most) { ranking.truncate(most) }

  ranking
}

fn ranked(tree: Tree, choices: [Choice], word_count: Size) -> List<Ranked> {
  proved require are_last_first(choices)
  proved require every choice in choices { is_complete(tree, choice, word_count) }
  claim result.size == choices.size
  claim every entry in result {
    entry.at < choices.size and is_rank_of(tree, choices[entry.at], entry.rank)
  }

  claim every at in 0..choices.size {
    any entry in result { entry.at == at }
  }

  claim are_sorted(result)

  var ranking = List<Ranked>()
  ranking.reserve(choices.size)
  for at, choice in choices {
    invariant ranking.size == at
      and every i, entry in ranking { entry.at == i and is_rank_of(tree, choices[i], entry.rank) }

    spread = closeness.spread(tree, choice, word_count)
    span = closeness.span(tree, choice.hits, word_count)
    rank = Rank { borrow_count: choice.borrow_count, spread, span, node: choice.node }
    ranking.push(Ranked { rank, at })
  }

  ranking.sort_by(entry => entry.rank)
  ranking
}

// A rank as the public claims write it.
pub spec fn Rank.as_tuple(self) -> (Int, Int, Int, Int) { (@borrow_count, @spread, @span, @node) }

// Whether a choice has all that it needs to be measured and pruned.
pub spec fn is_complete(tree: Tree, choice: Choice, word_count: Int) -> Bool {
  are_under(tree, choice.node, choice.hits)
    and closeness.are_of_words(choice.hits, word_count)
    and closeness.are_in_reading_order(tree, choice.hits)
}

pub spec fn is_rank_of(tree: Tree, choice: Choice, rank: Rank) -> Bool {
  rank.node == choice.node
    and rank.borrow_count == choice.borrow_count
    and closeness.is_spread(tree, choice.hits, rank.spread)
    and closeness.is_span(tree, choice.hits, rank.span)
}

// Whether the entries are in order, and a choice is only left out because the limit is taken up by
// better ones.
pub spec fn are_best_of(tree: Tree, choices: [Choice], limit: Size?, best: [Ranked]) -> Bool {
  best.size == min(limit else choices.size, choices.size)
    and are_sorted(best)
    and (every entry in best {
      entry.at < choices.size and is_rank_of(tree, choices[entry.at], entry.rank)
    })
    and every choice in choices {
      has_entry_at(best, choice.node) or (limit == best.size and ranks_after(tree, choice, best))
    }
}

pub spec fn are_sorted(entries: [Ranked]) -> Bool {
  every j in 0..entries.size {
    every i in 0..j {
      entries[i].rank.node != entries[j].rank.node and entries[i].rank < entries[j].rank
    }
  }
}

pub spec fn ranks_after(tree: Tree, choice: Choice, entries: [Ranked]) -> Bool {
  any rank: Rank { is_rank_of(tree, choice, rank) and all_beat(entries, rank) }
}

pub spec fn all_beat(entries: [Ranked], rank: Rank) -> Bool {
  every entry in entries { entry.rank < rank }
}

pub spec fn has_entry_at(entries: [Ranked], id: Int) -> Bool {
  any entry in entries { entry.rank.node == id }
}
