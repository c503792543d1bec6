// Puts the nodes that answer in order, and keeps the best of them.
import ./choosing { Choice, are_last_first }
import ./closeness
import ./lending { Lenders }
import ./paths { are_under }
import ./postings { Hit, has_word, lacking_count }
import ./pruning { Branch }
import ./tree { NodeId, Tree }

pub data Answer {
  // The answering node, pruned to its matches and the nodes that connect them.
  branch: Branch,
  // Takes the closest set of matches that has every word, and counts the edges between its two
  // farthest. It's 0 if one node has every word, 1 for a parent and its child, and 2 for siblings.
  spread: Size,
  // The length of the shortest run of tokens that has a match of every word, when the document is
  // read in order. The words may be in any order.
  span: Size,
}

// An Answer, along with the words that it borrows from headings. Its spread and span only measure
// the others. It's a type of its own because a new field would break callers' patterns of Answer.
pub data FullAnswer {
  branch: Branch,
  spread: Size,
  span: Size,
  // In document order.
  borrowed: List<Borrowed>,
  // How many of its matches `branch` doesn't show. Spread and span still measure those.
  left_out: Size = 0,
}

// A query word, its position among a heading's tokens, and that heading's id, kind and label.
pub data Borrowed { word: Text, position: Size, id: NodeId, kind: Text, label: Text }

// What answers are sorted by. Ranks compare field by field, in this order, and the least is best.
pub data Rank { borrow_count: Size, spread: Size, span: Size, node: NodeId }

Rank is Ordered

// `at` is a choice's index. Its tree isn't built yet, since it may be past the limit.
pub data Ranked { rank: Rank, at: Size }

pub fn best_of(tree: Tree, choices: [Choice], word_count: Size, limit: Size?) -> List<Ranked> {
  proved require are_last_first(choices)
  proved require every choice in choices { is_complete(tree, choice, word_count) }
  claim are_best_of(tree, choices, limit, result)

  var ranking = ranked(tree, choices, word_count)
  if limit is some(most) { ranking.truncate(most) }

  ranking
}

pub fn borrowed_by(tree: Tree, lenders: Lenders, choice: Choice, words: [Str]) -> List<Borrowed> {
  proved require every hit in choice.hits { hit.word < words.size }
  proved require can_borrow(lenders, choice, words.size) and lenders.are_in(tree)
  claim result.size == choice.borrow_count and lists_loans(tree, lenders, words, choice, result)

  if choice.borrow_count == 0 {
    proof no_loans_are_listed(tree, lenders, words, choice, [])
    return []
  }

  lenders.loans_to(choice.node, choice.hits, words.size).map(loan => Borrowed {
    word: words[loan.word],
    position: loan.position,
    id: loan.node,
    kind: tree.nodes[loan.node].kind,
    label: tree.nodes[loan.node].label,
  })
}

fn ranked(tree: Tree, choices: [Choice], word_count: Size) -> List<Ranked> {
  proved require are_last_first(choices)
  proved require every choice in choices { is_complete(tree, choice, word_count) }
  claim result.size == choices.size
  claim every entry in result {
    entry.at < choices.size and is_rank_of(tree, choices[entry.at], entry.rank)
  }

  claim every at in 0..choices.size {
    any entry in result { entry.at == at }
  }

  claim are_sorted(result)

  var ranking = List<Ranked>()
  ranking.reserve(choices.size)
  for at, choice in choices {
    invariant ranking.size == at
      and every i, entry in ranking { entry.at == i and is_rank_of(tree, choices[i], entry.rank) }

    spread = closeness.spread(tree, choice, word_count)
    span = closeness.span(tree, choice.hits, word_count)
    rank = Rank { borrow_count: choice.borrow_count, spread, span, node: choice.node }
    ranking.push(Ranked { rank, at })
  }

  ranking.sort_by(entry => entry.rank)
  ranking
}

// Importers' claims use these two ranks as tuples, so they can't be Ranks. In both, the node's id
// is last, and breaks ties by document order.
pub spec fn Answer.rank(self) -> (Int, Int, Int) { (@spread, @span, @branch.id) }

pub spec fn FullAnswer.rank(self) -> (Int, Int, Int, Int) {
  (@borrowed.size, @spread, @span, @branch.id)
}

// A rank as the public claims write it.
pub spec fn Rank.as_tuple(self) -> (Int, Int, Int, Int) { (@borrow_count, @spread, @span, @node) }

pub spec fn can_borrow(lenders: Lenders, choice: Choice, word_count: Int) -> Bool {
  choice.borrow_count == lacking_count(choice.hits, word_count) and every word in 0..word_count {
    has_word(choice.hits, word) or lenders.lend_word(choice.node, word)
  }
}

// Whether a choice has all that it needs to be measured and pruned.
pub spec fn is_complete(tree: Tree, choice: Choice, word_count: Int) -> Bool {
  are_under(tree, choice.node, choice.hits)
    and closeness.are_of_words(choice.hits, word_count)
    and closeness.are_in_reading_order(tree, choice.hits)
}

pub spec fn is_rank_of(tree: Tree, choice: Choice, rank: Rank) -> Bool {
  rank.node == choice.node
    and rank.borrow_count == choice.borrow_count
    and closeness.is_spread(tree, choice.hits, rank.spread)
    and closeness.is_span(tree, choice.hits, rank.span)
}

// Whether the entries are in order, and a choice is only left out because the limit is taken up by
// better ones.
pub spec fn are_best_of(tree: Tree, choices: [Choice], limit: Size?, best: [Ranked]) -> Bool {
  best.size == min(limit else choices.size, choices.size)
    and are_sorted(best)
    and (every entry in best {
      entry.at < choices.size and is_rank_of(tree, choices[entry.at], entry.rank)
    })
    and every choice in choices {
      has_entry_at(best, choice.node) or (limit == best.size and ranks_after(tree, choice, best))
    }
}

pub spec fn are_sorted(entries: [Ranked]) -> Bool {
  every j in 0..entries.size {
    every i in 0..j {
      entries[i].rank.node != entries[j].rank.node and entries[i].rank < entries[j].rank
    }
  }
}

pub spec fn ranks_after(tree: Tree, choice: Choice, entries: [Ranked]) -> Bool {
  any rank: Rank { is_rank_of(tree, choice, rank) and all_beat(entries, rank) }
}

pub spec fn all_beat(entries: [Ranked], rank: Rank) -> Bool {
  every entry in entries { entry.rank < rank }
}

pub spec fn has_entry_at(entries: [Ranked], id: Int) -> Bool {
  any entry in entries { entry.rank.node == id }
}

pub spec fn lists_loans(
  tree: Tree,
  lenders: Lenders,
  words: [Str],
  choice: Choice,
  borrowed: [Borrowed],
) -> Bool {
  opaque

  any loans: List<Hit> {
    lenders.are_loans(choice.node, choice.hits, words.size, loans)
      and describe(tree, words, borrowed, loans)
  }
}

pub spec fn describe(tree: Tree, words: [Str], borrowed: [Borrowed], loans: [Hit]) -> Bool {
  borrowed.size == loans.size and every at, shown in borrowed {
    (shown.id, shown.position) == loans[at].place()
      and words.get(loans[at].word) == shown.word
      and tree.nodes.get(shown.id) is some(heading)
      and shown.kind == heading.kind
      and shown.label == heading.label
  }
}

proof fn no_loans_are_listed(
  tree: Tree,
  lenders: Lenders,
  words: [Str],
  choice: Choice,
  loans: [Hit],
) {
  require lacking_count(choice.hits, words.size) == 0 and loans.size == 0
  claim lists_loans(tree, lenders, words, choice, [])

  prove every word in 0..words.size { has_word(choice.hits, word) }
}
