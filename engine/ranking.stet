// Puts the nodes that answer in order, and prunes the best of them.
import ./choosing { Choice, are_last_first }
import ./closeness
import ./lending { Lenders }
import ./paths { are_under }
import ./postings { Hit, has_word, lacking_count }
import ./pruning { Branch, has_hit, is_cut_from, prune }
import ./tree { NodeId, Tree }

pub data Answer {
  // The answering node, pruned to its matches and the nodes that connect them.
  branch: Branch,
  // Takes the closest set of matches that has every word, and counts the edges between its two
  // farthest. It's 0 if one node has every word, 1 for a parent and its child, and 2 for siblings.
  spread: Size,
  // The length of the shortest run of tokens that has a match of every word, when the document is
  // read in order. The words may be in any order.
  span: Size,
}

// An Answer, along with the words that it borrows from headings. Its spread and span only measure
// the others. It's a type of its own because a new field would break callers' patterns of Answer.
pub data FullAnswer {
  branch: Branch,
  spread: Size,
  span: Size,
  // In document order.
  borrowed: List<Borrowed>,
}

// A query word, its position among a heading's tokens, and that heading's id, kind and label.
pub data Borrowed { word: Text, position: Size, id: NodeId, kind: Text, label: Text }

// `at` is a choice's index. Its tree isn't built yet, since it may be past the limit.
type Ranked { borrow_count: Size, spread: Size, span: Size, node: NodeId, at: Size }

pub fn best_answers(
  tree: Tree,
  lenders: Lenders,
  choices: [Choice],
  words: [Str],
  limit: Size?,
) -> List<FullAnswer> {
  proved require are_last_first(choices)
  proved require every choice in choices { is_complete(tree, choice, words.size) }
  proved require lenders.are_in(tree)
  proved require every choice in choices { can_borrow(lenders, choice, words.size) }
  claim result.size == min(limit else choices.size, choices.size)
  claim every answer in result {
    any choice in choices { is_answer_for(tree, lenders, words, choice, answer) }
  }

  claim every choice in choices { has_answer_at(result, choice.node) or limit == result.size }
  claim every choice in choices {
    has_answer_at(result, choice.node) or ranks_after(tree, choice, words.size, result)
  }

  claim every j in 0..result.size {
    every i in 0..j {
      result[i].branch.id != result[j].branch.id and result[i].rank() < result[j].rank()
    }
  }

  var ranking = ranked(tree, choices, words.size)
  spec whole = ranking
  if limit is some(most) { ranking.truncate(most) }

  var answers = List<FullAnswer>()
  for place, entry in ranking {
    invariant answers.size == place

    answers.push(FullAnswer {
      branch: prune(tree, choices[entry.at], words),
      spread: entry.spread,
      span: entry.span,
      borrowed: borrowed_by(tree, lenders, choices[entry.at], words),
    })
  }

  prove every place, entry in whole {
    if place < answers.size {
      answers[place].branch.id == entry.node
    } else {
      all_beat(answers, entry.rank())
    }
  }

  answers
}

fn borrowed_by(tree: Tree, lenders: Lenders, choice: Choice, words: [Str]) -> List<Borrowed> {
  proved require every hit in choice.hits { hit.word < words.size }
  proved require can_borrow(lenders, choice, words.size) and lenders.are_in(tree)
  claim result.size == choice.borrow_count and lists_loans(tree, lenders, words, choice, result)

  if choice.borrow_count == 0 { return [] }

  lenders.loans_to(choice.node, choice.hits, words.size).map(loan => Borrowed {
    word: words[loan.word],
    position: loan.position,
    id: loan.node,
    kind: tree.nodes[loan.node].kind,
    label: tree.nodes[loan.node].label,
  })
}

fn ranked(tree: Tree, choices: [Choice], word_count: Size) -> List<Ranked> {
  proved require are_last_first(choices)
  proved require every choice in choices { is_complete(tree, choice, word_count) }
  claim result.size == choices.size
  claim every entry in result {
    entry.at < choices.size and is_rank_of(tree, choices[entry.at], word_count, entry.rank())
  }

  claim every at in 0..choices.size {
    any entry in result { entry.at == at }
  }

  claim every j in 0..result.size {
    every i in 0..j {
      result[i].node != result[j].node and result[i].rank() < result[j].rank()
    }
  }

  var ranking = List<Ranked>()
  for at, choice in choices {
    invariant ranking.size == at and every i, entry in ranking {
      entry.at == i and is_rank_of(tree, choices[i], word_count, entry.rank())
    }

    spread = closeness.spread(tree, choice, word_count)
    span = closeness.span(tree, choice.hits, word_count)
    ranking.push(Ranked { borrow_count: choice.borrow_count, spread, span, node: choice.node, at })
  }

  ranking.sort_by(entry => entry.rank())
  ranking
}

fn Ranked.rank(self) -> (Size, Size, Size, NodeId) { (@borrow_count, @spread, @span, @node) }

pub spec fn Answer.rank(self) -> (Int, Int, Int) { (@spread, @span, @branch.id) }

pub spec fn FullAnswer.rank(self) -> (Int, Int, Int, Int) {
  (@borrowed.size, @spread, @span, @branch.id)
}

pub spec fn can_borrow(lenders: Lenders, choice: Choice, word_count: Int) -> Bool {
  choice.borrow_count == lacking_count(choice.hits, word_count) and every word in 0..word_count {
    has_word(choice.hits, word) or lenders.lend_word(choice.node, word)
  }
}

// Whether a choice has all that it needs to be measured and pruned.
pub spec fn is_complete(tree: Tree, choice: Choice, word_count: Int) -> Bool {
  are_under(tree, choice.node, choice.hits)
    and closeness.are_of_words(choice.hits, word_count)
    and closeness.are_in_reading_order(tree, choice.hits)
}

pub spec fn is_rank_of(
  tree: Tree,
  choice: Choice,
  word_count: Int,
  rank: (Int, Int, Int, Int),
) -> Bool {
  (borrow_count, spread, span, node) = rank
  node == choice.node
    and borrow_count == choice.borrow_count
    and closeness.is_spread(tree, choice.hits, spread)
    and closeness.is_span(tree, choice.hits, span)
}

pub spec fn ranks_after(
  tree: Tree,
  choice: Choice,
  word_count: Int,
  answers: [FullAnswer],
) -> Bool {
  any rank: (Size, Size, Size, NodeId) {
    is_rank_of(tree, choice, word_count, rank) and all_beat(answers, rank)
  }
}

pub spec fn all_beat(answers: [FullAnswer], rank: (Int, Int, Int, Int)) -> Bool {
  every answer in answers { answer.rank() < rank }
}

pub spec fn has_answer_at(answers: [FullAnswer], id: Int) -> Bool {
  any answer in answers { answer.branch.id == id }
}

pub spec fn is_answer_for(
  tree: Tree,
  lenders: Lenders,
  words: [Str],
  choice: Choice,
  answer: FullAnswer,
) -> Bool {
  is_rank_of(tree, choice, words.size, answer.rank())
    and is_cut_from(tree, answer.branch)
    and lists_loans(tree, lenders, words, choice, answer.borrowed)
    and every id: NodeId {
      every position: Size {
        every word: Text {
          answer.branch.shows_at(id, position, word)
            == has_hit(choice.hits, words, id, position, word)
        }
      }
    }
}

pub spec fn lists_loans(
  tree: Tree,
  lenders: Lenders,
  words: [Str],
  choice: Choice,
  borrowed: [Borrowed],
) -> Bool {
  opaque

  any loans: List<Hit> {
    lenders.are_loans(choice.node, choice.hits, words.size, loans)
      and describe(tree, words, borrowed, loans)
  }
}

pub spec fn describe(tree: Tree, words: [Str], borrowed: [Borrowed], loans: [Hit]) -> Bool {
  borrowed.size == loans.size and every at, shown in borrowed {
    (shown.id, shown.position) == loans[at].place()
      and words.get(loans[at].word) == shown.word
      and tree.nodes.get(shown.id) is some(heading)
      and shown.kind == heading.kind
      and shown.label == heading.label
  }
}
