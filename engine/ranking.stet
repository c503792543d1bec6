// Puts the nodes that answer in order, and prunes the best of them.
import ./choosing { Choice, are_last_first }
import ./closeness
import ./paths { are_under }
import ./pruning { Branch, has_hit, is_cut_from, prune }
import ./tree { NodeId, Tree }

pub data Answer {
  // The answering node, pruned to its matches and the nodes that connect them.
  branch: Branch,
  // Takes the closest set of matches that has every word, and counts the edges between its two
  // farthest. It's 0 if one node has every word, 1 for a parent and its child, and 2 for siblings.
  spread: Size,
  // The length of the shortest run of tokens that has a match of every word, when the document is
  // read in order. The words may be in any order.
  span: Size,
}

// `at` is a choice's index. Its tree isn't built yet, since it may be past the limit.
type Ranked { spread: Size, span: Size, node: NodeId, at: Size }

pub fn best_answers(tree: Tree, choices: [Choice], words: [Str], limit: Size?) -> List<Answer> {
  proved require are_last_first(choices)
  proved require every choice in choices { is_complete(tree, choice, words.size) }
  claim result.size == min(limit else choices.size, choices.size)
  claim every answer in result {
    any choice in choices { is_answer_for(tree, words, choice, answer) }
  }

  claim every choice in choices { has_answer_at(result, choice.node) or limit == result.size }
  claim every choice in choices {
    has_answer_at(result, choice.node) or ranks_after(tree, choice, words.size, result)
  }

  claim every j in 0..result.size {
    every i in 0..j {
      result[i].branch.id != result[j].branch.id and result[i].rank() < result[j].rank()
    }
  }

  var ranking = ranked(tree, choices, words.size)
  spec whole = ranking
  if limit is some(most) { ranking.truncate(most) }

  var answers = List<Answer>()
  for place, entry in ranking {
    invariant answers.size == place

    answers.push(Answer {
      branch: prune(tree, choices[entry.at], words),
      spread: entry.spread,
      span: entry.span,
    })
  }

  prove every place, entry in whole {
    if place < answers.size {
      answers[place].branch.id == entry.node
    } else {
      all_beat(answers, entry.rank())
    }
  }

  answers
}

fn ranked(tree: Tree, choices: [Choice], word_count: Size) -> List<Ranked> {
  proved require are_last_first(choices)
  proved require every choice in choices { is_complete(tree, choice, word_count) }
  claim result.size == choices.size
  claim every entry in result {
    entry.at < choices.size and is_rank_of(tree, choices[entry.at], word_count, entry.rank())
  }

  claim every at in 0..choices.size {
    any entry in result { entry.at == at }
  }

  claim every j in 0..result.size {
    every i in 0..j {
      result[i].node != result[j].node and result[i].rank() < result[j].rank()
    }
  }

  var ranking = List<Ranked>()
  for at, choice in choices {
    invariant ranking.size == at and every i, entry in ranking {
      entry.at == i and is_rank_of(tree, choices[i], word_count, entry.rank())
    }

    spread = closeness.spread(tree, choice, word_count)
    span = closeness.span(tree, choice.hits, word_count)
    ranking.push(Ranked { spread, span, node: choice.node, at })
  }

  ranking.sort_by(entry => entry.rank())
  ranking
}

fn Ranked.rank(self) -> (Size, Size, NodeId) { (@spread, @span, @node) }

pub spec fn Answer.rank(self) -> (Int, Int, Int) { (@spread, @span, @branch.id) }

// Whether a choice has all that it needs to be measured and pruned.
pub spec fn is_complete(tree: Tree, choice: Choice, word_count: Int) -> Bool {
  are_under(tree, choice.node, choice.hits)
    and closeness.are_of_words(choice.hits, word_count)
    and closeness.are_in_reading_order(tree, choice.hits)
}

pub spec fn is_rank_of(tree: Tree, choice: Choice, word_count: Int, rank: (Int, Int, Int)) -> Bool {
  (spread, span, node) = rank
  node == choice.node
    and closeness.is_spread(tree, choice.hits, spread)
    and closeness.is_span(tree, choice.hits, span)
}

pub spec fn ranks_after(tree: Tree, choice: Choice, word_count: Int, answers: [Answer]) -> Bool {
  any rank: (Size, Size, NodeId) {
    is_rank_of(tree, choice, word_count, rank) and all_beat(answers, rank)
  }
}

pub spec fn all_beat(answers: [Answer], rank: (Int, Int, Int)) -> Bool {
  every answer in answers { answer.rank() < rank }
}

pub spec fn has_answer_at(answers: [Answer], id: Int) -> Bool {
  any answer in answers { answer.branch.id == id }
}

pub spec fn is_answer_for(tree: Tree, words: [Str], choice: Choice, answer: Answer) -> Bool {
  is_rank_of(tree, choice, words.size, answer.rank())
    and is_cut_from(tree, answer.branch)
    and every id: NodeId {
      every position: Size {
        every word: Text {
          answer.branch.shows_at(id, position, word)
            == has_hit(choice.hits, words, id, position, word)
        }
      }
    }
}
