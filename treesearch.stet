// Keyword search inside trees. It finds the smallest parts of a nested document that contain all
// the query words, and ranks them by how closely the words sit together.

pub module

part terms, proofs/choices, proofs/ranks, proofs/loans, proofs/shortening, proofs/answers

import ./engine/answers
import ./engine/borrowing { borrowed_by }
import ./engine/choosing { Choice, Query, choose }
import ./engine/closeness
import ./engine/distance { are_close }
import ./engine/lending { Lenders, offers_among }
import ./engine/options
import ./engine/postings { Hit, Postings, are_distinct, are_in_order, has_word, lacking_count }
import ./engine/pruning { is_cut_from, prune, shows_hits }
import ./engine/ranking { Rank, Ranked, best_of }
import ./engine/scope { hits_that_count }
import ./engine/shortening { branch_to_show, is_shortened }
import ./engine/tree { Tree, flatten, most_tokens, too_many_tokens }

pub type Node = tree.Node
pub type NodeId = tree.NodeId
pub type Branch = pruning.Branch
pub type Match = pruning.Match
pub type Answer = answers.Answer
pub type FullAnswer = answers.FullAnswer
pub type Borrowed = answers.Borrowed
pub type Options = options.Options
pub type Confinement = options.Confinement

// A document that's ready to be searched. It keeps its own copy of what it needs.
pub type Index { tree: Tree, postings: Postings }
  claim every node: NodeId {
    every token: Text {
      if @postings.has_token(node, token) { node < @tree.nodes.size }
    }
  }
  // A node's tokens are numbered before those of any later node.
  claim every later, node in @tree.nodes {
    every id in 0..later {
      every position: Size {
        every token: Text {
          if @postings.has_token_at(id, position, token) {
            @tree.number_of(id, position) < node.tokens_before
          }
        }
      }
    }
  }
  // So that any span fits in a Size.
  claim every id: NodeId {
    every position: Size {
      every token: Text {
        if @postings.has_token_at(id, position, token) {
          @tree.number_of(id, position) < most_tokens
        }
      }
    }
  }

pub fn Index.new(root: Node) -> Index {
  // The index has just the caller's nodes, with their kinds and labels.
  claim result.tree.is_copy_of(root)

  // It has just their tokens, each at its own position, and counts them in document order.
  claim every id in 0..result.tree.nodes.size {
    every position: Size {
      every token: Text {
        result.postings.has_token_at(id, position, token)
          == (result.tree.tokens_in(root, id).get(position) == token)
      }
    }
  }

  claim every id, node in result.tree.nodes {
    node.tokens_before
      == range_list(0, id).sum(earlier => result.tree.tokens_in(root, earlier).size)
  }

  claim terminates
  claim never panics except [too_many_tokens]

  (flat_tree, tokens) = flatten(root)
  Index { tree: flat_tree, postings: Postings(tokens) }
}

// Returns each node that's of one of the `kinds`, and whose branch has all the `words` once the
// branches of its answering descendants are set aside. Each is pruned to what's left of its
// matches.
//
// The answers with the least spread come first. Ties go to the least span, and then to document
// order. With a `limit`, only that many of the best are returned.
//
// A word only matches a token that's exactly the same. A word that's repeated counts once, and a
// query with no words finds nothing.
pub fn Index.search(self, words: [Str], kinds: [Str], limit: Size? = none) -> List<Answer> {
  spec search = Search { index: self, words, kinds }

  // Each node of a pruned tree is one of the document's, and sits under its own parent.
  claim every answer in result { is_cut_from(@tree, answer.branch) }

  claim every answer in result { kinds.has(answer.branch.kind) }

  // Every answer shows every word, and the index really has each match that it shows.
  claim every answer in result {
    every word in words {
      any id in 0..@tree.nodes.size { answer.branch.shows(id, word) }
    }
  }

  claim every answer in result {
    every id: NodeId {
      every word: Text {
        if answer.branch.shows(id, word) {
          words.has(word)
            and @postings.has_token(id, word)
            and @tree.is_within(id, answer.branch.id)
        }
      }
    }
  }

  // Only the nodes that qualify are returned.
  claim every answer in result { search.qualifies(answer.branch.id) }

  // Each shows just the matches that are left to it, even if the limit drops its descendants.
  claim every answer in result { search.shows_own_matches(answer.branch) }

  // Each reports how close its own matches really are.
  claim every answer in result { search.is_rank(answer.rank()) }

  // No node answers twice, and the closest come first.
  claim every j in 0..result.size {
    every i in 0..j {
      result[i].branch.id != result[j].branch.id and result[i].rank() < result[j].rank()
    }
  }

  // A limit is never exceeded. A node that qualifies is only left out if better ones fill it.
  claim if limit is some(most) { result.size <= most }
  claim every id in 0..@tree.nodes.size {
    if search.qualifies(id) and not result.any(answer => answer.branch.id == id) {
      limit == result.size and search.ranks_after(id, result)
    }
  }

  // That includes running out of stack, however deep the document is.
  claim never panics
  claim terminates

  found = @shortlist(words, kinds, Options {}, limit)
  var answers = List<Answer>()
  answers.reserve(found.best.size)
  for place, entry in found.best {
    invariant answers.size == place
      and every at, answer in answers { is_answer_for(search, found.best[at], as_full(answer)) }

    choice = found.choices[entry.at]
    branch = prune(@tree, choice.node, choice.hits, found.words)
    proof plain_answer_is_full(search, limit, found, choice, branch)
    answers.push(Answer { branch, spread: entry.rank.spread, span: entry.rank.span })
  }

  proof answers_are_right(search, limit, found, answers.map(as_full))
  proof plain_ranks_suffice(search, answers)
  answers
}

// Searches as `search` does, but a word only counts where the options let it, and a node that has a
// match may borrow the words that it lacks from the headings above it.
//
// The answers that borrow the fewest words come first. Spread and span leave those words out.
//
// `matches_shown` only shortens the pruned trees, once the answers have been chosen and ranked.
pub fn Index.search_with(
  self,
  words: [Str],
  kinds: [Str],
  options: Options,
  limit: Size? = none,
) -> List<FullAnswer> {
  spec search = Search { index: self, words, kinds, options }

  // Each node of a pruned tree is one of the document's, and sits under its own parent.
  claim every answer in result { is_cut_from(@tree, answer.branch) }

  // Every answer shows or borrows every word, and takes none from a place that's ruled out.
  claim every answer in result {
    search.has_every_word(answer) and search.stays_in_scope(answer)
  }

  // Only the nodes that qualify are returned.
  claim every answer in result { search.qualifies(answer.branch.id) }

  // Each shows just the matches that are left to it, even if the limit drops its descendants.
  claim if options.matches_shown is none {
    every answer in result {
      search.shows_own_matches(answer.branch) and answer.left_out == 0
    }
  }

  // With `matches_shown`, it shows each word's first match and the earliest of the others, and says
  // how many it leaves out. No other claim's terms read that option, so it changes nothing else.
  claim every answer in result {
    search.shows_earliest_matches(answer.branch)
      and search.shows_right_number(answer.branch, answer.left_out)
  }

  // Each borrows just the words that it lacks, from the nearest headings.
  claim every answer in result { search.lists_loans(answer.branch.id, answer.borrowed) }

  // Each reports how close its own matches really are.
  claim every answer in result { search.is_full_rank(answer.rank()) }

  // No node answers twice. Those that borrow the least come first, and then the closest.
  claim every j in 0..result.size {
    every i in 0..j {
      result[i].branch.id != result[j].branch.id and result[i].rank() < result[j].rank()
    }
  }

  // A limit is never exceeded. A node that qualifies is only left out if better ones fill it.
  claim if limit is some(most) { result.size <= most }
  claim every id in 0..@tree.nodes.size {
    if search.qualifies(id) and not result.any(answer => answer.branch.id == id) {
      limit == result.size and search.ranks_after_full(id, result)
    }
  }

  claim never panics
  claim terminates

  found = @shortlist(words, kinds, options, limit)
  var answers = List<FullAnswer>()
  answers.reserve(found.best.size)
  for place, entry in found.best {
    invariant answers.size == place
      and every at, answer in answers { is_answer_for(search, found.best[at], answer) }

    choice = found.choices[entry.at]
    (branch, left_out) = branch_to_show(@tree, choice, found.words, options.matches_shown)
    borrowed = borrowed_by(@tree, found.lenders, choice, found.words)
    proof shown_matches_are_right(search, found.words, choice, branch, left_out)
    proof borrowed_words_are_right(search, found.words, found.lenders, choice, borrowed)
    answers.push(FullAnswer {
      branch,
      spread: entry.rank.spread,
      span: entry.rank.span,
      borrowed,
      left_out,
    })
  }

  proof answers_are_right(search, limit, found, answers)
  answers
}

// What both searches build their answers from: the nodes that answer, and the best of them in
// order. `words` has each query word once.
type Shortlist { words: List<Str>, lenders: Lenders, choices: List<Choice>, best: List<Ranked> }

fn Index.shortlist(self, words: [Str], kinds: [Str], options: Options, limit: Size?) -> Shortlist {
  from words
  spec search = Search { index: self, words, kinds, options }

  claim result.is_for(search, limit)

  distinct = Set.of(words).keys()
  query = @query(distinct, kinds, options)
  proof lenders_are_right(search, distinct, query.hits, query.lenders)
  choices = choose(@tree, query)
  proof choices_qualify(search, distinct, query, choices)
  best = best_of(@tree, choices, distinct.size, limit)
  Shortlist { words: distinct, lenders: query.lenders, choices, best }
}

fn Index.query(self, words: [Str], kinds: [Str], options: Options) -> Query {
  proved require are_distinct(words)
  claim result.word_count == words.size and are_counted_hits(self, words, options, result.hits)
  claim result.lenders.are_from(@tree, result.hits, options.headings)
  claim every kind: Text { result.kinds.has(kind) == kinds.has(kind) }

  hits = hits_that_count(@tree, @postings.hits(words), words, options)
  offers = offers_among(@tree, hits, options.headings)
  Query {
    hits,
    word_count: words.size,
    kinds: Set.of(kinds.map(kind => "{kind}")),
    lenders: Lenders(@tree, offers, words.size),
  }
}

// Returns which child to take at each level to get from the root to a node, counting from 0. The id
// has to come from this index.
pub fn Index.path_to(self, id: NodeId) -> List<Size> {
  require id < @tree.nodes.size

  // By the claims of `Index.new`, that path leads to the same node in the caller's tree.
  claim result == @tree.path_of(id)
  claim terminates
  claim never panics

  @tree.path_to(id)
}
