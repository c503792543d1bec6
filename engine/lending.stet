// Finds which heading lends a word to a node, without climbing from that node.
//
// An offer is a hit among a heading's own tokens, and it's open to every node below that heading.
// Of a word's offers, a node's best is the first in the nearest heading above it. That offer is a
// loan if the node lacks the word, and so borrows it. A stretch is a range of nodes that have the
// same best offer of a word. Lenders keeps each word's stretches in order, for a binary search.
part proofs/lending

import ./postings { Hit, are_in_order, has_word, lacking_count }
import ./tree { NodeId, Tree }

// This is the best offer of its word to each of the nodes start..end.
type Stretch { start: NodeId, end: NodeId, offer: Hit }

pub type Lenders { by_word: List<List<Stretch>> }
  claim every stretches in @by_word { follow_each_other(stretches) }
  claim every word, stretches in @by_word {
    every stretch in stretches { stretch.offer.word == word }
  }

spec fn follow_each_other(stretches: [Stretch]) -> Bool {
  (every stretch in stretches { stretch.start < stretch.end }) and every j in 0..stretches.size {
    every i in 0..j { stretches[i].end <= stretches[j].start }
  }
}

// Whether the node would borrow this hit, if it lacked the word.
pub spec fn Lenders.lend(self, node: Int, hit: Hit) -> Bool {
  @by_word.get(hit.word) is some(stretches)
    and any stretch in stretches { stretch.start <= node < stretch.end and stretch.offer == hit }
}

pub spec fn Lenders.lend_word(self, node: Int, word: Int) -> Bool {
  @by_word.get(word) is some(stretches) and cover(stretches, node)
}

spec fn cover(stretches: [Stretch], node: Int) -> Bool {
  any stretch in stretches { stretch.start <= node < stretch.end }
}

// Whether a hit is the first offer of its word in the nearest node above `node` that has one.
pub spec fn is_best_offer(tree: Tree, offers: [Hit], node: Int, hit: Hit) -> Bool {
  offers.has(hit) and tree.is_below(node, hit.node) and every other in offers {
    if other.word == hit.word and tree.is_below(node, other.node) {
      other.node < hit.node or (other.node == hit.node and other.position >= hit.position)
    }
  }
}

// Whether each node is lent every word that's offered above it, and only by the best offer.
pub spec fn Lenders.are_for(self, tree: Tree, offers: [Hit]) -> Bool {
  (every node: NodeId {
    every hit: Hit {
      if @lend(node, hit) { is_best_offer(tree, offers, node, hit) }
    }
  })
    and every node: NodeId {
      every offer in offers {
        if tree.is_below(node, offer.node) { @lend_word(node, offer.word) }
      }
    }
}

pub spec fn Lenders.are_from(self, tree: Tree, hits: [Hit], headings: [Text]) -> Bool {
  any offers: List<Hit> {
    are_offers(tree, hits, headings, offers) and @are_for(tree, offers)
  }
}

pub spec fn are_offers(tree: Tree, hits: [Hit], headings: [Text], offers: [Hit]) -> Bool {
  every hit: Hit {
    offers.has(hit)
      == (hits.has(hit) and tree.nodes.get(hit.node) is some(node) and headings.has(node.kind))
  }
}

pub spec fn Lenders.are_in(self, tree: Tree) -> Bool {
  every node: NodeId {
    every hit: Hit {
      if @lend(node, hit) { hit.node < tree.nodes.size }
    }
  }
}

// Returns the hits that are in headings.
pub fn offers_among(tree: Tree, hits: [Hit], headings: [Text]) -> List<Hit> {
  proved require are_in_order(hits) and every hit in hits { hit.node < tree.nodes.size }
  claim are_in_order(result) and are_offers(tree, hits, headings, result)

  if headings.is_empty() { return [] }

  kinds = Set.of(headings)
  hits.filter(hit => kinds.has(tree.nodes[hit.node].kind))
}

pub fn Lenders.new(tree: Tree, offers: [Hit], word_count: Size) -> Lenders {
  proved require are_in_order(offers)
  proved require every offer in offers { offer.node < tree.nodes.size and offer.word < word_count }
  claim result.are_for(tree, offers)

  var by_word = List<List<Stretch>>()
  for word, own in grouped_by_word(offers, word_count) {
    invariant by_word.size == word
      and every earlier, stretches in by_word { serve_word(tree, offers, earlier, stretches) }

    stretches = stretches_of(tree, own)
    proof own_offers_suffice(tree, offers, word, own, stretches)
    by_word.push(stretches)
  }

  Lenders { by_word }
}

fn grouped_by_word(hits: [Hit], word_count: Size) -> List<List<Hit>> {
  proved require are_in_order(hits) and every hit in hits { hit.word < word_count }
  claim result.size == word_count and every word, own in result { are_those_of(hits, word, own) }

  var groups = List.filled(word_count, List<Hit>())
  for done, hit in hits {
    invariant groups.size == word_count
      and every word, own in groups { are_those_of(hits[..done], word, own) }

    groups[hit.word].push(hit)
  }

  groups
}

// Takes the offers of one word. The best one only changes where a heading's branch starts or ends,
// so it jumps from each of those places to the next.
fn stretches_of(tree: Tree, offers: [Hit]) -> List<Stretch> {
  proved require are_in_order(offers) and every offer in offers { offer.node < tree.nodes.size }
  claim serve_until(tree, offers, result, tree.nodes.size)

  // `open` has the first offer of each heading above the node `at`, with the nearest on top. One
  // whose branch has ended is only dropped once it's on top.
  var stretches = List<Stretch>(), open = List<Hit>(), unread = 0, at = 0
  while at < tree.nodes.size {
    // The stretches are final for the nodes before `at`, and no heading above it has been dropped.
    invariant 0 <= at <= tree.nodes.size
      and serve_until(tree, offers, stretches, at)
      and are_open(tree, offers, unread, open, at)
    decreases tree.nodes.size - at

    while offers.get(unread) is some(offer) and offer.node < at {
      if open.last()?.node != offer.node { open.push(offer) }
      unread += 1
    }

    while open.last() is some(top) and tree.nodes[top.node].end <= at {
      invariant are_open(tree, offers, unread, open, at)

      _ = open.pop()
    }

    var end = if offers.get(unread) is some(next) { next.node + 1 } else { tree.nodes.size }
    if open.last() is some(best) {
      end = min(end, tree.nodes[best.node].end)
      stretch = Stretch { start: at, end, offer: best }
      proof top_is_best(tree, offers, unread, open, stretch)
      proof stretch_serves(tree, offers, stretches, stretch)
      stretches.push(stretch)
    } else {
      proof nothing_is_offered(tree, offers, unread, stretches, at, end)
    }

    at = end
  }

  stretches
}

// Returns the hit that a node would borrow, if it lacked the word.
pub fn Lenders.best_offer(self, node: NodeId, word: Size) -> Hit? {
  claim (result is not none) == @lend_word(node, word)
  claim if result is some(offer) { offer.word == word and @lend(node, offer) }

  stretches = try @by_word.get(word)
  stretch = try stretches.get(stretches.partition_point(earlier => earlier.end <= node))
  if stretch.start <= node { stretch.offer } else { none }
}

// Returns the best offer of each word that a node's own hits lack, in document order.
pub fn Lenders.loans_to(self, node: NodeId, hits: [Hit], word_count: Size) -> List<Hit> {
  proved require every hit in hits { hit.word < word_count }
  proved require every word in 0..word_count { has_word(hits, word) or @lend_word(node, word) }
  claim @are_loans(node, hits, word_count, result)

  var is_held = List.filled(word_count, false)
  for done, hit in hits {
    invariant is_held.size == word_count
      and every word, held in is_held { held == has_word(hits[..done], word) }

    is_held[hit.word] = true
  }

  var loans = List<Hit>()
  for word in 0..word_count {
    invariant loans.size == lacking_count(hits, word)
    invariant every loan in loans {
      loan.word < word and not has_word(hits, loan.word) and @lend(node, loan)
    }

    invariant every earlier in 0..word { has_word(hits, earlier) or has_word(loans, earlier) }
    invariant every j in 0..loans.size {
      every i in 0..j { loans[i].word != loans[j].word }
    }

    if is_held[word] { continue }
    loans.push(@best_offer(node, word) else panic("an answer is lent each word that it lacks"))
  }

  loans.sort_by(loan => (loan.node, loan.position))
  loans
}

// Whether the loans are in document order, and there's just one for each word that has no hit.
pub spec fn Lenders.are_loans(self, node: Int, hits: [Hit], word_count: Int, loans: [Hit]) -> Bool {
  loans.size == lacking_count(hits, word_count)
    and (every loan in loans {
      loan.word < word_count and not has_word(hits, loan.word) and @lend(node, loan)
    })
    and (every word in 0..word_count { has_word(hits, word) or has_word(loans, word) })
    and every j in 0..loans.size {
      every i in 0..j {
        loans[i].word != loans[j].word and loans[i].place() <= loans[j].place()
      }
    }
}
