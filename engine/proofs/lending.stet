// Why a stack of open headings gives each node the best offer of a word.
part of lending

spec fn are_those_of(hits: [Hit], word: Int, own: [Hit]) -> Bool {
  are_in_order(own) and every hit: Hit { own.has(hit) == (hits.has(hit) and hit.word == word) }
}

spec fn is_right(tree: Tree, offers: [Hit], stretch: Stretch) -> Bool {
  every node in stretch.start..stretch.end { is_best_offer(tree, offers, node, stretch.offer) }
}

// Whether the stretches give the best offer to each node before `end` that has any.
spec fn serve_until(tree: Tree, offers: [Hit], stretches: [Stretch], end: Int) -> Bool {
  follow_each_other(stretches)
    and (every stretch in stretches {
      stretch.end <= end and offers.has(stretch.offer) and is_right(tree, offers, stretch)
    })
    and every node in 0..end {
      every offer in offers {
        if tree.is_below(node, offer.node) { cover(stretches, node) }
      }
    }
}

// The same for every node, where the offers include those of other words.
spec fn serve_word(tree: Tree, offers: [Hit], word: Int, stretches: [Stretch]) -> Bool {
  follow_each_other(stretches)
    and (every stretch in stretches {
      stretch.offer.word == word and is_right(tree, offers, stretch)
    })
    and every node: NodeId {
      every offer in offers {
        if offer.word == word and tree.is_below(node, offer.node) { cover(stretches, node) }
      }
    }
}

// Whether `open` has some of offers[..unread], including the first of each heading above `at`.
spec fn are_open(tree: Tree, offers: [Hit], unread: Int, open: [Hit], at: Int) -> Bool {
  0 <= unread <= offers.size
    and (every i in 0..unread { offers[i].node < at })
    and (every j in 0..open.size {
      every i in 0..j { open[i].node < open[j].node }
    })
    and (every held in open {
      any i in 0..unread { offers[i] == held }
    })
    and every i in 0..unread {
      if tree.is_within(at, offers[i].node) {
        any held in open {
          held.node == offers[i].node and held.position <= offers[i].position
        }
      }
    }
}

proof fn top_is_best(tree: Tree, offers: [Hit], unread: Int, open: [Hit], stretch: Stretch) {
  require are_in_order(offers) and are_open(tree, offers, unread, open, stretch.start)
  require open.last() == stretch.offer and tree.is_within(stretch.end - 1, stretch.offer.node)
  require unread == offers.size or stretch.end <= offers[unread].node + 1
  claim offers.has(stretch.offer) and is_right(tree, offers, stretch)
}

proof fn stretch_serves(tree: Tree, offers: [Hit], stretches: [Stretch], next: Stretch) {
  require serve_until(tree, offers, stretches, next.start) and next.start < next.end
  require offers.has(next.offer) and is_right(tree, offers, next)
  claim serve_until(tree, offers, stretches + [next], next.end)
}

proof fn nothing_is_offered(
  tree: Tree,
  offers: [Hit],
  unread: Int,
  stretches: [Stretch],
  start: Int,
  end: Int,
) {
  require are_in_order(offers) and are_open(tree, offers, unread, [], start)
  require serve_until(tree, offers, stretches, start) and start < end
  require unread == offers.size or end <= offers[unread].node + 1
  claim serve_until(tree, offers, stretches, end)
}

proof fn own_offers_suffice(
  tree: Tree,
  offers: [Hit],
  word: Int,
  own: [Hit],
  stretches: [Stretch],
) {
  require are_those_of(offers, word, own) and serve_until(tree, own, stretches, tree.nodes.size)
  claim serve_word(tree, offers, word, stretches)
}
