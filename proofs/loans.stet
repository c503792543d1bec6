// The engine lends hits. These lemmas restate that in terms of headings and the caller's words.
part of treesearch

spec fn are_lenders_for(search: Search, distinct: [Str], lenders: Lenders) -> Bool {
  (every top in 0..search.index.tree.nodes.size {
    every number, word in distinct { lenders.lend_word(top, number) == search.is_lent(top, word) }
  })
    and every top: NodeId {
      every hit: Hit {
        if lenders.lend(top, hit) { is_lent_first(search, distinct, top, hit) }
      }
    }
}

spec fn is_lent_first(search: Search, distinct: [Str], top: Int, hit: Hit) -> Bool {
  hit.word < distinct.size and search.lends_first(top, hit.node, hit.position, distinct[hit.word])
}

// Whether the offers above `top` are just what the headings lend it.
spec fn are_offers_to(search: Search, distinct: [Str], top: Int, offers: [Hit]) -> Bool {
  (every offer in offers {
    offer.word < distinct.size
      and if search.index.tree.is_below(top, offer.node) {
        search.lends(top, offer.node, offer.position, distinct[offer.word])
      }
  })
    and every number, word in distinct {
      every id: NodeId {
        every position: Size {
          if search.lends(top, id, position, word) { has_hit_at(offers, id, position, number) }
        }
      }
    }
}

proof fn lenders_are_right(search: Search, distinct: [Str], hits: [Hit], lenders: Lenders) {
  (tree, headings) = (search.index.tree, search.options.headings)

  require has_same_words(search, distinct) and lenders.are_from(tree, hits, headings)
  require are_counted_hits(search.index, distinct, search.options, hits)

  claim are_lenders_for(search, distinct, lenders) and lenders.are_in(tree)

  prove every offers: List<Hit> {
    if lending.are_offers(tree, hits, headings, offers) and lenders.are_for(tree, offers) {
      are_lenders_for(search, distinct, lenders)
    }
  } by {
    prove every top: NodeId { are_offers_to(search, distinct, top, offers) } by {
      same_offers(search, distinct, hits, top, offers)
    }

    same_lenders(search, distinct, offers, lenders)
  }
}

proof fn same_offers(search: Search, distinct: [Str], hits: [Hit], top: Int, offers: [Hit]) {
  require has_same_words(search, distinct)
  require are_counted_hits(search.index, distinct, search.options, hits)
  require lending.are_offers(search.index.tree, hits, search.options.headings, offers)
  claim are_offers_to(search, distinct, top, offers)
}

proof fn same_lenders(search: Search, distinct: [Str], offers: [Hit], lenders: Lenders) {
  require lenders.are_for(search.index.tree, offers)
  require every top: NodeId { are_offers_to(search, distinct, top, offers) }
  claim are_lenders_for(search, distinct, lenders)

  prove every top: NodeId {
    every hit: Hit {
      if lenders.lend(top, hit) { is_lent_first(search, distinct, top, hit) }
    }
  }

  prove every top: NodeId {
    every number, word in distinct { lenders.lend_word(top, number) == search.is_lent(top, word) }
  }
}

proof fn borrowed_words_are_right(
  search: Search,
  distinct: [Str],
  lenders: Lenders,
  choice: Choice,
  borrowed: [Borrowed],
) {
  require has_same_words(search, distinct) and has_own_matches(search, distinct, choice)
  require are_lenders_for(search, distinct, lenders)
  require borrowing.lists_loans(search.index.tree, lenders, distinct, choice, borrowed)
  claim search.lists_loans(choice.node, borrowed)

  same_words_held(search, distinct, choice)
  prove every loans: List<Hit> {
    if lenders.are_loans(choice.node, choice.hits, distinct.size, loans)
        and borrowing.describe(search.index.tree, distinct, borrowed, loans) {
      search.lists_loans(choice.node, borrowed)
    }
  } by {
    same_loans(search, distinct, choice.node, loans, borrowed)
  }
}

proof fn same_loans(search: Search, distinct: [Str], top: Int, loans: [Hit], borrowed: [Borrowed]) {
  require has_same_words(search, distinct)
    and borrowing.describe(search.index.tree, distinct, borrowed, loans)
  require every loan in loans {
    is_lent_first(search, distinct, top, loan) and not search.holds(top, distinct[loan.word])
  }

  require every number, word in distinct { search.holds(top, word) or has_word(loans, number) }
  require every j in 0..loans.size {
    every i in 0..j {
      loans[i].word != loans[j].word and loans[i].place() <= loans[j].place()
    }
  }

  claim search.lists_loans(top, borrowed)

  // No place has two tokens, so loans of different words are at different places.
  prove every loan in borrowed {
    search.index.postings.has_token_at(loan.id, loan.position, loan.word)
  }

  prove every j in 0..borrowed.size {
    every i in 0..j {
      (borrowed[i].id, borrowed[i].position) < (borrowed[j].id, borrowed[j].position)
    }
  }
}
