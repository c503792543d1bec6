// Lists the words that an answer borrows, as the caller sees them.
import ./answers { Borrowed }
import ./choosing { Choice }
import ./lending { Lenders }
import ./postings { Hit, has_word, lacking_count }
import ./tree { Tree }

pub fn borrowed_by(tree: Tree, lenders: Lenders, choice: Choice, words: [Str]) -> List<Borrowed> {
  proved require every hit in choice.hits { hit.word < words.size }
  proved require can_borrow(lenders, choice, words.size) and lenders.are_in(tree)
  claim result.size == choice.borrow_count and lists_loans(tree, lenders, words, choice, result)

  if choice.borrow_count == 0 {
    proof no_loans_are_listed(tree, lenders, words, choice)
    return []
  }

  lenders.loans_to(choice.node, choice.hits, words.size).map(loan => Borrowed {
    word: words[loan.word],
    position: loan.position,
    id: loan.node,
    kind: tree.nodes[loan.node].kind,
    label: tree.nodes[loan.node].label,
  })
}

// Whether a choice is lent each word that it lacks, and has the right count of those.
pub spec fn can_borrow(lenders: Lenders, choice: Choice, word_count: Int) -> Bool {
  choice.borrow_count == lacking_count(choice.hits, word_count) and every word in 0..word_count {
    has_word(choice.hits, word) or lenders.lend_word(choice.node, word)
  }
}

// Whether the list describes just the choice's loans.
pub spec fn lists_loans(
  tree: Tree,
  lenders: Lenders,
  words: [Str],
  choice: Choice,
  borrowed: [Borrowed],
) -> Bool {
  opaque

  any loans: List<Hit> {
    lenders.are_loans(choice.node, choice.hits, words.size, loans)
      and describe(tree, words, borrowed, loans)
  }
}

// Whether each borrowed word has its loan's word and place, and that heading's kind and label.
pub spec fn describe(tree: Tree, words: [Str], borrowed: [Borrowed], loans: [Hit]) -> Bool {
  borrowed.size == loans.size and every at, shown in borrowed {
    (shown.id, shown.position) == loans[at].place()
      and words.get(loans[at].word) == shown.word
      and tree.nodes.get(shown.id) is some(heading)
      and shown.kind == heading.kind
      and shown.label == heading.label
  }
}

proof fn no_loans_are_listed(tree: Tree, lenders: Lenders, words: [Str], choice: Choice) {
  require lacking_count(choice.hits, words.size) == 0
  claim lists_loans(tree, lenders, words, choice, [])

  // It has every word, so the empty list has just its loans.
  prove every word in 0..words.size { has_word(choice.hits, word) }
  prove lenders.are_loans(choice.node, choice.hits, words.size, [])
}
