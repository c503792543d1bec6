// Decides which nodes answer a query.
import ./lending { Lenders }
import ./paths { Stop, each_hit_has_a_stop, leads_to_hit, walk_back }
import ./postings { Hit, are_in_order, has_word, lacking_count }
import ./tree { NodeId, Tree }
import ./unclaimed { Unclaimed }

// `hits` has the occurrences that count, and `kinds` has the kinds of node that may answer.
pub data Query { hits: List<Hit>, word_count: Size, kinds: Set<Text>, lenders: Lenders }

// A node that answers, with the hits in its branch that no answering descendant has claimed. Those
// are in document order. It borrows each word that they lack.
pub data Choice { node: NodeId, hits: List<Hit>, borrow_count: Size }

// Returns the nodes that answer, from the last to the first.
//
// It walks backward through the document, so that a node's descendants have claimed their hits
// before the node is judged, and it only visits the paths that lead to hits.
pub fn choose(tree: Tree, query: Query) -> List<Choice> {
  proved require are_in_order(query.hits)
  proved require every hit in query.hits {
    hit.node < tree.nodes.size and hit.word < query.word_count
  }

  claim are_last_first(result)
  claim every choice in result { is_sound(tree, query, result, choice) }
  claim misses_none_from(tree, query, result, 0)

  var choices = List<Choice>(), unclaimed = Unclaimed(query.word_count)
  stops = walk_back(tree, 0, query.hits)
  for at, stop in stops {
    invariant unclaimed.word_count() == query.word_count and are_last_first(choices)

    // The verdicts are final on every node that the walk has passed.
    invariant every choice in choices { is_sound(tree, query, choices, choice) }

    // None of those that qualify has been missed.
    invariant misses_none_from(tree, query, choices, reached(tree, stops, at))
    invariant are_unclaimed_from(tree, query, choices, unclaimed.hits(), reached(tree, stops, at))

    // The nodes that the walk skipped have no hit in their branches.
    prove every skipped in stop.node + 1..reached(tree, stops, at) {
      not leads_to_hit(tree, skipped, query.hits)
    }

    // So none of them qualifies.
    prove misses_none_from(tree, query, choices, stop.node + 1)

    proof each_hit_has_a_stop(tree, 0, query.hits, stops)
    unclaimed.push_all(stop.hits)
    judge(tree, query, stop.node, edit unclaimed, edit choices)
  }

  choices
}

// Adds a node to the choices if it answers, and has it claim its hits.
fn judge(
  tree: Tree,
  query: Query,
  id: NodeId,
  edit unclaimed: Unclaimed,
  edit choices: List<Choice>,
) {
  proved require id < tree.nodes.size and unclaimed.word_count() == query.word_count
  proved require are_last_first(choices) and every choice in choices { choice.node > id }
  proved require every choice in choices { is_sound(tree, query, choices, choice) }
  proved require misses_none_from(tree, query, choices, id + 1)
  proved require are_unclaimed_from(tree, query, choices, unclaimed.hits(), id)
  claim unclaimed.word_count() == query.word_count
  claim are_last_first(choices) and every choice in choices { choice.node >= id }
  claim every choice in choices { is_sound(tree, query, choices, choice) }
  claim misses_none_from(tree, query, choices, id)
  claim are_unclaimed_from(tree, query, choices, unclaimed.hits(), id)

  node = tree.nodes[id]

  proof verdict_by_own_hits(tree, query, choices, id, unclaimed.hits_before(node.end))
  if unclaimed.has_any_before(node.end)
      and count_loans(query, unclaimed, id, node.end) is some(borrow_count)
      and query.kinds.has(node.kind) {
    spec own = unclaimed.hits_before(node.end)
    choice = Choice { node: id, hits: unclaimed.take_before(node.end), borrow_count }
    proof same_hits_lack_as_many(own, choice.hits, query.word_count)
    proof earlier_choice_changes_nothing(tree, query, choices, choice)
    choices.push(choice)
  }
}

// Returns how many words a node would have to borrow, or none if one of them isn't lent to it.
// `end` is the end of its branch.
fn count_loans(query: Query, unclaimed: Unclaimed, id: NodeId, end: NodeId) -> Size? {
  spec own = unclaimed.hits_before(end)

  proved require unclaimed.word_count() == query.word_count
  claim (result is not none) == every word in 0..query.word_count {
    has_word(own, word) or query.lenders.lend_word(id, word)
  }

  claim if result is some(loans) { loans == lacking_count(own, query.word_count) }

  var count = 0
  for word in 0..query.word_count {
    if unclaimed.has_word_before(word, end) { continue }
    if query.lenders.best_offer(id, word) is none { return none }
    count += 1
  }

  count
}

// Whether a node is in the branch of an answer that comes after `top`.
pub spec fn is_set_aside(tree: Tree, choices: [Choice], node: Int, top: Int) -> Bool {
  any choice in choices { choice.node > top and tree.is_within(node, choice.node) }
}

// Whether a node is in the branch of `top`, and not in that of an answering descendant.
pub spec fn is_left_to(tree: Tree, choices: [Choice], node: Int, top: Int) -> Bool {
  tree.is_within(node, top) and not is_set_aside(tree, choices, node, top)
}

pub spec fn qualifies(tree: Tree, query: Query, choices: [Choice], top: Int) -> Bool {
  0 <= top < tree.nodes.size
    and query.kinds.has(tree.nodes[top].kind)
    and (any hit in query.hits { is_left_to(tree, choices, hit.node, top) })
    and every word in 0..query.word_count {
      query.lenders.lend_word(top, word) or any hit in query.hits {
        hit.word == word and is_left_to(tree, choices, hit.node, top)
      }
    }
}

// Whether a choice qualifies, and has just the hits that are left to it.
pub spec fn is_sound(tree: Tree, query: Query, choices: [Choice], choice: Choice) -> Bool {
  qualifies(tree, query, choices, choice.node)
    and choice.borrow_count == lacking_count(choice.hits, query.word_count)
    and are_in_order(choice.hits)
    and every hit: Hit {
      choice.hits.has(hit)
        == (query.hits.has(hit) and is_left_to(tree, choices, hit.node, choice.node))
    }
}

pub spec fn misses_none_from(tree: Tree, query: Query, choices: [Choice], first: Int) -> Bool {
  every node in first..tree.nodes.size {
    if qualifies(tree, query, choices, node) {
      any choice in choices { choice.node == node }
    }
  }
}

pub spec fn are_last_first(choices: [Choice]) -> Bool {
  every j in 0..choices.size {
    every i in 0..j { choices[i].node > choices[j].node }
  }
}

// The last node that the walk has judged, once it has made `count` stops.
spec fn reached(tree: Tree, stops: [Stop], count: Int) -> Int {
  if 0 < count <= stops.size { stops[count - 1].node } else { tree.nodes.size }
}

// Whether `hits` has just those from the node `first` on that aren't in any choice's branch.
spec fn are_unclaimed_from(
  tree: Tree,
  query: Query,
  choices: [Choice],
  hits: [Hit],
  first: Int,
) -> Bool {
  every hit: Hit {
    hits.has(hit)
      == (query.hits.has(hit)
        and hit.node >= first
        and not is_set_aside(tree, choices, hit.node, -1))
  }
}

// Choosing a node doesn't change the verdict on it, or on any node after it.
proof fn earlier_choice_changes_nothing(tree: Tree, query: Query, choices: [Choice], new: Choice) {
  claim every node: Int {
    every top: Int {
      is_set_aside(tree, choices + [new], node, top)
        == (is_set_aside(tree, choices, node, top)
          or (new.node > top and tree.is_within(node, new.node)))
    }
  }

  claim every top in new.node..tree.nodes.size {
    qualifies(tree, query, choices + [new], top) == qualifies(tree, query, choices, top)
  }

  claim every choice in choices + [new] {
    if choice.node >= new.node and is_sound(tree, query, choices, choice) {
      is_sound(tree, query, choices + [new], choice)
    }
  }
}

proof fn verdict_by_own_hits(tree: Tree, query: Query, choices: [Choice], id: NodeId, own: [Hit]) {
  require id < tree.nodes.size
  require every hit: Hit {
    own.has(hit) == (query.hits.has(hit) and is_left_to(tree, choices, hit.node, id))
  }

  claim qualifies(tree, query, choices, id)
    == (query.kinds.has(tree.nodes[id].kind)
      and own.size > 0
      and every word in 0..query.word_count {
        has_word(own, word) or query.lenders.lend_word(id, word)
      })
}

proof fn same_hits_lack_as_many(a: [Hit], b: [Hit], word_count: Int) {
  require every hit: Hit { a.has(hit) == b.has(hit) }
  claim lacking_count(a, word_count) == lacking_count(b, word_count)

  prove every word in 0..word_count { has_word(a, word) == has_word(b, word) }
}
