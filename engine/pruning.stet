// Cuts an answer's branch down to its matches and the nodes that connect them.
part proofs/pruning

import ./paths { Stop, are_stops_of, are_under, each_hit_has_a_stop, leads_to_hit, walk_back }
import ./postings { Hit, are_in_order }
import ./tree { NodeId, Tree }

// An occurrence of a query word. `position` is its index among its node's tokens.
pub data Match { word: Text, position: Size }

// A node of a pruned tree.
pub type Branch {
  pub readonly id: NodeId,
  pub readonly kind: Text,
  pub readonly label: Text,
  // Its index among its parent's children in the whole document, or 0 for the document's root.
  pub readonly sibling_index: Size,
  // The matches at this node itself, in order. A node that only connects others has none.
  pub readonly matches: List<Match>,
  pub readonly children: List<Branch>,
}
  // Siblings are in their original order.
  claim every j in 0..@children.size {
    every i in 0..j {
      @children[i].id < @children[j].id and @children[i].sibling_index < @children[j].sibling_index
    }
  }
  // So are its matches, and none is there twice.
  claim every j in 0..@matches.size {
    every i in 0..j { @matches[i].position < @matches[j].position }
  }
  // Each node is a match, or leads to one.
  claim @matches.size > 0 or @children.size > 0

// Whether this node or one below it has the id, and a match of the word.
pub spec fn Branch.shows(self, id: Int, word: Str) -> Bool {
  any position: Size { @shows_at(id, position, word) }
}

pub spec fn Branch.shows_at(self, id: Int, position: Int, word: Str) -> Bool {
  (@id == id and any found in @matches { found.position == position and found.word == word })
    or any child in @children { child.shows_at(id, position, word) }
}

// How many matches this node and those below it show.
pub spec fn Branch.match_count(self) -> Int {
  @matches.size + @children.sum(child => child.match_count())
}

// Whether this node and each one below it is described as the tree has it, and each of their
// children is a child of theirs in the tree.
pub spec fn is_cut_from(tree: Tree, branch: Branch) -> Bool {
  tree.nodes.get(branch.id) is some(node)
    and branch.kind == node.kind
    and branch.label == node.label
    and branch.sibling_index == node.sibling_index
    and every child in branch.children {
      tree.is_child_of(child.id, branch.id) and is_cut_from(tree, child)
    }
}

// It builds the tree from its leaves up, since a branch may be too deep to recurse over.
pub fn prune(tree: Tree, top: NodeId, hits: [Hit], words: [Str]) -> Branch {
  proved require hits.size > 0 and are_under(tree, top, hits)
  proved require every hit in hits { hit.word < words.size }
  claim result.id == top and is_cut_from(tree, result)
  claim result.match_count() == hits.size
  claim shows_hits(result, words, hits)

  // These are finished, and are waiting for their parents. The first in the document is on top.
  var waiting = List<Branch>()
  stops = walk_back(tree, top, hits)
  for at, stop in stops {
    invariant are_last_first(waiting) and (at == 0) == waiting.is_empty()
    invariant at == 0 or waiting[waiting.size - 1].id == stops[at - 1].node
    invariant every branch in waiting {
      tree.is_within(branch.id, top) and is_cut_from(tree, branch)
    }

    invariant total_matches(waiting) == stops[..at].sum(done => done.hits.size)

    // The walk hasn't reached their parents yet.
    invariant every branch in waiting {
      leads_to_hit(tree, branch.id, hits)
        and (branch.id == top or tree.nodes[branch.id].parent < stops[at - 1].node)
    }

    invariant every id: NodeId {
      every position: Size {
        every word: Text {
          any_shows(waiting, id, position, word)
            == (at > 0 and id >= stops[at - 1].node and has_hit(hits, words, id, position, word))
        }
      }
    }

    proof stop_has_the_next_hits(tree, top, hits, words, stops, at)
    proof no_parent_is_passed(tree, top, hits, stops, at, waiting)
    add_parent(edit waiting, tree, stop, words)
  }

  waiting.pop() else panic("an answer has at least one hit")
}

// Replaces the waiting branches that are the stop's children with the stop's own branch.
fn add_parent(edit waiting: List<Branch>, tree: Tree, stop: Stop, words: [Str]) {
  proved require stop.node < tree.nodes.size and are_last_first(waiting)
  proved require every branch in waiting {
    is_cut_from(tree, branch) and tree.nodes[branch.id].parent <= stop.node < branch.id
  }

  proved require are_in_order(stop.hits)
  proved require every hit in stop.hits { hit.node == stop.node and hit.word < words.size }
  proved require stop.hits.size > 0
    or any branch in waiting { tree.is_within(branch.id, stop.node) }
  claim waiting.size > 0 and are_last_first(waiting)
  claim total_matches(waiting) == total_matches(old waiting) + stop.hits.size
  claim waiting[waiting.size - 1].id == stop.node and is_cut_from(tree, waiting[waiting.size - 1])
  claim every at in 0..waiting.size - 1 {
    at < (old waiting).size
      and identical(waiting[at], (old waiting)[at])
      and not tree.is_within(waiting[at].id, stop.node)
  }

  claim every id: NodeId {
    every position: Size {
      every word: Text {
        any_shows(waiting, id, position, word)
          == (any_shows(old waiting, id, position, word)
            or has_hit(stop.hits, words, id, position, word))
      }
    }
  }

  node = tree.nodes[stop.node]
  var children = waiting.split_off(waiting.partition_point(branch => branch.id >= node.end))
  children.reverse()
  waiting.push(Branch {
    id: stop.node,
    kind: node.kind,
    label: node.label,
    sibling_index: node.sibling_index,
    matches: stop.hits.map(hit => Match { word: words[hit.word], position: hit.position }),
    children,
  })
}

// Whether a tree shows these hits, and nothing else.
pub spec fn shows_hits(branch: Branch, words: [Str], hits: [Hit]) -> Bool {
  every id: NodeId {
    every position: Size {
      every word: Text {
        branch.shows_at(id, position, word) == has_hit(hits, words, id, position, word)
      }
    }
  }
}

pub spec fn has_hit(hits: [Hit], words: [Str], id: Int, position: Int, word: Str) -> Bool {
  any hit in hits {
    hit.node == id
      and hit.position == position
      and hit.word < words.size
      and words[hit.word] == word
  }
}

spec fn any_shows(branches: [Branch], id: Int, position: Int, word: Str) -> Bool {
  any branch in branches { branch.shows_at(id, position, word) }
}

spec fn total_matches(branches: [Branch]) -> Int { branches.sum(branch => branch.match_count()) }

spec fn are_last_first(branches: [Branch]) -> Bool {
  every j in 0..branches.size {
    every i in 0..j { branches[i].id > branches[j].id }
  }
}
