// The answers that a search returns.
import ./pruning { Branch }
import ./tree { NodeId }

pub data Answer {
  // The answering node, pruned to its matches and the nodes that connect them.
  branch: Branch,
  // Takes the closest set of matches that has every word, and counts the edges between its two
  // farthest. It's 0 if one node has every word, 1 for a parent and its child, and 2 for siblings.
  spread: Size,
  // The length of the shortest run of tokens that has a match of every word, when the document is
  // read in order. The words may be in any order.
  span: Size,
}

// An Answer, along with the words that it borrows from headings. Its spread and span only measure
// the others. It's a type of its own because a new field would break callers' patterns of Answer.
pub data FullAnswer {
  branch: Branch,
  spread: Size,
  span: Size,
  // In document order.
  borrowed: List<Borrowed>,
  // How many of its matches `branch` doesn't show. Spread and span still measure those.
  left_out: Size = 0,
}

// A query word, its position among a heading's tokens, and that heading's id, kind and label.
pub data Borrowed { word: Text, position: Size, id: NodeId, kind: Text, label: Text }

// Importers' claims use these two ranks as tuples, so their parts can't have names. In both, the
// node's id is last, and breaks ties by document order.
pub spec fn Answer.rank(self) -> (Int, Int, Int) { (@spread, @span, @branch.id) }

pub spec fn FullAnswer.rank(self) -> (Int, Int, Int, Int) {
  (@borrowed.size, @spread, @span, @branch.id)
}
