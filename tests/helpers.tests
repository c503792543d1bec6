// How the worked examples build a document, and write down what a search returns.
import treesearch { Branch, Confinement, FullAnswer, Index, Node, Options }

// The node's tokens are the words of `text`. It has no label.
pub fn node(kind: Str, text: Str, take children: List<Node> = []) -> Node {
  Node { kind, tokens: text.words().map(word => "{word}"), children }
}

pub fn confine(word: Str, kinds: Str) -> Confinement {
  Confinement { word, kinds: kinds.words().map(kind => "{kind}") }
}

// Writes a tree as its id, then kind#sibling_index, each match as word@position, and each child in
// brackets.
pub fn outline(branch: Branch) -> Text {
  matches = branch.matches.map(shown => " {shown.word}@{shown.position}").join("")
  children = branch.children.map(child => " [{outline(child)}]").join("")
  "{branch.id} {branch.kind}#{branch.sibling_index}{matches}{children}"
}

// Writes an answer as its tree, then (spread, span), each word that it borrows as
// word@heading:position, and +N if it leaves out N matches.
fn written(answer: FullAnswer) -> Text {
  loans = answer.borrowed.map(loan => " {loan.word}@{loan.id}:{loan.position}").join("")
  left_out = if answer.left_out > 0 { " +{answer.left_out}" } else { "" }
  "{outline(answer.branch)} ({answer.spread}, {answer.span}){loans}{left_out}"
}

// Searches for the words of `query`, and writes each answer down.
pub fn found(
  index: Index,
  query: Str,
  kinds: Str,
  options: Options = Options {},
  limit: Size? = none,
) -> List<Text> {
  index.search_with(query.words().list(), kinds.words().list(), options, limit).map(written)
}

// The search that most examples make.
pub fn red_wool(index: Index, options: Options = Options {}) -> List<Text> {
  found(index, "red wool", "product", options)
}
