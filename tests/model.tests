// A slow, plain search that's written from the spec's words. It works on whole paths, and calls
// nothing of the package's.
import treesearch { Borrowed, Node, Options }

// A token is none if it doesn't count.
pub data Located { path: List<Size>, kind: Text, label: Text, tokens: List<Text?> }

// Lists a branch's nodes in document order.
pub fn locate(node: Node, path: [Size] = []) -> List<Located> {
  tokens: List<Text?> = node.tokens.map(token => some(token))
  var all: List<Located> = [Located { path: copy path, kind: node.kind, label: node.label, tokens }]
  for index, child in node.children { all.append(locate(child, path + [index])) }
  all
}

fn is_within(path: [Size], ancestor: [Size]) -> Bool { path.first_items(ancestor.size) == ancestor }

// Blanks the tokens that don't count, so that they take up room but match nothing.
pub fn blanked(nodes: [Located], options: Options) -> List<Located> {
  nodes.map(node => {
    around = nodes.filter(other => is_within(node.path, other.path)).map(other => other.kind)
    tokens: List<Text?> = node.tokens.map(
      token => if token is some(word) and counts(word, around, options) { token } else { none }
    )
    Located { ..node, tokens }
  })
}

// `around` has the kinds of a node and of its ancestors.
fn counts(word: Str, around: [Text], options: Options) -> Bool {
  if around.any(kind => options.skipped.has(kind)) { return false }
  rules = options.confined.filter(rule => rule.word == word)
  rules.is_empty() or rules.flat_map(rule => rule.kinds).any(kind => around.has(kind))
}

fn Located.has(self, word: Str) -> Bool { @tokens.any(token => token == word) }

// `matching` has the nodes with a query word that are left once the answering descendants are set
// aside, and `held` has their query words.
pub data Expected {
  path: List<Size>,
  matching: List<Located>,
  held: List<Text>,
  borrowed: List<Borrowed>,
}

// Returns the answers in document order.
pub fn answers(nodes: [Located], words: [Str], kinds: [Str], headings: [Text]) -> List<Expected> {
  var found = List<Expected>()
  if words.is_empty() { return found }

  for candidate in reverse nodes {
    below = found.filter(answer => is_within(answer.path, candidate.path))
    left = nodes.filter(
      node => is_within(node.path, candidate.path)
        and not below.any(answer => is_within(node.path, answer.path))
    )

    held: List<Text> = words.filter(word => left.any(node => node.has(word))).map(word => "{word}")
    lacking = Set.of(words).keys().filter(word => not held.has(word))
    borrowed = lacking
      .filter_map(word => loan(nodes, candidate.path, word, headings))
      .sorted_by(lent => (lent.id, lent.position))
    if kinds.has(candidate.kind) and not held.is_empty() and borrowed.size == lacking.size {
      matching = left.filter(node => words.any(word => node.has(word)))
      found.insert(0, Expected { path: candidate.path, matching, held, borrowed })
    }
  }

  found
}

// Climbs from a node until a heading has the word.
fn loan(nodes: [Located], path: [Size], word: Str, headings: [Text]) -> Borrowed? {
  for id, node in reverse nodes {
    if node.path == path or not is_within(path, node.path) or not headings.has(node.kind) {
      continue
    }

    if node.tokens.find_where(token => token == word) is some(position) {
      return Borrowed { word, position, id, kind: node.kind, label: node.label }
    }
  }

  none
}

// What a pruned tree shows of one node. Each match is a word and its position among the tokens.
pub data Row { path: List<Size>, kind: Text, label: Text, matches: List<(Text, Int)> }

// Lists the nodes of an answer's pruned tree in document order.
pub fn pruned(nodes: [Located], answer: Expected, words: [Str]) -> List<Row> {
  var rows = List<Row>()
  for node in nodes {
    leads_to_match = answer.matching.any(matching => is_within(matching.path, node.path))
    if not (is_within(node.path, answer.path) and leads_to_match) { continue }

    var matches = List<(Text, Int)>()
    for position, token in node.tokens {
      if token is some(word) and words.has(word) { matches.push((word, position)) }
    }

    rows.push(Row { path: node.path, kind: node.kind, label: node.label, matches })
  }

  rows
}

pub fn match_count(rows: [Row]) -> Int { rows.sum(row => row.matches.size) }

// Drops matches from the end while there are too many, but never the only one that's left of a
// word. Then it drops the nodes that neither show a match nor lead to one.
pub fn shortened(whole: [Row], matches_shown: Size?) -> List<Row> {
  var rows = copy whole
  wanted = matches_shown else return rows
  for at, row in reverse whole {
    for place, (word, _) in reverse row.matches {
      is_repeated = rows.flat_map(other => other.matches).count(found => found.0 == word) > 1
      if match_count(rows) > wanted and is_repeated { _ = rows[at].matches.remove(place) }
    }
  }

  rows.filter(row => rows.any(below => below.matches.size > 0 and is_within(below.path, row.path)))
}

fn edges_between(a: [Size], b: [Size]) -> Int {
  var shared = 0
  while shared < min(a.size, b.size) and a[shared] == b[shared] { shared += 1 }
  a.size + b.size - 2 * shared
}

// Tries every way to pick a node for each of the words that are left.
fn fit_within(edges: Int, words: [Str], nodes: [Located]) -> Bool {
  word = words.first() else return true
  nodes.any(
    picked => picked.has(word)
      and fit_within(
        edges,
        words[1..],
        nodes.filter(node => edges_between(node.path, picked.path) <= edges),
      )
  )
}

pub fn spread(answer: Expected, words: [Str]) -> Int {
  var edges = 0
  while not fit_within(edges, words, answer.matching) { edges += 1 }
  edges
}

// Tries every run of tokens, from the shortest up.
pub fn span(nodes: [Located], answer: Expected, words: [Str]) -> Int {
  // The tokens of other nodes take up room, but don't match.
  var stream = List<Text?>()
  for node in nodes {
    for token in node.tokens {
      stream.push(if answer.matching.has(node) { token } else { none })
    }
  }

  for length in 1..=stream.size {
    for start in 0..=stream.size - length {
      if words.all(word => stream[start..start + length].any(token => token == word)) {
        return length
      }
    }
  }

  panic("an answer has every word")
}
