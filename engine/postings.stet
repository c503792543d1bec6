// The inverted index, which lists the places where each token occurs.
import ./tree { NodeId }

// `position` is the token's index among its node's tokens.
type Place { node: NodeId, position: Size }

// An occurrence of a query word. `word` is that word's index in the query.
pub data Hit { node: NodeId, position: Size, word: Size }

// Each list is in document order.
pub type Postings { places: Map<Text, List<Place>> }

// `tokens` has each node's tokens, by its id.
pub fn Postings.new(tokens: [[Text]]) -> Postings {
  var places = Map<Text, List<Place>>()
  for node, own_tokens in tokens {
    for position, token in own_tokens {
      places.get_or_insert(token, []).push(Place { node, position })
    }
  }

  Postings { places }
}

// Returns every occurrence of the words, in document order.
pub fn Postings.hits(self, words: [Str]) -> List<Hit> { @hits_between(words, 0, words.size) }

// Returns the hits of words[first..end]. Halving the range keeps a long query from copying its
// first word's hits once for each other word.
fn Postings.hits_between(self, words: [Str], first: Size, end: Size) -> List<Hit> {
  require first <= end <= words.size
  decreases end - first

  if first == end { return [] }
  if first + 1 == end {
    places = @places.get(words[first]) else return []
    return places.map(place => Hit { node: place.node, position: place.position, word: first })
  }

  middle = (first + end) / 2
  merge(@hits_between(words, first, middle), @hits_between(words, middle, end))
}

fn merge(left: [Hit], right: [Hit]) -> List<Hit> {
  var merged = List<Hit>(), l = 0, r = 0
  merged.reserve(left.size + right.size)
  while l < left.size or r < right.size {
    if l == left.size or (r < right.size and right[r].is_before(left[l])) {
      merged.push(right[r])
      r += 1
    } else {
      merged.push(left[l])
      l += 1
    }
  }

  merged
}

fn Hit.is_before(self, other: Hit) -> Bool {
  @node < other.node or (@node == other.node and @position < other.position)
}
