// The inverted index, which lists the places where each token occurs.
import ./tree { NodeId }

// `position` is the token's index among its node's tokens.
type Place { node: NodeId, position: Size }

// An occurrence of a query word. `word` is that word's index in the query.
pub data Hit { node: NodeId, position: Size, word: Size }

// Each list is in document order.
pub type Postings { places: Map<Text, List<Place>> }
  claim every _, places in @places {
    every j in 0..places.size {
      every i in 0..j { places[i].node <= places[j].node }
    }
  }

pub spec fn Postings.has_token(self, node: Int, token: Str) -> Bool {
  @places.get(token) is some(places) and any place in places { place.node == node }
}

pub spec fn are_in_order(hits: [Hit]) -> Bool {
  every j in 0..hits.size {
    every i in 0..j { hits[i].node <= hits[j].node }
  }
}

// `tokens` has each node's tokens, by its id.
pub fn Postings.new(tokens: [[Text]]) -> Postings {
  claim every node: NodeId {
    every token: Text {
      result.has_token(node, token) == (node < tokens.size and tokens[node].has(token))
    }
  }

  var postings = Postings { places: Map() }
  for node, own_tokens in tokens {
    for position, token in own_tokens {
      invariant every other: NodeId {
        every word: Text {
          postings.has_token(other, word)
            == if other == node {
              own_tokens[..position].has(word)
            } else {
              other < node and tokens[other].has(word)
            }
        }
      }

      postings.add(token, Place { node, position })
    }
  }

  postings
}

fn Postings.add(edit self, token: Str, place: Place) {
  proved require every node: NodeId {
    if @has_token(node, token) { node <= place.node }
  }

  claim every node: NodeId {
    every word: Text {
      @has_token(node, word)
        == ((old self).has_token(node, word) or (node == place.node and word == token))
    }
  }

  @places.get_or_insert(token, []).push(place)
}

// Returns every occurrence of the words, in document order.
pub fn Postings.hits(self, words: [Str]) -> List<Hit> {
  claim @are_hits_of(result, words, 0, words.size)

  @hits_between(words, 0, words.size)
}

// Whether the hits are in order, and say just which nodes have each of words[first..end].
pub spec fn Postings.are_hits_of(self, hits: [Hit], words: [Str], first: Int, end: Int) -> Bool {
  0 <= first <= end <= words.size
    and are_in_order(hits)
    and (every hit in hits {
      first <= hit.word < end and @has_token(hit.node, words[hit.word])
    })
    and every word in first..end {
      every node: NodeId {
        if @has_token(node, words[word]) {
          any hit in hits { hit.node == node and hit.word == word }
        }
      }
    }
}

// Returns the hits of words[first..end]. Halving the range keeps a long query from copying its
// first word's hits once for each other word.
fn Postings.hits_between(self, words: [Str], first: Size, end: Size) -> List<Hit> {
  require first <= end <= words.size
  claim @are_hits_of(result, words, first, end)
  decreases end - first

  if first == end { return [] }
  if first + 1 == end {
    places = @places.get(words[first]) else return []
    return places.map(place => Hit { node: place.node, position: place.position, word: first })
  }

  middle = (first + end) / 2
  merge(@hits_between(words, first, middle), @hits_between(words, middle, end))
}

fn merge(left: [Hit], right: [Hit]) -> List<Hit> {
  proved require are_in_order(left) and are_in_order(right)
  claim are_in_order(result) and is_permutation(result, left + right)

  var merged = List<Hit>(), l = 0, r = 0
  merged.reserve(left.size + right.size)
  while l < left.size or r < right.size {
    invariant are_in_order(merged) and is_permutation(merged, left[..l] + right[..r])
    invariant every hit in merged {
      (l == left.size or hit.node <= left[l].node)
        and (r == right.size or hit.node <= right[r].node)
    }

    if l == left.size or (r < right.size and right[r].is_before(left[l])) {
      merged.push(right[r])
      r += 1
    } else {
      merged.push(left[l])
      l += 1
    }
  }

  merged
}

fn Hit.is_before(self, other: Hit) -> Bool {
  @node < other.node or (@node == other.node and @position < other.position)
}
