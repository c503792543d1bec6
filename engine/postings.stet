// The inverted index, which lists the places where each token occurs.
import ./tree { NodeId }

// `position` is the token's index among its node's tokens.
type Place { node: NodeId, position: Size }

// An occurrence of a query word. `word` is that word's index in the query.
pub data Hit { node: NodeId, position: Size, word: Size }

pub type Postings { places: Map<Text, List<Place>> }
  // Each list is in document order.
  claim every _, places in @places {
    every j in 0..places.size {
      every i in 0..j {
        (places[i].node, places[i].position) < (places[j].node, places[j].position)
      }
    }
  }
  // No place has two tokens.
  claim every token, places in @places {
    every other, other_places in @places {
      token == other or every place in places { not other_places.has(place) }
    }
  }

pub spec fn Postings.has_token_at(self, node: Int, position: Int, token: Str) -> Bool {
  @places.get(token) is some(places)
    and any place in places { place.node == node and place.position == position }
}

pub spec fn Postings.has_token(self, node: Int, token: Str) -> Bool {
  any position: Size { @has_token_at(node, position, token) }
}

// Whether the hits are in document order, with no place twice.
pub spec fn are_in_order(hits: [Hit]) -> Bool {
  every j in 0..hits.size {
    every i in 0..j { hits[i].place() < hits[j].place() }
  }
}

pub spec fn Hit.place(self) -> (Int, Int) { (@node, @position) }

// `tokens` has each node's tokens, by its id.
pub fn Postings.new(tokens: [[Text]]) -> Postings {
  claim every node: NodeId {
    every position: Size {
      every token: Text {
        result.has_token_at(node, position, token)
          == (node < tokens.size and tokens[node].get(position) == token)
      }
    }
  }

  var postings = Postings { places: Map() }
  for node, own_tokens in tokens {
    for position, token in own_tokens {
      invariant every other: NodeId {
        every at: Size {
          every word: Text {
            postings.has_token_at(other, at, word)
              == ((other, at) < (node, position) and tokens[other].get(at) == word)
          }
        }
      }

      postings.add(token, Place { node, position })
    }
  }

  postings
}

fn Postings.add(edit self, token: Str, place: Place) {
  proved require every node: NodeId {
    every position: Size {
      every word: Text {
        if @has_token_at(node, position, word) { (node, position) < (place.node, place.position) }
      }
    }
  }

  claim every node: NodeId {
    every position: Size {
      every word: Text {
        @has_token_at(node, position, word)
          == ((old self).has_token_at(node, position, word)
            or (node == place.node and position == place.position and word == token))
      }
    }
  }

  @places.get_or_insert(token, []).push(place)
}

// Returns every occurrence of the words, in document order.
pub fn Postings.hits(self, words: [Str]) -> List<Hit> {
  proved require are_distinct(words)
  claim @are_hits_of(result, words, 0, words.size)

  @hits_between(words, 0, words.size)
}

pub spec fn are_distinct(words: [Str]) -> Bool {
  every j in 0..words.size {
    every i in 0..j { words[i] != words[j] }
  }
}

// Whether the hits are in order, and say just which places have each of words[first..end].
pub spec fn Postings.are_hits_of(self, hits: [Hit], words: [Str], first: Int, end: Int) -> Bool {
  0 <= first <= end <= words.size
    and are_in_order(hits)
    and (every hit in hits {
      first <= hit.word < end and @has_token_at(hit.node, hit.position, words[hit.word])
    })
    and every word in first..end {
      every node: NodeId {
        every position: Size {
          if @has_token_at(node, position, words[word]) {
            any hit in hits {
              hit.node == node and hit.position == position and hit.word == word
            }
          }
        }
      }
    }
}

// Returns the hits of words[first..end]. Halving the range keeps a long query from copying its
// first word's hits once for each other word.
fn Postings.hits_between(self, words: [Str], first: Size, end: Size) -> List<Hit> {
  require first <= end <= words.size
  proved require are_distinct(words)
  claim @are_hits_of(result, words, first, end)
  decreases end - first

  if first == end { return [] }
  if first + 1 == end {
    places = @places.get(words[first]) else return []
    return places.map(place => Hit { node: place.node, position: place.position, word: first })
  }

  middle = (first + end) / 2
  merge(@hits_between(words, first, middle), @hits_between(words, middle, end))
}

fn merge(left: [Hit], right: [Hit]) -> List<Hit> {
  proved require are_in_order(left) and are_in_order(right)
  proved require every a in left {
    every b in right { a.place() != b.place() }
  }

  claim are_in_order(result) and is_permutation(result, left + right)

  var merged = List<Hit>(), l = 0, r = 0
  merged.reserve(left.size + right.size)
  while l < left.size or r < right.size {
    invariant are_in_order(merged) and is_permutation(merged, left[..l] + right[..r])
    invariant every hit in merged {
      (l == left.size or hit.place() < left[l].place())
        and (r == right.size or hit.place() < right[r].place())
    }

    if l == left.size or (r < right.size and right[r].is_before(left[l])) {
      merged.push(right[r])
      r += 1
    } else {
      merged.push(left[l])
      l += 1
    }
  }

  merged
}

fn Hit.is_before(self, other: Hit) -> Bool {
  @node < other.node or (@node == other.node and @position < other.position)
}
