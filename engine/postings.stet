// The inverted index, which lists the places where each token occurs.
import ./tree { NodeId }

// `position` is the token's index among its node's tokens.
type Place { node: NodeId, position: Size }

// An occurrence of a query word. `word` is that word's index in the query.
pub data Hit { node: NodeId, position: Size, word: Size }

pub type Postings { places: Map<Text, List<Place>> }
  // Each list is in document order.
  claim every _, places in @places {
    every j in 0..places.size {
      every i in 0..j {
        (places[i].node, places[i].position) < (places[j].node, places[j].position)
      }
    }
  }
  // No place has two tokens.
  claim every token, places in @places {
    every other, other_places in @places {
      token == other or every place in places { not other_places.has(place) }
    }
  }

pub spec fn Postings.has_token_at(self, node: Int, position: Int, token: Str) -> Bool {
  @places.get(token) is some(places)
    and any place in places { place.node == node and place.position == position }
}

pub spec fn Postings.has_token(self, node: Int, token: Str) -> Bool {
  any position: Size { @has_token_at(node, position, token) }
}

// Whether the hits are in document order, with no place twice.
pub spec fn are_in_order(hits: [Hit]) -> Bool {
  every j in 0..hits.size {
    every i in 0..j { hits[i].place() < hits[j].place() }
  }
}

pub spec fn Hit.place(self) -> (Int, Int) { (@node, @position) }

pub spec fn has_word(hits: [Hit], word: Int) -> Bool {
  any hit in hits { hit.word == word }
}

// How many of the query's words have none of the hits.
pub spec fn lacking_count(hits: [Hit], word_count: Int) -> Int {
  range_list(0, word_count).count(word => not has_word(hits, word))
}

// `tokens` has each node's tokens, by its id.
pub fn Postings.new(tokens: [[Text]]) -> Postings {
  claim every node: NodeId {
    every position: Size {
      every token: Text {
        result.has_token_at(node, position, token)
          == (node < tokens.size and tokens[node].get(position) == token)
      }
    }
  }

  var postings = Postings { places: Map() }
  for node, own_tokens in tokens {
    for position, token in own_tokens {
      invariant every other: NodeId {
        every at: Size {
          every word: Text {
            postings.has_token_at(other, at, word)
              == ((other, at) < (node, position) and tokens[other].get(at) == word)
          }
        }
      }

      postings.add(token, Place { node, position })
    }
  }

  postings
}

fn Postings.add(edit self, token: Str, place: Place) {
  proved require every node: NodeId {
    every position: Size {
      every word: Text {
        if @has_token_at(node, position, word) { (node, position) < (place.node, place.position) }
      }
    }
  }

  claim every node: NodeId {
    every position: Size {
      every word: Text {
        @has_token_at(node, position, word)
          == ((old self).has_token_at(node, position, word)
            or (node == place.node and position == place.position and word == token))
      }
    }
  }

  @places.get_or_insert(token, []).push(place)
}

// Returns every occurrence of the words, in document order.
pub fn Postings.hits(self, words: [Str]) -> List<Hit> {
  proved require are_distinct(words)
  claim @are_hits_of(result, words)

  var hits = List<Hit>()
  for word, token in words {
    invariant are_apart(hits) and @lists_places_of(hits, words, word)

    hits.append(@hits_of(token, word))
  }

  hits.sort_with((a, b) => a.is_before(b))
  hits
}

// Returns a token's occurrences, as hits of the query's word with that index.
fn Postings.hits_of(self, token: Str, word: Size) -> List<Hit> {
  claim are_in_order(result)
  claim every hit in result {
    hit.word == word and @has_token_at(hit.node, hit.position, token)
  }

  claim every node: NodeId {
    every position: Size {
      if @has_token_at(node, position, token) {
        any hit in result { hit.node == node and hit.position == position }
      }
    }
  }

  places = @places.get(token) else return []
  places.map(place => Hit { node: place.node, position: place.position, word })
}

pub spec fn are_distinct(words: [Str]) -> Bool {
  every j in 0..words.size {
    every i in 0..j { words[i] != words[j] }
  }
}

// Whether no two of the hits are at the same place.
spec fn are_apart(hits: [Hit]) -> Bool {
  every j in 0..hits.size {
    every i in 0..j { hits[i].place() != hits[j].place() }
  }
}

// Whether the hits are in order, and say just which places have each of the words.
pub spec fn Postings.are_hits_of(self, hits: [Hit], words: [Str]) -> Bool {
  are_in_order(hits) and @lists_places_of(hits, words, words.size)
}

// Whether the hits say just which places have each of words[..end].
pub spec fn Postings.lists_places_of(self, hits: [Hit], words: [Str], end: Int) -> Bool {
  0 <= end <= words.size
    and (every hit in hits {
      hit.word < end and @has_token_at(hit.node, hit.position, words[hit.word])
    })
    and every word in 0..end {
      every node: NodeId {
        every position: Size {
          if @has_token_at(node, position, words[word]) {
            any hit in hits {
              hit.node == node and hit.position == position and hit.word == word
            }
          }
        }
      }
    }
}

fn Hit.is_before(self, other: Hit) -> Bool {
  @node < other.node or (@node == other.node and @position < other.position)
}
