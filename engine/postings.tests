type Word = red | wool | coat | hat

fn postings_of(tokens: [List<Text>]) -> Postings {
  var borrowed = List<[Text]>()
  for own_tokens in tokens { borrowed.push(own_tokens) }
  Postings(borrowed)
}

test "a word that isn't there has no hits, and nor has an empty query" {
  postings = postings_of([["red", "hat"]])
  expect postings.hits(["Red"]) == [] and postings.hits([]) == []
  expect postings.hits(["blue", "hat"]) == [Hit { node: 0, position: 1, word: 1 }]
}

test "merging finds what reading the document from the start does" (nodes: List<List<Word>>) {
  tokens: List<List<Text>> = nodes.map(words => words.map(word => "{word.name}"))
  query: List<Str> = ["wool", "red", "coat"]
  var expected = List<Hit>()
  for node, own_tokens in tokens {
    for position, token in own_tokens {
      if query.find(token) is some(word) { expected.push(Hit { node, position, word }) }
    }
  }

  expect postings_of(tokens).hits(query) == expected
}
