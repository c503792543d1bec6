// The hits that no answer has claimed yet, during a walk from the end of a document to its start.
// The unclaimed hits of the branch that the walk has just finished are the ones on top.
import ./postings { Hit }
import ./tree { NodeId }

// `covers` is where in the stack the next hit of the same word is, going down.
type Entry { hit: Hit, covers: Size? }

// `tops` says where in the stack each word's highest hit is.
pub type Unclaimed { stack: List<Entry>, tops: List<Size?> }

pub fn Unclaimed.new(word_count: Size) -> Unclaimed {
  Unclaimed { stack: [], tops: List.filled(word_count, none) }
}

// Hits have to be pushed in the reverse of document order.
pub fn Unclaimed.push(edit self, hit: Hit) {
  @stack.push(Entry { hit, covers: @tops[hit.word] })
  @tops[hit.word] = @stack.size - 1
}

pub fn Unclaimed.has_every_word_before(self, end: NodeId) -> Bool {
  @tops.all(top => top is some(at) and @stack[at].hit.node < end)
}

// Removes the hits that come before a node, and returns them in document order.
pub fn Unclaimed.take_before(edit self, end: NodeId) -> List<Hit> {
  var taken = List<Hit>()
  while @stack.last() is some(entry) and entry.hit.node < end {
    taken.push(entry.hit)
    @tops[entry.hit.word] = entry.covers
    _ = @stack.pop()
  }

  taken
}
