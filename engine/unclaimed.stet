// The hits that no answer has claimed yet, during a walk from the end of a document to its start.
// The unclaimed hits of the branch that the walk has just finished are the ones on top.
import ./postings { Hit, are_in_order, has_word }
import ./tree { NodeId }

// `covers` is where in the stack the next hit of the same word is, going down.
type Entry { hit: Hit, covers: Size? }

// `tops` says where in the stack each word's highest hit is.
pub type Unclaimed { stack: List<Entry>, tops: List<Size?> }
  claim every j in 0..@stack.size {
    every i in 0..j { @stack[i].hit.place() > @stack[j].hit.place() }
  }
  claim every word, top in @tops { is_highest(top, word, @stack, @stack.size) }
  claim every at, entry in @stack {
    entry.hit.word < @tops.size and is_highest(entry.covers, entry.hit.word, @stack, at)
  }

// Whether `top` is where the word's highest hit is in stack[..size], or is none if it has no hit.
spec fn is_highest(top: Size?, word: Int, stack: [Entry], size: Int) -> Bool {
  size <= stack.size and match top {
    some(at) => at < size
      and stack[at].hit.word == word
      and every i in at + 1..size { stack[i].hit.word != word }
    none => every i in 0..size { stack[i].hit.word != word }
  }
}

pub spec fn Unclaimed.word_count(self) -> Int { @tops.size }
pub spec fn Unclaimed.hits(self) -> [Hit] { @stack.map(entry => entry.hit) }

pub spec fn Unclaimed.hits_before(self, end: Int) -> [Hit] {
  opaque

  claim every hit: Hit { result.has(hit) == (@hits().has(hit) and hit.node < end) }

  @hits().filter(hit => hit.node < end)
}

pub fn Unclaimed.new(word_count: Size) -> Unclaimed {
  claim result.word_count() == word_count and result.hits().size == 0

  Unclaimed { stack: [], tops: List.filled(word_count, none) }
}

// Adds the hits of the node that the walk has reached.
pub fn Unclaimed.push_all(edit self, hits: [Hit]) {
  proved require are_in_order(hits)
  proved require every hit in hits {
    hit.word < @word_count() and every later in @hits() { hit.node < later.node }
  }

  claim @word_count() == (old self).word_count()
  claim every hit: Hit {
    @hits().has(hit) == ((old self).hits().has(hit) or hits.has(hit))
  }

  for next in reverse hits { @push(next) }
}

fn Unclaimed.push(edit self, hit: Hit) {
  proved require hit.word < @word_count() and every later in @hits() { hit.place() < later.place() }
  claim @word_count() == (old self).word_count() and @hits() == (old self).hits() + [hit]

  @stack.push(Entry { hit, covers: @tops[hit.word] })
  @tops[hit.word] = @stack.size - 1
}

pub fn Unclaimed.has_word_before(self, word: Size, end: NodeId) -> Bool {
  proved require word < @word_count()
  claim result == has_word(@hits_before(end), word)

  @tops[word] is some(at) and @stack[at].hit.node < end
}

pub fn Unclaimed.has_any_before(self, end: NodeId) -> Bool {
  claim result == (@hits_before(end).size > 0)

  @stack.last() is some(entry) and entry.hit.node < end
}

// Removes the hits that come before a node, and returns them in document order.
pub fn Unclaimed.take_before(edit self, end: NodeId) -> List<Hit> {
  claim @word_count() == (old self).word_count() and are_in_order(result)
  claim every hit: Hit {
    result.has(hit) == ((old self).hits().has(hit) and hit.node < end)
  }

  claim every hit: Hit {
    @hits().has(hit) == ((old self).hits().has(hit) and hit.node >= end)
  }

  var taken = List<Hit>()
  while @stack.last() is some(entry) and entry.hit.node < end {
    invariant every hit in taken {
      hit.node < end and every left in @hits() { hit.place() < left.place() }
    }

    invariant every hit: Hit {
      (old self).hits().has(hit) == (taken.has(hit) or @hits().has(hit))
    }

    taken.push(@pop())
  }

  taken
}

fn Unclaimed.pop(edit self) -> Hit {
  require @stack.size > 0
  claim @word_count() == (old self).word_count() and (old self).hits() == @hits() + [result]

  entry = @stack.remove(@stack.size - 1)
  @tops[entry.hit.word] = entry.covers
  entry.hit
}
