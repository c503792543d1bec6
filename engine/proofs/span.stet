// Why sliding a window over the hits finds the shortest run.
part of closeness

// Whether `counts` says how often hits[first..end] has each word, and it lacks none of the earlier
// hits' words.
spec fn are_counts(counts: [Int], hits: [Hit], first: Int, end: Int) -> Bool {
  0 <= first <= end <= hits.size
    and (every word, count in counts { count == hits[first..end].count(hit => hit.word == word) })
    and every at in 0..end { hits[at].word < counts.size and counts[hits[at].word] > 0 }
}

spec fn is_shortest_so_far(tree: Tree, hits: [Hit], shortest: Size?) -> Bool {
  match shortest {
    some(length) => hits.size > 0 and is_span(tree, hits, length)
    none => hits.size == 0
  }
}

// The window can't spare its first hit, so any run that hits[last] completes takes in all of it.
proof fn runs_that_end_at(tree: Tree, hits: [Hit], counts: [Int], first: Int, last: Int) {
  require first <= last and are_counts(counts, hits, first, last + 1)
  require are_in_reading_order(tree, hits) and counts[hits[first].word] == 1

  low = tree.number_of(hits[first].node, hits[first].position)
  width = tree.number_of(hits[last].node, hits[last].position) - low + 1
  is_new = not has_word(hits[..last], hits[last].word)
  claim is_full_run(tree, hits[..last + 1], low, width)
  claim every start: Int {
    every length: Int {
      if is_full_run(tree, hits[..last + 1], start, length) {
        (not is_new and is_full_run(tree, hits[..last], start, length)) or width <= length
      }
    }
  }

  claim every start: Int {
    every length: Int {
      if not is_new and is_full_run(tree, hits[..last], start, length) {
        is_full_run(tree, hits[..last + 1], start, length)
      }
    }
  }
}
