// Decides how many of its hits an answer shows, and which.
import ./choosing { Choice }
import ./paths { are_under }
import ./postings { Hit, are_in_order, has_word, lacking_count }
import ./pruning { Branch, is_cut_from, prune, shows_hits }
import ./tree { Tree }

// Returns a choice's pruned tree, which is whole if `matches_shown` has room for all its hits. Also
// returns how many of them it leaves out.
pub fn branch_to_show(
  tree: Tree,
  choice: Choice,
  words: [Str],
  matches_shown: Size?,
) -> (Branch, Size) {
  proved require choice.hits.size > 0 and are_under(tree, choice.node, choice.hits)
  proved require every hit in choice.hits { hit.word < words.size }
  proved require choice.borrow_count == lacking_count(choice.hits, words.size)
  claim is_cut_from(tree, result.0)
    and is_shortened(choice, words, matches_shown, result.0, result.1)

  if matches_shown is some(wanted) and wanted < choice.hits.size {
    shown = hits_to_show(choice, words.size, wanted)
    return (prune(tree, choice.node, shown, words), choice.hits.size - shown.size)
  }

  (prune(tree, choice.node, choice.hits, words), 0)
}

// Each word's first hit is kept even if that's more than `wanted`, since an answer has to show
// every word that it doesn't borrow. Any room that's left goes to the earliest of the others.
fn hits_to_show(choice: Choice, word_count: Size, wanted: Size) -> List<Hit> {
  proved require are_in_order(choice.hits) and every hit in choice.hits { hit.word < word_count }
  proved require choice.borrow_count == lacking_count(choice.hits, word_count)
  claim result.size == min(choice.hits.size, max(wanted, word_count - choice.borrow_count))
  claim are_in_order(result) and are_earliest(result, choice.hits)

  var shown = List<Hit>(), is_shown = List.filled(word_count, false)
  var room = wanted - (word_count - choice.borrow_count)
  spec all_room = room
  for at, hit in choice.hits {
    invariant is_shown.size == word_count
      and every word in 0..word_count { is_shown[word] == has_word(choice.hits[..at], word) }
    invariant are_in_order(shown) and are_earliest(shown, choice.hits[..at])

    // Only a repeated word takes up room, and none is dropped while there's any left.
    invariant shown.size
      == word_count - lacking_count(choice.hits[..at], word_count) + all_room - room
    invariant min(all_room, 0) <= room <= all_room and shown.size <= at
    invariant room <= 0 or shown == choice.hits[..at]

    proof one_more_hit(choice.hits, at, word_count)
    if is_shown[hit.word] {
      if room <= 0 { continue }
      room -= 1
    }

    is_shown[hit.word] = true
    shown.push(hit)
  }

  shown
}

// Whether a tree shows as near to `matches_shown` of a choice's hits as it can, and the earliest,
// and `left_out` counts the rest.
pub spec fn is_shortened(
  choice: Choice,
  words: [Str],
  matches_shown: Size?,
  branch: Branch,
  left_out: Int,
) -> Bool {
  held_count = words.size - choice.borrow_count
  branch.id == choice.node
    and branch.match_count() + left_out == choice.hits.size
    and branch.match_count()
      == min(choice.hits.size, max(matches_shown else choice.hits.size, held_count))
    and (shows_hits(branch, words, choice.hits)
      or (matches_shown is not none and any shown: List<Hit> {
        are_earliest(shown, choice.hits) and shows_hits(branch, words, shown)
      }))
}

// Whether `shown` has the first of each word's hits, and only has another if it has all the earlier
// ones.
pub spec fn are_earliest(shown: [Hit], hits: [Hit]) -> Bool {
  (every hit in shown { hits.has(hit) })
    and (every hit in hits {
      any first in shown { first.word == hit.word and first.place() <= hit.place() }
    })
    and every hit in shown {
      is_first_of_word(hits, hit) or every earlier in hits {
        if earlier.place() < hit.place() { shown.has(earlier) }
      }
    }
}

pub spec fn is_first_of_word(hits: [Hit], first: Hit) -> Bool {
  every hit in hits { hit.word != first.word or first.place() <= hit.place() }
}

proof fn one_more_hit(hits: [Hit], at: Int, word_count: Int) {
  require 0 <= at < hits.size and hits[at].word < word_count
  claim lacking_count(hits[..at + 1], word_count)
    == lacking_count(hits[..at], word_count) - Int(not has_word(hits[..at], hits[at].word))
}
