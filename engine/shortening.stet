// Picks the hits that an answer shows when there isn't room for them all.
import ./choosing { Choice }
import ./postings { Hit }

// Each word's first hit is kept even if that's more than `wanted`, since an answer has to show
// every word that it doesn't borrow. Any room that's left goes to the earliest of the others.
pub fn hits_to_show(choice: Choice, word_count: Size, wanted: Size) -> List<Hit> {
  var shown = List<Hit>(), is_shown = List.filled(word_count, false)
  var room = wanted - (word_count - choice.borrow_count)
  for hit in choice.hits {
    if is_shown[hit.word] {
      if room <= 0 { continue }
      room -= 1
    }

    is_shown[hit.word] = true
    shown.push(hit)
  }

  shown
}
