// The engine picks which hits to show. These lemmas restate that in terms of an answer's matches.
part of treesearch

spec fn shows_right_matches(search: Search, branch: Branch, left_out: Int) -> Bool {
  search.shows_earliest_matches(branch)
    and search.shows_right_number(branch, left_out)
    and (search.options.matches_shown is not none or search.shows_own_matches(branch))
}

proof fn shown_matches_are_right(
  search: Search,
  distinct: [Str],
  choice: Choice,
  branch: Branch,
  left_out: Int,
) {
  require has_same_words(search, distinct) and has_own_matches(search, distinct, choice)
  require are_in_order(choice.hits)
    and choice.borrow_count == lacking_count(choice.hits, distinct.size)
  require is_shortened(choice, distinct, search.options.matches_shown, branch, left_out)
  claim shows_right_matches(search, branch, left_out)

  same_held_count(search, distinct, choice)
  same_match_count(search, distinct, choice)
  if shows_hits(branch, distinct, choice.hits) {
    whole_tree_is_right(search, distinct, choice, branch)
  }

  prove every shown: List<Hit> {
    if shortening.are_earliest(shown, choice.hits) and shows_hits(branch, distinct, shown) {
      search.shows_earliest_matches(branch)
    }
  } by {
    shortened_tree_is_right(search, distinct, choice, shown, branch)
  }
}

proof fn whole_tree_is_right(search: Search, distinct: [Str], choice: Choice, branch: Branch) {
  require has_same_words(search, distinct) and has_own_matches(search, distinct, choice)
  require branch.id == choice.node and shows_hits(branch, distinct, choice.hits)
  claim search.shows_own_matches(branch)
}

proof fn shortened_tree_is_right(
  search: Search,
  distinct: [Str],
  choice: Choice,
  shown: [Hit],
  branch: Branch,
) {
  require has_same_words(search, distinct) and has_own_matches(search, distinct, choice)
  require shortening.are_earliest(shown, choice.hits)
  require branch.id == choice.node and shows_hits(branch, distinct, shown)
  claim search.shows_earliest_matches(branch)

  prove every hit in shown { branch.shows_at(hit.node, hit.position, distinct[hit.word]) }
  prove every hit in shown {
    search.is_first_of_word(branch.id, hit.node, hit.position, distinct[hit.word])
      or search.shows_all_before(branch, hit.node, hit.position)
  } by {
    if not shortening.is_first_of_word(choice.hits, hit) {
      same_earlier_matches(search, distinct, choice, branch, hit)
    }
  }
}

proof fn same_earlier_matches(
  search: Search,
  distinct: [Str],
  choice: Choice,
  branch: Branch,
  hit: Hit,
) {
  require has_same_words(search, distinct) and has_own_matches(search, distinct, choice)
  require branch.id == choice.node and every earlier in choice.hits {
    if earlier.place() < hit.place() {
      branch.shows_at(earlier.node, earlier.position, distinct[earlier.word])
    }
  }

  claim search.shows_all_before(branch, hit.node, hit.position)

  prove every id: NodeId {
    every position: Size {
      every word: Text {
        search.is_match(choice.node, id, position, word)
          == pruning.has_hit(choice.hits, distinct, id, position, word)
      }
    }
  }
}

proof fn same_held_count(search: Search, distinct: [Str], choice: Choice) {
  require has_same_words(search, distinct) and has_own_matches(search, distinct, choice)
  claim search.held_count(choice.node) == distinct.size - lacking_count(choice.hits, distinct.size)

  same_count(search, distinct, choice)
  same_distinct_words(search, distinct)
}

proof fn same_match_count(search: Search, distinct: [Str], choice: Choice) {
  require has_same_words(search, distinct) and has_own_matches(search, distinct, choice)
  require are_in_order(choice.hits)
  claim search.is_match_count(choice.node, choice.hits.size)

  prove search.are_match_places(choice.node, choice.hits.map(hit => (hit.node, hit.position)))
}
