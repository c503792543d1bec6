#!/bin/sh
# Adds the package to a new program, and runs and proves the README's examples there. An importer
# proves some of the package's claims again, and a proof that passes here can fail there.
# Run it from the project's top.
set -eu

package=$PWD
folder=$(mktemp -d)
trap 'rm -rf "$folder"' EXIT

stet new "$folder/importer" tool empty
cd "$folder/importer"
rm -f src/*.tests
stet add "$package" local/treesearch

# Makes the README's nth example the program, and compares what it prints with standard input.
try_example() {
  cat > "$folder/expected"
  awk -v wanted="$1" '/^```stet/ { inside = ++seen == wanted; next } /^```/ { inside = 0 } inside' \
    "$package/README.md" > src/main.stet
  stet run > "$folder/printed"
  diff "$folder/expected" "$folder/printed"
  stet prove
}

try_example 1 <<END
Beret at [1], with children []
Duffel coat at [0], with children [0, 2]
END

try_example 2 <<END
Duffel
  borrows coats from the aisle Coats
END

try_example 3 <<END
red at 0
red at 1
wool at 3
and 2 more
END

# An importer that uses no options can rely on what `search` claims, in the terms that it always had.
# One that doesn't use `matches_shown` can still rely on whole trees.
cat > src/main.stet <<END
import local/treesearch { Answer, FullAnswer, Index, Node, NodeId, Options, Search }

fn find(index: Index, words: [Str], kinds: [Str]) -> List<Answer> {
  spec search = Search { index, words, kinds }

  claim every answer in result {
    every word in words {
      any id: NodeId { answer.branch.shows(id, word) }
    }
  }

  claim every answer in result { kinds.has(answer.branch.kind) }
  claim every answer in result { search.qualifies(answer.branch.id) }
  claim every answer in result { search.shows_own_matches(answer.branch) }
  claim every answer in result { search.is_rank(answer.rank()) }
  claim every at in 1..result.size { result[at - 1].spread <= result[at].spread }
  claim if words.is_empty() { result.is_empty() }
  claim never panics
  claim terminates

  index.search(words, kinds)
}

fn find_with(index: Index, words: [Str], kinds: [Str]) -> List<FullAnswer> {
  spec search = Search { index, words, kinds, options: Options { headings: ["aisle"] } }

  claim every answer in result { search.has_every_word(answer) }
  claim every answer in result { search.shows_own_matches(answer.branch) }

  index.search_with(words, kinds, Options { headings: ["aisle"] })
}

fn main() {
  words: List<Text> = Env.args().map(arg => "{arg}")
  Console.print("{find(Index(Node { kind: "item" }), words, ["item"]).size}")
  Console.print("{find_with(Index(Node { kind: "item" }), words, ["item"]).size}")
}
END

stet prove

# An importer's claims can name each of these terms, so none of them can go or change its shape.
cat > src/main.stet <<END
import local/treesearch {
  Answer, Borrowed, Branch, Confinement, FullAnswer, Index, Match, Node, NodeId, Options, Search,
  shows_word_before, without_repeats,
}

pub spec fn other_terms(search: Search, root: Node, branch: Branch, loan: Borrowed) -> [Bool] {
  [
    search.counts_at(id: 0, position: 0, word: "red"),
    search.is_lent(top: 0, word: "red"),
    search.lends(top: 1, id: 0, position: 0, word: "red"),
    search.lends_first(top: 1, id: 0, position: 0, word: "red"),
    search.is_true_loan(top: 1, loan: loan),
    search.holds(top: 0, word: "red"),
    search.is_left_to(top: 0, id: 0),
    search.is_match(top: 0, id: 0, position: 0, word: "red"),
    search.have_every_word(top: 0, nodes: []),
    search.have_word(top: 0, word: "red", nodes: []),
    search.is_full_run(top: 0, start: 0, length: 1),
    search.run_has(top: 0, word: "red", start: 0, length: 1),
    search.is_first_of_word(top: 0, id: 0, position: 0, word: "red"),
    search.shows_all_before(branch: branch, id: 0, position: 0),
    search.held_count(top: 0) == without_repeats(words: search.words).size,
    search.is_match_count(top: 0, count: branch.match_count()),
    search.are_match_places(top: 0, places: []),
    shows_word_before(branch: branch, id: 0, position: 0, word: "red"),
    branch.shows_at(id: 0, position: 0, word: "red"),
    branch.matches.has(Match { word: "red", position: 0 }),
    root.at(path: []) is none,
    search.options.confined.has(Confinement { word: "red", kinds: [] }),
  ]
}

pub proof fn ranks_are_tuples(search: Search, answer: Answer, full: FullAnswer) {
  claim answer.rank() == (answer.spread, answer.span, answer.branch.id)
  claim full.rank() == (full.borrowed.size, full.spread, full.span, full.branch.id)
  claim search.is_rank((1, 2, 3)) == (search.is_spread(3, 1) and search.is_span(3, 2))
  claim search.is_full_rank((0, 1, 2, 3))
    == (search.lacking_count(3) == 0 and search.is_rank((1, 2, 3)))
}

pub proof fn what_ranking_after_means(search: Search, top: Int, plain: [Answer], full: [FullAnswer]) {
  claim search.ranks_after(top, plain) == any rank: (Size, Size, NodeId) {
    rank.2 == top and search.is_rank(rank) and every answer in plain { answer.rank() < rank }
  }

  claim search.ranks_after_full(top, full) == any rank: (Size, Size, Size, NodeId) {
    rank.3 == top and search.is_full_rank(rank) and every answer in full { answer.rank() < rank }
  }
}

fn best_ten(index: Index, words: [Str], kinds: [Str]) -> List<Answer> {
  spec search = Search { index, words, kinds }

  claim result.size <= 10
  claim every id: NodeId {
    if search.qualifies(id) and every answer in result { answer.branch.id != id } {
      result.size == 10 and search.ranks_after(id, result)
    }
  }

  index.search(words, kinds, limit: 10)
}

fn best_ten_with(index: Index, words: [Str], kinds: [Str], options: Options) -> List<FullAnswer> {
  spec search = Search { index, words, kinds, options }

  claim result.size <= 10
  claim every id: NodeId {
    if search.qualifies(id) and every answer in result { answer.branch.id != id } {
      result.size == 10 and search.ranks_after_full(id, result)
    }
  }

  claim every at in 1..result.size { result[at - 1].borrowed.size <= result[at].borrowed.size }
  claim every answer in result {
    search.stays_in_scope(answer)
      and search.is_full_rank(answer.rank())
      and search.lists_loans(answer.branch.id, answer.borrowed)
      and search.shows_earliest_matches(answer.branch)
      and search.shows_right_number(answer.branch, answer.left_out)
  }

  index.search_with(words, kinds, options, limit: 10)
}

fn main() {
  words: List<Text> = Env.args().map(arg => "{arg}")
  index = Index(Node { kind: "item" })
  Console.print("{best_ten(index, words, ["item"]).size}")
  Console.print("{best_ten_with(index, words, ["item"], Options { headings: words }).size}")
}
END

stet prove
