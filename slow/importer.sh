#!/bin/sh
# Adds the package to a new program, and runs and proves the README's examples there. An importer
# proves some of the package's claims again, and a proof that passes here can fail there.
# Run it from the project's top.
set -eu

package=$PWD
folder=$(mktemp -d)
trap 'rm -rf "$folder"' EXIT

stet new "$folder/importer" tool empty
cd "$folder/importer"
rm -f src/*.tests
stet add "$package" local/treesearch

# Makes the README's nth example the program, and compares what it prints with standard input.
try_example() {
  cat > "$folder/expected"
  awk -v wanted="$1" '/^```stet/ { inside = ++seen == wanted; next } /^```/ { inside = 0 } inside' \
    "$package/README.md" > src/main.stet
  stet run > "$folder/printed"
  diff "$folder/expected" "$folder/printed"
  stet prove
}

try_example 1 <<END
Beret at [1], with children []
Duffel coat at [0], with children [0, 2]
END

try_example 2 <<END
Duffel
  borrows coats from the aisle Coats
END

try_example 3 <<END
red at 0
red at 1
wool at 3
and 2 more
END

# An importer that uses no options can rely on what `search` claims, in the terms that it always had.
# One that doesn't use `matches_shown` can still rely on whole trees.
cat > src/main.stet <<END
import local/treesearch { Answer, FullAnswer, Index, Node, NodeId, Options, Search }

fn find(index: Index, words: [Str], kinds: [Str]) -> List<Answer> {
  spec search = Search { index, words, kinds }

  claim every answer in result {
    every word in words {
      any id: NodeId { answer.branch.shows(id, word) }
    }
  }

  claim every answer in result { kinds.has(answer.branch.kind) }
  claim every answer in result { search.qualifies(answer.branch.id) }
  claim every answer in result { search.shows_own_matches(answer.branch) }
  claim every answer in result { search.is_rank(answer.rank()) }
  claim every at in 1..result.size { result[at - 1].spread <= result[at].spread }
  claim if words.is_empty() { result.is_empty() }
  claim never panics
  claim terminates

  index.search(words, kinds)
}

fn find_with(index: Index, words: [Str], kinds: [Str]) -> List<FullAnswer> {
  spec search = Search { index, words, kinds, options: Options { headings: ["aisle"] } }

  claim every answer in result { search.has_every_word(answer) }
  claim every answer in result { search.shows_own_matches(answer.branch) }

  index.search_with(words, kinds, Options { headings: ["aisle"] })
}

fn main() {
  words: List<Text> = Env.args().map(arg => "{arg}")
  Console.print("{find(Index(Node { kind: "item" }), words, ["item"]).size}")
  Console.print("{find_with(Index(Node { kind: "item" }), words, ["item"]).size}")
}
END

stet prove
