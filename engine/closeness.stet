// Measures how closely the words of an answer sit together.
import ./choosing { Choice }
import ./paths { Stop, are_under, walk_back }
import ./postings { Hit }
import ./tree { Tree }

// Takes one hit of each word, and counts the edges between the two that are farthest apart. Returns
// the least that this can be.
//
// It doesn't try each combination of hits. In a tree, some nodes are all within d edges of each
// other exactly when they're all within d/2 of one center, which is a node or the middle of an
// edge. So it tries each center, with each word's nearest hit.
pub fn spread(tree: Tree, choice: Choice, word_count: Size) -> Size {
  proved require choice.hits.size > 0 and are_under(tree, choice.node, choice.hits)

  stops = walk_back(tree, choice.node, choice.hits)
  parents = parents_of(tree, stops)

  // The width that takes in the words so far, around each stop and around the edge above it.
  var around_node = List.filled(stops.size, 0), around_edge = List.filled(stops.size, 0)
  for holders in holders_by_word(stops, word_count) {
    distances = distances_to(holders, parents)
    for at, distance in distances {
      around_node[at] = max(around_node[at], 2 * distance)
      around_edge[at] = max(around_edge[at], 2 * min(distance, distances[parents[at]]) + 1)
    }
  }

  (around_node + around_edge).min() else panic("an answer has at least one hit")
}

// Returns the index of each stop's parent. The last stop is the top, and counts as its own parent.
fn parents_of(tree: Tree, stops: [Stop]) -> List<Size> {
  var parents = List<Size>(), waiting = List<Size>()
  for at, stop in stops {
    while waiting.last() is some(child) and stops[child].node < tree.nodes[stop.node].end {
      parents[child] = at
      _ = waiting.pop()
    }

    parents.push(at)
    waiting.push(at)
  }

  parents
}

// Returns the indexes of the stops that have each word.
fn holders_by_word(stops: [Stop], word_count: Size) -> List<List<Size>> {
  var holders = List.filled(word_count, List<Size>())
  for at, stop in stops {
    for hit in stop.hits { holders[hit.word].push(at) }
  }

  holders
}

// Returns how many edges each stop is from the nearest of the holders. A shortest route goes up and
// then down, so one pass in each direction finds it.
fn distances_to(holders: [Size], parents: [Size]) -> List<Int> {
  longer_than_any_route = parents.size
  var distances = List<Int>.filled(parents.size, longer_than_any_route)
  for at in holders { distances[at] = 0 }
  for at, parent in parents {
    distances[parent] = min(distances[parent], distances[at] + 1)
  }

  for at, parent in reverse parents { distances[at] = min(distances[at], distances[parent] + 1) }
  distances
}

// Returns the length of the shortest run of the document's tokens that has a hit of every word.
pub fn span(tree: Tree, hits: [Hit], word_count: Size) -> Size {
  // The run goes from hits[first] to `last`, and `counts` says how often it has each word.
  var counts = List.filled(word_count, 0), missing = word_count, first = 0
  var shortest: Size? = none
  for last in hits {
    if counts[last.word] == 0 { missing -= 1 }
    counts[last.word] += 1
    while counts[hits[first].word] > 1 {
      counts[hits[first].word] -= 1
      first += 1
    }

    if missing == 0 {
      length = token_number(tree, last) - token_number(tree, hits[first]) + 1
      shortest = min(shortest else length, length)
    }
  }

  shortest else panic("an answer has every word")
}

fn token_number(tree: Tree, hit: Hit) -> Int { tree.nodes[hit.node].tokens_before + hit.position }
