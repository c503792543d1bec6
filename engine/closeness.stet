// Measures how closely the words of an answer sit together. It leaves out any word that has no hit.
part proofs/routes, proofs/spread, proofs/span

import ./choosing { Choice }
import ./distance {
  Center, are_around, are_close, close_nodes_have_middle, edge_center, edges_between, is_middle,
  node_center, nodes_around_are_close, width_to,
}
import ./paths { Stop, are_stops_of, are_under, each_hit_has_a_stop, walk_back }
import ./postings { Hit, has_word }
import ./tree { NodeId, Tree, most_tokens }

// Takes one hit of each word, and counts the edges between the two that are farthest apart. Returns
// the least that this can be.
//
// It doesn't try each combination of hits. In a tree, some nodes are all within d edges of each
// other exactly when they're all within d/2 of one center, which is a node or the middle of an
// edge. So it tries each center, with each word's nearest hit.
pub fn spread(tree: Tree, choice: Choice, word_count: Size) -> Size {
  proved require are_of_words(choice.hits, word_count) and are_under(tree, choice.node, choice.hits)
  claim is_spread(tree, choice.hits, result)
  claim never panics

  stops = walk_back(tree, choice.node, choice.hits)
  proof stops_are_joined(tree, choice, stops)
  parents = parents_of(tree, stops)
  spec layout = Layout { tree, choice, stops, parents }

  // The width that takes in the words so far, around each stop and around the edge above it.
  var around_node = List.filled(stops.size, 0), around_edge = List.filled(stops.size, 0)
  for word, holders in holders_by_word(stops, word_count) {
    invariant every i in 0..stops.size {
      are_widths(layout, i, word, around_node[i], around_edge[i])
    }

    invariant every width in around_node { width <= 2 * stops.size }

    proof holders_have_the_hits(tree, choice, stops, word, holders)
    if holders.is_empty() {
      // A word that has no hit isn't measured, so the widths already take it in.
      prove every i in 0..stops.size {
        are_widths(layout, i, word + 1, around_node[i], around_edge[i])
      } by {
        widths_stay(layout, i, word, around_node[i], around_edge[i])
      }

      continue
    }

    distances = distances_to(holders, parents)
    proof distances_in_edges(tree, choice, stops, parents, word, holders, distances)
    for at, distance in distances {
      invariant every i in 0..at {
        are_widths(layout, i, word + 1, around_node[i], around_edge[i])
      }

      // The other stops don't take this word into account yet.
      invariant every i in at..stops.size {
        are_widths(layout, i, word, around_node[i], around_edge[i])
      }

      proof widths_grow(layout, distances, at, word, around_node[at], around_edge[at])
      around_node[at] = max(around_node[at], 2 * distance)
      around_edge[at] = max(around_edge[at], 2 * min(distance, distances[parents[at]]) + 1)
    }
  }

  spec (of_nodes, of_edges) = (around_node, around_edge)
  least = (around_node + around_edge).min() else panic("an answer has at least one hit")
  proof least_width_is_spread(layout, word_count, of_nodes, of_edges, least)
  least
}

// Whether some nodes that have every word between them are this close, and none are closer.
pub spec fn is_spread(tree: Tree, hits: [Hit], least: Int) -> Bool {
  (any nodes: List<NodeId> {
    have_every_word(hits, nodes) and are_close(tree, nodes, least)
  })
    and every nodes: List<NodeId> {
      if have_every_word(hits, nodes) { not are_close(tree, nodes, least - 1) }
    }
}

pub spec fn have_every_word(hits: [Hit], nodes: [NodeId]) -> Bool {
  every hit in hits { have_word(hits, hit.word, nodes) }
}

pub spec fn have_word(hits: [Hit], word: Int, nodes: [NodeId]) -> Bool {
  any hit in hits { hit.word == word and nodes.has(hit.node) }
}

// Returns the index of each stop's parent. The last stop is the top, and counts as its own parent.
fn parents_of(tree: Tree, stops: [Stop]) -> List<Size> {
  proved require are_joined(tree, stops)
  claim are_parents_of(tree, stops, result)

  var parents = List<Size>(), waiting = List<Size>()
  for at, stop in stops {
    invariant parents.size == at and are_linked_or_waiting(tree, stops, parents, waiting)

    while waiting.last() is some(child) and stops[child].node < tree.nodes[stop.node].end {
      invariant parents.size == at and are_linked_or_waiting(tree, stops, parents, waiting)

      parents[child] = at
      _ = waiting.pop()
    }

    parents.push(at)
    waiting.push(at)
  }

  // Each stop but the top has had its parent go by, so only the top is still waiting.
  prove every child in 0..stops.size - 1 {
    has_parent(tree, stops, child) and not waiting.has(child)
  }

  parents
}

// Returns the indexes of the stops that have each word.
fn holders_by_word(stops: [Stop], word_count: Size) -> List<List<Size>> {
  proved require every stop in stops {
    every hit in stop.hits { hit.word < word_count }
  }

  claim result.size == word_count
  claim every word, holders in result { are_holders_of(stops, word, holders) }

  var holders = List.filled(word_count, List<Size>())
  for at, stop in stops {
    for done, hit in stop.hits {
      invariant holders.size == word_count and every word in 0..word_count {
        every other: Size {
          holders[word].has(other)
            == if other == at {
              has_word(stop.hits[..done], word)
            } else {
              other < at and has_word(stops[other].hits, word)
            }
        }
      }

      holders[hit.word].push(at)
    }
  }

  holders
}

// Returns how many edges each stop is from the nearest of the holders. A shortest route goes up and
// then down, so one pass in each direction finds it.
fn distances_to(holders: [Size], parents: [Size]) -> List<Int> {
  proved require lead_to_last(parents) and holders.size > 0
  proved require every holder in holders { holder < parents.size }
  claim are_reached(holders, parents, result) and none_is_nearer(holders, parents, result)

  longer_than_any_route = parents.size
  var distances = List<Int>.filled(parents.size, longer_than_any_route)

  // No route visits a stop twice, so each stop has a holder within that distance.
  prove every at in 0..parents.size { is_near(holders, parents, at, longer_than_any_route) } by {
    routes_are_short(parents, at, holders[0])
  }

  for done, at in holders {
    invariant every holder in holders[..done] { distances[holder] == 0 }

    distances[at] = 0
  }

  for at, parent in parents {
    // A stop is no more than one edge farther than any of its children.
    invariant every child in 0..at { distances[parents[child]] <= distances[child] + 1 }

    proof neighbors_are_near(holders, parents, at, distances[at])
    distances[parent] = min(distances[parent], distances[at] + 1)
  }

  for at, parent in reverse parents {
    invariant every holder in holders { distances[holder] <= 0 }

    // A parent stays no more than one edge farther than its child.
    invariant every child in 0..parents.size { distances[parents[child]] <= distances[child] + 1 }

    // A stop is no more than one edge farther than its parent.
    invariant every child in at..parents.size { distances[child] <= distances[parents[child]] + 1 }

    distances[at] = min(distances[at], distances[parent] + 1)
  }

  // The distances are 0 at the holders, and change by at most 1 an edge, so none is too long.
  prove every at, distance in distances {
    every holder in holders { distance <= hops(parents, at, holder) }
  } by {
    grows_by_one_a_hop(parents, distances, at, holder)
  }

  distances
}

// Returns the length of the shortest run of the document's tokens that has a hit of every word.
pub fn span(tree: Tree, hits: [Hit], word_count: Size) -> Size {
  proved require are_of_words(hits, word_count) and are_in_reading_order(tree, hits)
  claim is_span(tree, hits, result)
  claim never panics

  // The run goes from hits[first] to `last`, and `counts` says how often it has each word.
  var counts = List.filled(word_count, 0), first = 0
  var shortest: Size? = none
  for at, last in hits {
    invariant counts.size == word_count and are_counts(counts, hits, first, at)
    invariant is_shortest_so_far(tree, hits[..at], shortest)

    // If this word is new, all the earlier runs lack it.
    if counts[last.word] == 0 { shortest = none }
    counts[last.word] += 1
    while counts[hits[first].word] > 1 {
      invariant counts.size == word_count
        and first <= at
        and are_counts(counts, hits, first, at + 1)

      counts[hits[first].word] -= 1
      first += 1
    }

    proof runs_that_end_at(tree, hits, counts, first, at)
    length = token_number(tree, last) - token_number(tree, hits[first]) + 1
    shortest = min(shortest else length, length)
  }

  shortest else panic("an answer has at least one hit")
}

fn token_number(tree: Tree, hit: Hit) -> Int { tree.nodes[hit.node].tokens_before + hit.position }

// Whether there's at least one hit, and each is of one of the words.
pub spec fn are_of_words(hits: [Hit], word_count: Int) -> Bool {
  hits.size > 0 and every hit in hits { hit.word < word_count }
}

// Whether the hits' token numbers go up, and stay small enough for a span to fit in a Size.
pub spec fn are_in_reading_order(tree: Tree, hits: [Hit]) -> Bool {
  (every hit in hits {
    hit.node < tree.nodes.size and tree.number_of(hit.node, hit.position) < most_tokens
  })
    and every j in 0..hits.size {
      every i in 0..j {
        tree.number_of(hits[i].node, hits[i].position)
          < tree.number_of(hits[j].node, hits[j].position)
      }
    }
}

// Whether some run of this length has every word, and no shorter one does.
pub spec fn is_span(tree: Tree, hits: [Hit], shortest: Int) -> Bool {
  (any start: Int { is_full_run(tree, hits, start, shortest) }) and every start: Int {
    every length: Int {
      if is_full_run(tree, hits, start, length) { shortest <= length }
    }
  }
}

pub spec fn is_full_run(tree: Tree, hits: [Hit], start: Int, length: Int) -> Bool {
  every hit in hits { run_has(tree, hits, hit.word, start, length) }
}

pub spec fn run_has(tree: Tree, hits: [Hit], word: Int, start: Int, length: Int) -> Bool {
  any hit in hits {
    hit.word == word and start <= tree.number_of(hit.node, hit.position) < start + length
  }
}
