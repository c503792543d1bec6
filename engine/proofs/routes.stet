// Why two passes over an answer's stops find how far each is from a word.
part of closeness

// Whether the stops go from the last node to the first, and each but the last has its parent there.
spec fn are_joined(tree: Tree, stops: [Stop]) -> Bool {
  (every stop in stops { stop.node < tree.nodes.size })
    and (every j in 0..stops.size {
      every i in 0..j { stops[i].node > stops[j].node }
    })
    and every child in 0..stops.size - 1 { has_parent(tree, stops, child) }
}

spec fn has_parent(tree: Tree, stops: [Stop], child: Int) -> Bool {
  any parent in 0..stops.size { is_link(tree, stops, child, parent) }
}

spec fn is_link(tree: Tree, stops: [Stop], child: Int, parent: Int) -> Bool {
  0 <= child < parent < stops.size and tree.is_child_of(stops[child].node, stops[parent].node)
}

spec fn are_parents_of(tree: Tree, stops: [Stop], parents: [Size]) -> Bool {
  parents.size == stops.size
    and lead_to_last(parents)
    and every child in 0..stops.size - 1 { is_link(tree, stops, child, parents[child]) }
}

spec fn lead_to_last(parents: [Size]) -> Bool {
  every child, parent in parents { min(child + 1, parents.size - 1) <= parent < parents.size }
}

// Whether each stop so far is either linked to its parent, or waiting for one that's still to come.
spec fn are_linked_or_waiting(tree: Tree, stops: [Stop], parents: [Size], waiting: [Size]) -> Bool {
  (every j in 0..waiting.size {
    every i in 0..j { waiting[i] < waiting[j] }
  })
    and (every child in waiting {
      child < parents.size
        and parents[child] == child
        and every passed in 0..parents.size { not is_link(tree, stops, child, passed) }
    })
    and every child, parent in parents { waiting.has(child) or is_link(tree, stops, child, parent) }
}

spec fn are_holders_of(stops: [Stop], word: Int, holders: [Size]) -> Bool {
  every at: Size {
    holders.has(at) == (at < stops.size and has_word(stops[at].hits, word))
  }
}

// `edges_between`, for two stops that are given by their indexes.
spec fn hops(parents: [Size], a: Int, b: Int) -> Int {
  claim result >= 0
  decreases max(2 * parents.size - a - b, 0)

  (lower, upper) = (min(a, b), max(a, b))
  if not (0 <= lower < upper < parents.size and lower < parents[lower]) { return 0 }
  1 + hops(parents, parents[lower], upper)
}

spec fn is_near(holders: [Size], parents: [Size], at: Int, distance: Int) -> Bool {
  any holder in holders { hops(parents, at, holder) <= distance }
}

// Whether each stop really has a holder within its distance.
spec fn are_reached(holders: [Size], parents: [Size], distances: [Int]) -> Bool {
  distances.size == parents.size and every at, distance in distances {
    0 <= distance <= parents.size and is_near(holders, parents, at, distance)
  }
}

spec fn none_is_nearer(holders: [Size], parents: [Size], distances: [Int]) -> Bool {
  every at, distance in distances {
    every holder in holders { distance <= hops(parents, at, holder) }
  }
}

// Whether the word's nearest hit is just this many edges from the node.
spec fn is_nearest(tree: Tree, hits: [Hit], word: Int, node: Int, distance: Int) -> Bool {
  (any hit in hits {
    hit.word == word and edges_between(tree, node, hit.node) <= distance
  })
    and every hit in hits {
      if hit.word == word { distance <= edges_between(tree, node, hit.node) }
    }
}

proof fn holders_have_the_hits(
  tree: Tree,
  choice: Choice,
  stops: [Stop],
  word: Int,
  holders: [Size],
) {
  require are_under(tree, choice.node, choice.hits)
  require are_stops_of(tree, choice.node, choice.hits, stops)
    and are_holders_of(stops, word, holders)

  // Every real list meets this, but a program that imports the package needs it stated.
  require stops.size <= 1 << 48
  claim (holders.size > 0) == has_word(choice.hits, word)
  claim hold_just_the_hits(choice.hits, stops, word, holders)

  each_hit_has_a_stop(tree, choice.node, choice.hits, stops)
}

spec fn hold_just_the_hits(hits: [Hit], stops: [Stop], word: Int, holders: [Size]) -> Bool {
  (every holder in holders {
    holder < stops.size and any hit in hits { hit.word == word and hit.node == stops[holder].node }
  })
    and every hit in hits {
      if hit.word == word {
        any holder in holders { hit.node == stops[holder].node }
      }
    }
}

proof fn distances_in_edges(
  tree: Tree,
  choice: Choice,
  stops: [Stop],
  parents: [Size],
  word: Int,
  holders: [Size],
  distances: [Int],
) {
  require are_joined(tree, stops) and are_parents_of(tree, stops, parents)
  require hold_just_the_hits(choice.hits, stops, word, holders)
  require are_reached(holders, parents, distances) and none_is_nearer(holders, parents, distances)
  claim every at, distance in distances {
    is_nearest(tree, choice.hits, word, stops[at].node, distance)
  }

  prove every at in 0..stops.size {
    every holder in holders {
      hops(parents, at, holder) == edges_between(tree, stops[at].node, stops[holder].node)
    }
  } by {
    hops_are_edges(tree, stops, parents, at, holder)
  }
}

proof fn stops_are_joined(tree: Tree, choice: Choice, stops: [Stop]) {
  require are_under(tree, choice.node, choice.hits)
  require are_stops_of(tree, choice.node, choice.hits, stops)
  claim are_joined(tree, stops)
}

proof fn hops_are_edges(tree: Tree, stops: [Stop], parents: [Size], a: Int, b: Int) {
  require are_joined(tree, stops) and are_parents_of(tree, stops, parents)
  require 0 <= a < stops.size and 0 <= b < stops.size
  claim hops(parents, a, b) == edges_between(tree, stops[a].node, stops[b].node)
  decreases 2 * stops.size - a - b

  (lower, upper) = (min(a, b), max(a, b))
  if a != b { hops_are_edges(tree, stops, parents, parents[lower], upper) }
}

proof fn routes_are_short(parents: [Size], a: Int, b: Int) {
  require lead_to_last(parents) and 0 <= a < parents.size and 0 <= b < parents.size
  claim hops(parents, a, b) < parents.size - min(a, b)
  decreases 2 * parents.size - a - b

  if a != b { routes_are_short(parents, parents[min(a, b)], max(a, b)) }
}

proof fn parent_is_one_hop(parents: [Size], child: Int, other: Int) {
  require lead_to_last(parents) and 0 <= child < parents.size and 0 <= other < parents.size
  claim -1 <= hops(parents, child, other) - hops(parents, parents[child], other) <= 1
  decreases parents.size - other

  if other < child { parent_is_one_hop(parents, child, parents[other]) }
}

proof fn neighbors_are_near(holders: [Size], parents: [Size], child: Int, distance: Int) {
  require lead_to_last(parents) and 0 <= child < parents.size
  require every holder in holders { holder < parents.size }
  claim if is_near(holders, parents, child, distance) {
    is_near(holders, parents, parents[child], distance + 1)
  }

  claim if is_near(holders, parents, parents[child], distance) {
    is_near(holders, parents, child, distance + 1)
  }

  prove every holder in holders {
    -1 <= hops(parents, child, holder) - hops(parents, parents[child], holder) <= 1
  } by {
    parent_is_one_hop(parents, child, holder)
  }
}

proof fn grows_by_one_a_hop(parents: [Size], distances: [Int], a: Int, b: Int) {
  require lead_to_last(parents) and distances.size == parents.size
  require 0 <= a < parents.size and 0 <= b < parents.size
  require every child, parent in parents { -1 <= distances[child] - distances[parent] <= 1 }
  claim (distances[a] - distances[b]).abs() <= hops(parents, a, b)
  decreases 2 * parents.size - a - b

  if a != b {
    grows_by_one_a_hop(parents, distances, parents[min(a, b)], max(a, b))
  }
}
