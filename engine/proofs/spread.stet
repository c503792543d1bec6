// Why the narrowest center gives the spread.
part of closeness

// What `spread` knows of an answer before it looks at the words.
spec data Layout { tree: Tree, choice: Choice, stops: [Stop], parents: [Size] }

spec fn Layout.is_valid(self) -> Bool {
  are_under(@tree, @choice.node, @choice.hits)
    and are_stops_of(@tree, @choice.node, @choice.hits, @stops)
    and are_parents_of(@tree, @stops, @parents)
}

// Whether each of the first `word_count` words has a hit within this width around the center, if
// it has any.
spec fn takes_in(layout: Layout, center: Center, word_count: Int, width: Int) -> Bool {
  width >= 0 and every hit in layout.choice.hits {
    if hit.word < word_count { takes_in_word(layout, center, hit.word, width) }
  }
}

spec fn takes_in_word(layout: Layout, center: Center, word: Int, width: Int) -> Bool {
  any hit in layout.choice.hits {
    hit.word == word and width_to(layout.tree, center, hit.node) <= width
  }
}

spec fn is_width(layout: Layout, center: Center, word_count: Int, least: Int) -> Bool {
  takes_in(layout, center, word_count, least)
    and not takes_in(layout, center, word_count, least - 1)
}

// Whether these are the least widths that take in the words, around a stop and the edge above it.
spec fn are_widths(layout: Layout, at: Int, word_count: Int, of_node: Int, of_edge: Int) -> Bool {
  opaque

  layout.stops.get(at) is some(stop)
    and layout.parents.get(at) is some(above)
    and layout.stops.get(above) is some(parent)
    and is_width(layout, node_center(stop.node), word_count, of_node)
    and is_width(layout, edge_center(stop.node, parent.node), word_count, of_edge)
}

proof fn widths_grow(
  layout: Layout,
  distances: [Int],
  at: Int,
  word: Int,
  of_node: Int,
  of_edge: Int,
) {
  (tree, choice, stops, parents) = (layout.tree, layout.choice, layout.stops, layout.parents)

  require word >= 0 and 0 <= at < stops.size and distances.size == stops.size
  require parents.size == stops.size and lead_to_last(parents)
  require every i, distance in distances {
    is_nearest(tree, choice.hits, word, stops[i].node, distance)
  }

  require are_widths(layout, at, word, of_node, of_edge)

  to_edge = min(distances[at], distances[parents[at]])
  claim are_widths(
    layout,
    at,
    word + 1,
    max(of_node, 2 * distances[at]),
    max(of_edge, 2 * to_edge + 1),
  )
}

proof fn widths_stay(layout: Layout, at: Int, word: Int, of_node: Int, of_edge: Int) {
  require are_widths(layout, at, word, of_node, of_edge) and not has_word(layout.choice.hits, word)
  claim are_widths(layout, at, word + 1, of_node, of_edge)
}

proof fn least_width_is_spread(
  layout: Layout,
  word_count: Int,
  of_nodes: [Int],
  of_edges: [Int],
  least: Int,
) {
  (tree, choice, stops) = (layout.tree, layout.choice, layout.stops)

  require layout.is_valid() and are_of_words(layout.choice.hits, word_count)
  require of_nodes.size == stops.size and of_edges.size == stops.size
  require every at in 0..stops.size {
    are_widths(layout, at, word_count, of_nodes[at], of_edges[at])
  }

  require any at in 0..stops.size { least == of_nodes[at] or least == of_edges[at] }
  require every at in 0..stops.size { least <= of_nodes[at] and least <= of_edges[at] }

  claim least >= 0 and is_spread(tree, choice.hits, least)

  prove every at in 0..stops.size {
    can_fit(layout, of_nodes[at]) and can_fit(layout, of_edges[at])
  } by {
    widths_fit(layout, at, word_count, of_nodes[at], of_edges[at])
  }

  prove every at in 0..stops.size { not fits_at(layout, at, word_count, least - 1) } by {
    less_does_not_fit(layout, at, word_count, of_nodes[at], of_edges[at], least - 1)
  }

  prove every nodes: List<NodeId> {
    if have_every_word(choice.hits, nodes) { not are_close(tree, nodes, least - 1) }
  } by {
    close_nodes_fit_at_a_stop(layout, word_count, nodes, least - 1)
  }
}

spec fn can_fit(layout: Layout, width: Int) -> Bool {
  width >= 0 and any nodes: List<NodeId> {
    have_every_word(layout.choice.hits, nodes) and are_close(layout.tree, nodes, width)
  }
}

spec fn fits_at(layout: Layout, at: Int, word_count: Int, width: Int) -> Bool {
  opaque

  layout.stops.get(at) is some(stop)
    and layout.parents.get(at) is some(above)
    and layout.stops.get(above) is some(parent)
    and (takes_in(layout, node_center(stop.node), word_count, width)
      or takes_in(layout, edge_center(stop.node, parent.node), word_count, width))
}

proof fn widths_fit(layout: Layout, at: Int, word_count: Int, of_node: Int, of_edge: Int) {
  require layout.is_valid() and are_widths(layout, at, word_count, of_node, of_edge)
  require are_of_words(layout.choice.hits, word_count)
  claim can_fit(layout, of_node) and can_fit(layout, of_edge)

  (node, parent) = (layout.stops[at].node, layout.stops[layout.parents[at]].node)

  // The argument is the same for both kinds of center.
  hits_around_fit(layout, node_center(node), word_count, of_node)
  hits_around_fit(layout, edge_center(node, parent), word_count, of_edge)
}

proof fn hits_around_fit(layout: Layout, center: Center, word_count: Int, width: Int) {
  (tree, hits) = (layout.tree, layout.choice.hits)

  require center.is_in(tree) and every hit in hits { hit.node < tree.nodes.size }
  require are_of_words(hits, word_count) and takes_in(layout, center, word_count, width)

  claim can_fit(layout, width)

  nodes = hits.map(hit => hit.node).filter(node => width_to(tree, center, node) <= width)

  nodes_around_are_close(tree, nodes, center, width)
}

proof fn less_does_not_fit(
  layout: Layout,
  at: Int,
  word_count: Int,
  of_node: Int,
  of_edge: Int,
  less: Int,
) {
  require are_widths(layout, at, word_count, of_node, of_edge) and less < min(of_node, of_edge)
  claim not fits_at(layout, at, word_count, less)
}

proof fn close_nodes_fit_at_a_stop(layout: Layout, word_count: Int, nodes: [NodeId], width: Int) {
  (tree, top, hits) = (layout.tree, layout.choice.node, layout.choice.hits)

  require layout.is_valid() and are_of_words(layout.choice.hits, word_count)
  require have_every_word(hits, nodes) and are_close(tree, nodes, width)

  claim any at in 0..layout.stops.size { fits_at(layout, at, word_count, width) }

  picked = hits.map(hit => hit.node).filter(node => nodes.has(node))

  close_nodes_have_middle(tree, top, picked, width)

  prove every at, stop in layout.stops {
    if is_middle(tree, top, picked, width, stop.node) { fits_at(layout, at, word_count, width) }
  } by {
    middle_fits(layout, at, word_count, picked, width)
  }
}

proof fn middle_fits(layout: Layout, at: Int, word_count: Int, nodes: [NodeId], width: Int) {
  (tree, choice, stops, parents) = (layout.tree, layout.choice, layout.stops, layout.parents)

  require layout.is_valid() and 0 <= at < stops.size and have_every_word(choice.hits, nodes)
  require is_middle(tree, choice.node, nodes, width, stops[at].node)

  claim fits_at(layout, at, word_count, width)

  prove stops[at].node == choice.node or is_link(tree, stops, at, parents[at])
}
