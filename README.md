# treesearch

Keyword search inside trees. It finds the smallest parts of a nested document that contain all the query words, and ranks them by how closely the words sit together. Each answer comes as a pruned tree, which shows only the matches and the nodes that connect them.

Add this folder to your Stet program with `stet add DIR local/treesearch`, and then:

```stet
import local/treesearch { Index, Node }

fn main() {
  coat = Node {
    kind: "product",
    label: "Duffel coat",
    children: [
      Node { kind: "detail", tokens: ["red", "or", "navy"] },
      Node { kind: "detail", tokens: ["horn", "toggles"] },
      Node { kind: "detail", tokens: ["boiled", "wool"] },
    ],
  }

  hat = Node { kind: "product", label: "Beret", tokens: ["red", "wool", "beret"] }
  index = Index(Node { kind: "shop", children: [coat, hat] })
  for answer in index.search(["red", "wool"], kinds: ["shop", "product"]) {
    branch = answer.branch
    kept = branch.children.map(child => child.sibling_index)
    Console.print("{branch.label} at {index.path_to(branch.id)}, with children {kept}")
  }
}
```
```
Beret at [1], with children []
Duffel coat at [0], with children [0, 2]
```
The shop isn't an answer, since it has neither word once those two are set aside.

demo/main.stet is a longer example, which prints whole pruned trees. Build it with `stet build demo/main.stet -o tmp/demo`, and try `tmp/demo navy cotton`.

## Calls
| Call | What it does |
|-|-|
| `Index(root)` | Indexes a tree of `Node`s. Each has a `kind`, and may have `tokens`, `children` and a `label`, which isn't searched. |
| `index.search(words, kinds)` | Returns the `Answer`s, best first. With `limit: 10`, it returns only the best ten. |
| `index.path_to(id)` | Says which child to take at each level to get from the root to a node, so that you can find it in your own data. |

A node answers if it's of one of the `kinds`, and its branch has every word once the branches of its answering descendants are set aside. Words match tokens exactly, so split, lower-case or stem the document and the query in the same way.

An `Answer` has three fields. Answers are ordered by `spread`, then by `span`, and then as they are in the document. Those two are measured separately, and may come from different matches.
- `branch` is the pruned tree. Each `Branch` has its node's `id`, `kind`, `label` and `sibling_index` among its original siblings, its own `matches` (each a `word` and its `position` among the node's tokens), and the `children` that are kept.
- `spread` takes the closest set of matches that has every word, and counts the edges between its two farthest. It's 0 if one node has every word, 1 for a parent and its child, and 2 for siblings.
- `span` is the length of the shortest run of the document's tokens that has a match of every word.

## Speed
A search only visits the paths that lead to its words, and takes time in proportion to the nodes on them, times the number of words. It also holds and sorts every occurrence of those words. A `limit` only saves pruning the answers that it drops. There's no limit on a tree's depth or a query's length.

On a catalog of a million nodes and five million tokens (bench/main.stet), indexing took 0.7 s. A search for two words took from 0.1 ms, if they were rare, to 0.6 s for 95,000 answers. One for the thousand commonest words took 12 s, so limit the length of queries that come from strangers.

## What's proved
These are proved for every tree, query and `limit`. The claims are in treesearch.stet, and terms.stet defines most of their words.

**The index**
- It has just your tree's nodes, numbered in document order, each with its own kind, label and tokens.
- `path_to` gives the path to that same node in your tree.

**Which nodes answer**
- Every answer is of a permitted kind, and still holds every word once its answering descendants are set aside, including those that a `limit` drops.
- Every such node is returned, once, unless the `limit` has been reached. A query with no words finds nothing.

**Pruned trees**
- A pruned tree shows all of its answer's matches that aren't set aside, and no others. Each is at its own node and position, in order, and is there once.
- Each node sits under its own parent, and has its own kind, label and `sibling_index`.
- Siblings are in their original order, and every node is a match or leads to one.

**Ranking**
- `spread` is the least possible: some set of the answer's matches has every word and is no more than that many edges across, and no such set is narrower.
- `span` is the least possible: some run of that many tokens has one of the answer's matches for every word, and no shorter run does.
- Answers are sorted by `spread`, then by `span`, and then in document order.
- A `limit` is never exceeded, and keeps the best: each node that it drops ranks after every answer that it keeps.

**Ending**
- All three calls end.
- A search doesn't panic, and nor does `path_to` for any id that the index has. `Index(root)` only panics if the document has more than 2^56 tokens.
- None of them runs out of stack because a tree is deep.

### Where the proofs stop
- They leave out running out of memory. An answer can be as deep as your tree, so your own recursion over it can still run out of stack.
- `path_to` checks at run time that its id is in range, and panics if it isn't. It can't tell if an id came from another index, and then gives the path to some other node.
- Speed isn't proved. It's measured by hand, and tests on very deep and very wide trees have to finish within a time limit.

The tests also compare whole results with a slow, plain model that shares no code or definitions with the package or its claims. They do that at every `limit`, on random trees, on odd tokens such as the empty one, and on every tree of four nodes, two kinds and two words.

slow/importer.sh runs and proves the example above in a program of its own. Run it after you change a proof, since an importer's `stet prove` proves some of the engine's claims again. That takes about a minute the first time.
