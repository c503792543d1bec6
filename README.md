# treesearch

This package searches a nested document, such as a catalog or an outline, where the words that someone looks for are often spread over neighboring nodes. It finds the smallest parts that contain all the words, and ranks them by how closely the words sit together. Each answer comes as a pruned tree, which shows only the matching words and the nodes that connect them.

## A first search
Add this folder to your Stet program with `stet add DIR local/treesearch`, where DIR is the folder's path. Then describe your document as a tree of `Node`s, index it, and say which kinds of node make sensible answers.

```stet
import local/treesearch { Index, Node }

fn main() {
  coat = Node {
    kind: "product",
    label: "Duffel coat",
    children: [
      Node { kind: "detail", tokens: ["red", "or", "navy"] },
      Node { kind: "detail", tokens: ["horn", "toggles"] },
      Node { kind: "detail", tokens: ["boiled", "wool"] },
    ],
  }

  hat = Node { kind: "product", label: "Beret", tokens: ["red", "wool", "beret"] }
  index = Index(Node { kind: "shop", children: [coat, hat] })
  for answer in index.search(["red", "wool"], kinds: ["shop", "product"]) {
    branch = answer.branch
    kept = branch.children.map(child => child.sibling_index)
    Console.print("{branch.label} at {index.path_to(branch.id)}, with children {kept}")
  }
}
```
```
Beret at [1], with children []
Duffel coat at [0], with children [0, 2]
```
The beret comes first, because one node has both words. The coat's tree keeps the two details that match, and drops the toggles.

demo/main.stet is a longer example, which prints whole pruned trees. Build it with `stet build demo/main.stet -o tmp/demo`, and try `tmp/demo navy cotton`.

### Which nodes answer
A node's *branch* is that node and everything below it. A *match* is one occurrence of a query word. Words match tokens exactly, so split, lower-case or stem the document and the query in the same way.

A search works from the leaves up. A node answers if it's of one of the `kinds`, and its branch has a match of every word. That whole branch is then *set aside*, which means that its matches no longer count for any node above it. A branch that has every word but isn't of one of the `kinds` isn't set aside, so its matches pass up.

That's why the shop in the example isn't an answer. Once the beret and the coat are set aside, it has neither word left. It would answer too if its own tokens had "red" and "wool".

### What an answer holds
An `Answer` has three fields.
- `branch` is the pruned tree. Each `Branch` has its node's `id`, `kind`, `label` and `sibling_index` among its original siblings, its own `matches` (each a `word` and its `position` among the node's tokens), and the `children` that are kept.
- `spread` takes the closest set of matches that has every word, and counts the edges between its two farthest. It's 0 if one node has every word, 1 for a parent and its child, and 2 for siblings.
- `span` is the length of the shortest run of the document's tokens that has a match of every word.

Answers are ordered by `spread`, then by `span`, and then as they are in the document. Spread and span are measured separately, and may come from different matches.

An answer can be as deep as your tree, so comparing two by `==`, or recursing over one, can run out of stack. That happens much sooner in JavaScript and WebAssembly builds. There `==` failed at 5,000 and 10,000 levels respectively, while in a native build it worked at a million.

### The calls
- `Index(root)` indexes a tree of `Node`s. Each has a `kind`, and may have `tokens`, `children` and a `label`, which isn't searched.
- `index.search(words, kinds)` returns the `Answer`s, best first. With `limit: 10`, it returns only the best ten. A `limit` goes from 0 to 2^56. Leave it out to get every answer, since a number outside that range, such as -1, panics.
- `index.search_with(words, kinds, options)` searches with [options](#options). It returns `FullAnswer`s, and takes a `limit` too.
- `index.path_to(id)` says which child to take at each level to get from the root to a node, so that you can find it in your own data. An id is only good for the index that it came from.

## Options
`search_with` takes four options, which work alone, together and with a `limit`. Each search chooses its own, on the same index.

```stet
import local/treesearch { Confinement, Index, Node, Options }

fn product(label: Str, colour: Str, take review: List<Text>) -> Node {
  Node {
    kind: "product",
    label,
    children: [Node { kind: "colour", tokens: [colour] }, Node { kind: "review", tokens: review }],
  }
}

fn main() {
  duffel = product("Duffel", "red", ["best", "of", "my", "coats"])
  parka = Node { ..product("Parka", "navy", ["warm"]), tokens: ["red", "zip"] }
  aisle = Node { kind: "aisle", label: "Coats", tokens: ["coats"], children: [duffel, parka] }
  options = Options {
    skipped: ["review"],
    confined: [Confinement { word: "red", kinds: ["colour"] }],
    headings: ["aisle"],
  }

  for answer in Index(aisle).search_with(["red", "coats"], ["product"], options, limit: 10) {
    Console.print(answer.branch.label)
    for loan in answer.borrowed {
      Console.print("  borrows {loan.word} from the {loan.kind} {loan.label}")
    }
  }
}
```
```
Duffel
  borrows coats from the aisle Coats
```
The parka's "red" isn't in a colour, and the duffel's own "coats" is in a review, so neither counts. The duffel still answers, because it borrows "coats" from the aisle above it.

Kinds and words in options match exactly, so a misspelled one does nothing, and there's no warning. Skipping "Review" still finds words in a "review", and confining "Red" leaves "red" free.

### Saying where words count
- `skipped` lists kinds. No word counts in a node of one of them, or anywhere below one, and such nodes never answer.
- `confined` lists words, each with its `kinds`. The word only counts in a node of one of those kinds, or anywhere below one, even if that node is above the answer.

Skipping wins over confining. A word that's confined twice counts under a kind from either list, and one that's confined to no kinds counts nowhere. Confining a word that isn't in the query does nothing.

An occurrence that doesn't count is never a match, but adds to the length of a `span` that crosses it. Ids, paths, positions and sibling indexes are still those of the whole document.

### Borrowing words from headings
`headings` lists kinds. A node of one of them lends the query words that count among its own tokens, and not its children's, to every node below it.
- A node then answers if it's of one of the `kinds` and, once its answering descendants are set aside, its branch has at least one match and every word that it lacks is lent to it. An answer that borrows is set aside like any other. A heading lends to any number of answers, and may answer too.
- An answer only borrows the words that it lacks. Each comes from the nearest heading above it that lends that word, at the word's first position there.
- A `FullAnswer` has an `Answer`'s three fields, and also `borrowed` and `left_out`. `borrowed` lists each borrowed `word`, its `position`, and the heading's `id`, `kind` and `label`, in document order. The `branch` still starts at the answering node, and shows only its own matches.
- Answers that borrow fewer words come first. After that the order is as above, with `spread` and `span` measuring only the words that weren't borrowed.

If you permit a kind that sits below a heading, a close answer can give way to one that borrows, which ranks lower. Say that a section reads "refund" and its para reads "policy", and that both kinds are permitted. With section as a heading, the para answers "refund policy" in the section's place. It comes after every answer that borrows nothing, so a `limit` may drop it.

Each borrowed word has its own copy of its heading's kind and label, so give a search that may have many answers a `limit`.

### Showing only a few matches
`matches_shown` shortens each answer's pruned tree to that many matches. Like a `limit`, it goes from 0 to 2^56. Leave it out to get whole trees.

```stet
import local/treesearch { Index, Node, Options }

fn main() {
  index = Index(Node { kind: "product", tokens: ["red", "red", "red", "wool", "wool"] })
  for answer in index.search_with(["red", "wool"], ["product"], Options { matches_shown: 3 }) {
    for found in answer.branch.matches { Console.print("{found.word} at {found.position}") }
    if answer.left_out > 0 { Console.print("and {answer.left_out} more") }
  }
}
```
```
red at 0
red at 1
wool at 3
and 2 more
```
- A shortened tree keeps the first match of each word, and fills the room that's left with the earliest of the others, in document order. So an answer still shows every word that it doesn't borrow. **If the number is too small for that, even 0, it shows one match of each, which is more than you asked for.**
- Each occurrence is one match, so a node may show only some of its own. A node that neither shows a match nor leads to one is left out, and the others keep their ids, order and sibling indexes.
- `left_out` is how many of the answer's matches aren't shown. It's 0 if the tree is whole, as it always is without this option.
- Borrowed words aren't matches. They're all listed, and don't count toward the number.
- The same nodes answer, in the same order. `spread` and `span` measure all of an answer's matches, so a shortened tree may not show the matches that earned its rank. A search of "red hat in wool or red wool" for "red wool", showing 2, has a span of 2, but shows the words at positions 0 and 3.

## Speed
A search only visits the paths that lead to its words, and takes time in proportion to the nodes on them, times the number of words. It also holds and sorts every occurrence of those words. That holds with any options, except that their lists are read once, and finding who lends a word to a node takes a binary search. A `limit` only saves building the answers that it drops, and `matches_shown` the nodes that it leaves out. There's no limit on a tree's depth or a query's length.

On a catalog of a million nodes and five million tokens (bench/main.stet), indexing took 0.7 s. A search for two words took from 0.1 ms, if they were rare, to 0.6 s for 95,000 answers. One for the thousand commonest words took 12 s, so limit the length of queries that come from strangers. With the first three options, a search with a million nested answers that each borrow a word took 1 s. One that shortened an answer a million deep took 0.5 s, whether it showed a few matches or nearly all.

## What's proved
These are proved for every tree, query and `limit`, and with any options. Most of the claims are in treesearch.stet, and terms.stet defines their terms.

**The index**
- It has just your tree's nodes, numbered in document order, each with its own kind, label and tokens.
- `path_to` gives the path to that same node in your tree.

**Which nodes answer**
- Every answer shows each word in its pruned tree, or borrows it from a heading above. None comes from a skipped branch, or from outside the kinds that it's confined to, and no skipped node answers.
- Every answer is of a permitted kind. Once the answers below it are set aside, even those that a `limit` drops, it still has a match, and it has or borrows every word.
- Every node that meets those rules is returned, once, unless the `limit` has been reached. A query with no words finds nothing.

**Pruned trees**
- A pruned tree shows only its answer's own matches, and none that belong to an answer below it. Without `matches_shown`, it shows them all.
- Each match that's shown is there once, in order, at its own node and position.
- Each node sits under its own parent, and has its own kind, label and `sibling_index`.
- Siblings are in their original order, and every node is a match or leads to one.

**Shortening**
- A tree keeps the first match of each word that isn't borrowed. Any room that's left goes to the earliest of its other matches.
- It shows `matches_shown` matches, or all of them if there are fewer. It only shows more when it has to, to keep one of each word.
- The matches that it shows, plus `left_out`, come to all of the answer's matches. Without the option, `left_out` is 0.
- Matches that aren't shown still count toward which nodes answer, what they borrow and how they rank.

**Borrowing**
- An answer borrows just the words that it lacks, and lists them once each, in document order.
- Each is from the nearest heading that lends it, at its first position there, and has that heading's id, kind and label.

**Ranking**
- `spread` is the width, in edges, of the narrowest set of the answer's matches that has every word that isn't borrowed.
- `span` is the length of the shortest run of tokens that has one of the answer's matches for each of those words.
- Answers are sorted by how many words they borrow, then by `spread`, then by `span`, and then in document order.
- A `limit` is never exceeded, and keeps the best: each node that it drops ranks after every answer that it keeps.

**Ending**
- All four calls end.
- A search doesn't panic, and nor does `path_to` for any id that the index has.
- `Index(root)` only panics to refuse a document for having too many tokens. Its limit is 2^56, but it isn't proved to accept every document within that.
- None of them runs out of stack because a tree is deep.

### Where the proofs stop
- They leave out running out of memory. They don't cover your own recursion over a deep answer, or comparing two by `==`.
- `path_to` checks at run time that its id is in range, and panics if it isn't. It can't tell if an id came from another index, and then gives the path to some other node.

## What's only tested
- Speed isn't proved. It's measured by hand, and tests on very deep and very wide trees have to finish within a time limit.
- That `Index(root)` accepts a large document is only tested, with up to about a million tokens.

The tests also compare whole results with a slow, plain model that shares no code or definitions with the package or its claims. They do that at every `limit` and `matches_shown`, on random trees with and without options, on odd tokens such as the empty one, and on every tree of four nodes, two kinds and two words.

## Changing the package
treesearch.stet has the four calls, and engine/ has a file for each step that they take. The lemmas in proofs/ restate the engine's claims in the terms of terms.stet. NOTES.md lists the rules that must always hold.

slow/importer.sh runs and proves the examples above in a program of its own. It then checks that a caller's claims can still name each public term, and can still be proved. Run it after you change a term or a proof, since an importer's `stet prove` proves some of the engine's claims again.
