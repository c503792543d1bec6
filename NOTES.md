# Notes

## Open questions about the spec
- **What does "how closely the words sit together" measure?** We take one occurrence of each word, as close as they can be chosen, and count the edges between the two that are farthest apart. Ties go to the shortest run of tokens that has every word, and then to document order.
  - **Should the two measures use the same occurrences?** They don't. For "red wool", an item that reads "red a b c d e f g wool", and whose child starts with "red", comes before one that reads "red soft wool". Its own two words give it a spread of 0, and its child's "red" gives it a span of 2. The alternative is to measure the span only among the sets that have the least spread.
  - **Should edges count for more than tokens?** They do, so words that are 10,000 tokens apart in one node come before adjacent words in a parent and its child. The alternative is to order by span first.
- **Is a descendant set aside if it has every word, but isn't of a permitted kind?** The spec only sets aside *answering* descendants, so it isn't, and its words count for the nearest permitted ancestor.
- **What does a query with no words find?** Every node would hold "all" of them, which helps nobody, so it finds nothing.
- **Should `path_to` refuse an id from another index?** An id is a plain number. One that's kept across a rebuild gives the path to whichever node now has that number, or panics if none does. The alternative is for each answer to carry its path, which costs its depth in time and memory.
- **Should a very long query be refused?** None is, and callers have to set their own limit. The work is the nodes visited times the words, so 40,000 words that are each in a node of their own take 5 to 15 s, even with `limit: 0`. The alternative is a cap on the number of words, past which `search` fails.

## Rules that must always hold
1. Every answer contains all the words that I searched for.
2. Every answer is of a kind that I permitted.
3. An ancestor is an answer only if it still holds every word once its answering descendants are set aside.
4. No node that meets those three rules is missed, and none is returned twice.
5. An answer's pruned tree shows all its own matches and the nodes that connect them, and nothing else.
6. Siblings in a pruned tree are in their original order.
7. An answer whose words sit closer together never comes after one whose words are farther apart.
8. A `limit` gives the start of the full list, and changes nothing about the answers that it keeps.
9. What an answer says of a node, such as its path, label and match positions, is true of the tree that I supplied.

## Other rules
- A word that's repeated in a query counts once, and so does a kind.
- If no kind is permitted, nothing answers. A kind that no node has isn't an error.
- In document order, a node's own tokens come before those of its children.
- A set-aside branch's tokens count toward the length of an ancestor's `span` if they lie inside the run, but never as its matches.
- An answer that a `limit` drops is still set aside from its ancestors.
- An index doesn't change. After an edit to the document, build a new one, whose ids may differ.
