# Notes

## Open questions about the spec
- **Does a word that's confined twice count under a kind from either list, or only under one from each?** The ticket says that it "has both lists", which we read as one longer list. So either will do, and a second, empty list changes nothing.

## Rules that must always hold
1. Every answer shows each of my words, either in its pruned tree or borrowed from a heading above it, and never from a place that I ruled out.
2. Every answer is of a kind that I permitted, and isn't in a branch that I skipped.
3. A node is an answer only if, once its answering descendants are set aside, it still has a match, and every word that it lacks is lent to it.
4. With any options, no node that meets those three rules is missed, and none is returned twice.
5. An answer's pruned tree shows all its own matches and the nodes that connect them, and nothing else.
6. Siblings in a pruned tree are in their original order.
7. An answer that borrows fewer words never comes after one that borrows more. Among those that borrow as many, one whose own words sit closer together never comes after one whose own words are farther apart.
8. A `limit` gives the start of the full list, and changes nothing about the answers that it keeps.
9. What an answer says of a node or a heading, such as its path, label and match positions, is true of the whole tree that I supplied.
10. An answer borrows just the words that it lacks, each from the nearest heading above it that lends that word, at the word's first position there. It lists them in document order.
11. A program that uses none of the options builds unchanged, and gets the same answers and guarantees, as fast as before there were any.

## Other rules
- A word that's repeated in a query counts once, and so does a kind, in `kinds` or in any option.
- If no kind is permitted, nothing answers. A kind that no node has isn't an error, there or in any option.
- In document order, a node's own tokens come before those of its children.
- Only answering descendants are set aside. One that has every word but isn't of a permitted kind passes them up.
- A set-aside branch's tokens count toward the length of an ancestor's `span` if they lie inside the run, but never as its matches.
- An answer that a `limit` drops is still set aside from its ancestors.
- An index doesn't change. After an edit to the document, build a new one, whose ids may differ. An id is only good for its own index.
