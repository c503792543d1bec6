# Notes

## Open questions about the spec
- **Should a shortened tree still show every word, even if that takes a later match, or more matches than were asked for?** We say yes, since rule 1 must always hold, and the ticket says "or as near to it as it can be". So "red red red wool", showing 2, keeps the first "red" and the "wool", and so does showing 1 or 0.

## Rules that must always hold
1. Every answer shows each of my words, either in its pruned tree or borrowed from a heading above it, and never from a place that I ruled out. That holds however few matches I ask to see.
2. Every answer is of a kind that I permitted, and isn't in a branch that I skipped.
3. A node is an answer only if, once its answering descendants are set aside, it still has a match, and every word that it lacks is lent to it.
4. With any options, no node that meets those three rules is missed, and none is returned twice.
5. An answer's whole pruned tree shows all its own matches and the nodes that connect them, and nothing else. A shortened tree is part of the whole one, and the matches that it shows, plus the number left out, come to the whole tree's.
6. Siblings in a pruned tree are in their original order.
7. An answer that borrows fewer words never comes after one that borrows more. Among those that borrow as many, one whose own words sit closer together never comes after one whose own words are farther apart.
8. A `limit` gives the start of the full list, and changes nothing about the answers that it keeps.
9. What an answer says of a node or a heading, such as its path, label and match positions, is true of the whole tree that I supplied.
10. An answer borrows just the words that it lacks, each from the nearest heading above it that lends that word, at the word's first position there. It lists them in document order.
11. A program that uses none of the options builds unchanged, and gets the same answers and guarantees, as fast as before there were any.
12. Shortening never changes which nodes answer, their order, their spread and span, or what they borrow.
13. A search that doesn't use `matches_shown` gets the same answers and guarantees, as fast as before that option.

## Other rules
- A word that's repeated in a query counts once, and so does a kind, in `kinds` or in any option.
- If no kind is permitted, nothing answers. A kind that no node has isn't an error, there or in any option.
- In document order, a node's own tokens come before those of its children.
- Only answering descendants are set aside. One that has every word but isn't of a permitted kind passes them up.
- A set-aside branch's tokens count toward the length of an ancestor's `span` if they lie inside the run, but never as its matches.
- An answer that a `limit` drops is still set aside from its ancestors.
- An index doesn't change. After an edit to the document, build a new one, whose ids may differ. An id is only good for its own index.
