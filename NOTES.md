# Notes

## Rules that must always hold
1. The answers are just the nodes that qualify, each once, with any options. A node qualifies if it's of a kind that I permitted, isn't in a branch that I skipped and, once its answering descendants are set aside, still has a match and is lent every word that it lacks. An answer shows each of my words, in its pruned tree or borrowed from a heading above it, and never from a place that I ruled out.
2. An answer's whole pruned tree shows all its own matches and the nodes that connect them, with siblings in their original order, and nothing else. A shortened tree is part of the whole one, and the matches that it shows, plus the number left out, come to the whole tree's. It shows every word that the answer doesn't borrow, even if that takes more matches than I asked for. Shortening never changes which nodes answer, their order, their spread and span, or what they borrow.
3. An answer borrows just the words that it lacks, each from the nearest heading above it that lends that word, at the word's first position there. It lists them in document order.
4. An answer that borrows fewer words never comes after one that borrows more. Among those that borrow as many, one whose own words sit closer together never comes after one whose own words are farther apart.
5. A `limit` gives the start of the full list, and changes nothing about the answers that it keeps.
6. What an answer says of a node or a heading, such as its path, label and match positions, is true of the whole tree that I supplied.

## Other rules
- A word that's repeated in a query counts once, and so does a kind, in `kinds` or in any option.
- If no kind is permitted, nothing answers. Permitting a kind that no node has isn't an error.
- In document order, a node's own tokens come before those of its children.
- A set-aside branch's tokens count toward the length of an ancestor's `span` if they lie inside the run, but never as its matches.
- An index doesn't change. After an edit to the document, build a new one, whose ids may differ.
