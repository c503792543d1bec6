# Reviews

## 2027-01-08, at 6bce9f8
**No bug found.**

### What was tried
All of it ran in programs that import the package, and that aren't committed.
- 200,000 searches of 10,000 random trees agreed in every field with a new brute-force model. Half used `search`, and half used `search_with` with a mix of the four options. They had many ties, repeated and empty lists, limits and `matches_shown` of 0 and 2^56, and tokens that were empty, held a NUL or were nearly alike.
- Five trees of a million nodes: a chain, a fan, a comb each way and many small branches. Searches took 0.3 to 1.2 s, whether whole, shortened or with every option. A query with one word a million times took 11 ms.
- slow/importer.sh passes, and an importer's `stet release` does too.

### For the owner to decide
None of these breaks the spec, but each could hurt a user.
1. **A long query is slow, even with `limit: 1`.** With one word in each child of the root, 1,000 different words over a million children took 14 s, and 100,000 over 100,000 took 105 s. You've ruled out a cap, and README.md warns of it.
2. **Each borrowed word has its own copy of its heading's label.** With 100,000 answers that each borrow two words, a 10 KB label took 2 GB, where a 10-byte one took 79 MB. A `limit` avoids that. README.md doesn't mention it.
3. **An id from another index gives a wrong path, with no warning.** A root has two children, and a search finds the second as id 2, at [1]. Give the first a child and index again, and `path_to(2)` is [0, 0]. An id that's out of range panics. You've settled this, and it's documented.
4. **An answer may show more than `matches_shown`.** A search of "red red red wool" for "red wool", showing 0 or 1, shows two matches. That's the open question in NOTES.md.
5. **A shortened tree may hide the matches that earned its rank.** A search of "red hat in wool or red wool" for "red wool", showing 2, has a span of 2, but shows positions 0 and 3, and not the phrase. The ticket asks for the earliest.
6. **A very deep answer can overflow the caller's stack.** At five million levels, comparing two answers by `==` panicked, and so did a plain recursion over one. Both worked at a million. Indexing, searching and copying worked at five million.

### What README.md calls proved
One sentence said more than its claim: that `Index(root)` only panics if the document has more than 2^56 tokens. The claim allows the panic in `too_many_tokens`, and doesn't say when. In a scratch copy that raised it for any root with three tokens, all five claims of `Index.new` were still proved. The committed code has the right limit, and README.md now says that this part isn't proved. The other sentences match their claims.
