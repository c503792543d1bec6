# Reviews

## 2027-01-08, at 6bce9f8
**No bug found.**

### What was tried
All of it ran in programs that import the package, and that aren't committed.
- 200,000 searches of 10,000 random trees agreed in every field with a new brute-force model. Half used `search`, and half used `search_with` with a mix of the four options. They had many ties, repeated and empty lists, limits and `matches_shown` of 0 and 2^56, and tokens that were empty, held a NUL or were nearly alike.
- Five trees of a million nodes: a chain, a fan, a comb each way and many small branches. Searches took 0.3 to 1.2 s, whether whole, shortened or with every option. A query with one word a million times took 11 ms.
- slow/importer.sh passes, and an importer's `stet release` does too.

### For the owner to decide
None of these breaks the spec, but each could hurt a user.
1. **A long query is slow, even with `limit: 1`.** With one word in each child of the root, 1,000 different words over a million children took 14 s, and 100,000 over 100,000 took 105 s. You've ruled out a cap, and README.md warns of it.
2. **Each borrowed word has its own copy of its heading's label.** With 100,000 answers that each borrow two words, a 10 KB label took 2 GB, where a 10-byte one took 79 MB. A `limit` avoids that. README.md doesn't mention it.
3. **An id from another index gives a wrong path, with no warning.** A root has two children, and a search finds the second as id 2, at [1]. Give the first a child and index again, and `path_to(2)` is [0, 0]. An id that's out of range panics. You've settled this, and it's documented.
4. **An answer may show more than `matches_shown`.** A search of "red red red wool" for "red wool", showing 0 or 1, shows two matches. That's the open question in NOTES.md.
5. **A shortened tree may hide the matches that earned its rank.** A search of "red hat in wool or red wool" for "red wool", showing 2, has a span of 2, but shows positions 0 and 3, and not the phrase. The ticket asks for the earliest.
6. **A very deep answer can overflow the caller's stack.** At five million levels, comparing two answers by `==` panicked, and so did a plain recursion over one. Both worked at a million. Indexing, searching and copying worked at five million.

### What README.md calls proved
One sentence said more than its claim: that `Index(root)` only panics if the document has more than 2^56 tokens. The claim allows the panic in `too_many_tokens`, and doesn't say when. In a scratch copy that raised it for any root with three tokens, all five claims of `Index.new` were still proved. The committed code has the right limit, and README.md now says that this part isn't proved. The other sentences match their claims.

## 2027-01-08, a second review, at c10310d
**No bug found.** This one looked where the first didn't, with callers that aren't committed.

### What was tried
- **Other builds.** Through a small wrapper, as JavaScript and as WebAssembly, 20,000 searches of trees of 50 to 500 nodes agreed with a new model, with spreads of up to 207. Reversing a query changed nothing. Those builds also searched trees a million deep and wide, and one for Python searched one a million deep.
- **Known answers.** 2,000 answers planted in half a million nodes came back with the spreads, spans and order that they were built to have.
- **Tasks.** Four tasks, and eight calls across the cores, shared an index a million deep and got the right depths. An answer that deep came out of `tasks.isolated` whole. A CPU limit of 1 s stopped a query of 100,000 words on time, and the index still worked.
- **Time and memory.** A million answers took about a second, whether their ranks were tied, sorted, reversed or random. Tokens and kinds of 100 KB, and 300,000 that were nearly alike, took under a second. 300,000 searches used no more memory than 1,000.
- **"As fast as before".** The benchmarks of fc4f01f and 048b3ab, from before the first three options and before `matches_shown`, took 0.74 to 1.13 times as long on today's code, by the best of three runs. The machine's timings vary about that much.
- **The demo,** with empty, mixed-case and invalid arguments.

### For the owner to decide
These add to the list above. None breaks the spec.
1. **Naming a heading can push the best result down, or past the `limit`.** One section reads "refund", and its para reads "policy". Another has those words in two paras, 1,000 tokens apart. Search for "refund policy", permitting section and para, and the first section comes first. Make section a heading, and its para answers in its place by borrowing, so it ranks last, and `limit: 1` returns only the distant pair. The ticket's rules require that.
2. **A misspelled option does nothing, with no warning.** Skipping "Review" still returns matches from a "review". Confining "Red" leaves the query's "red" free, which a caller who only lower-cases the query would meet. You've settled both, but they'd matter to anyone who skips a kind to hide it.
3. **Borrowed words can outweigh the document.** 100,000 answers that each borrow 100 words took 1.4 GB, with empty labels and `matches_shown: 1`. A `limit` avoids that.
4. **Comparing answers by `==` runs out of stack much sooner in other builds** than the five million levels above. It failed at 5,000 levels in JavaScript, 10,000 in WebAssembly and a million under Python, and worked at 2,000, 5,000 and 100,000. Searching and copying worked at 300,000 in all three, or deeper.
5. **A `limit` outside 0 to 2^56 panics in the caller,** since it's a `Size`. That was seen with -1 and `Int.max_value()`, which some callers use to mean "no limit". README.md doesn't give the range.
