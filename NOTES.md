# Notes

## Open questions
- **What is "the best surviving wording"?** Here it's the one surviving book of each work that has
  the most of the author's words. It isn't pieced together from several books, since then there
  would be no reason to compare them.
- **May the player see the original?** The library starts with the author's own book of each work,
  which can be read like any other, and decays like any other. The original itself is printed only
  at the end.
- **How does a scribe line up the books that he compares?** He always finds the same passage in
  each, so books are compared place by place. Scribes drop and change words, but never add or
  reorder them.

## Rules that must always hold
1. A scribe works only from the books at hand, and never from the hidden original.
2. Every changed word traces to one act of copying or repair, and every hole to one mishap.
3. A copy inherits its parent's mistakes: it differs only where its own scribe changed it.
4. Comparing books that share the same mistake can't restore the true reading.
5. Nobody spends parchment that the library doesn't have, and a refused order costs nothing.
6. The ending shows a book that really survived, and no survivor is closer to the original.
7. The same seed, passages and orders give the same game, however often the player looks at things.
