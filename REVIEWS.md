# Reviews

## 2027-01-08, at a55e53e

One bug was found, by checking three-book comparisons against a vote counted from `read A`. These
showed no other:
- README.md's example and first game, the ticket's cases, and odd commands and seeds.
- Files that are empty, missing or not UTF-8, or that have CRLF, control characters or very long words.
- 3,000 games of random orders, some on Greek, Turkish, Hebrew and Hindi text. None crashed, looking
  at things never changed the ending, and its totals and copyists agreed with its trees.
- Whole games with 31,000 works, a passage of 825,000 words, and one word 100,000 times. The slowest
  took 8 seconds.

### Bug: in a comparison, one book's mistake can outvote two books that are right

Start `tmp/main --seed 739`, and type:

    copy A1 by Bede
    next
    copy A1 by Bede
    next
    copy A1 by Alcuin
    next
    read A
    compare A2 A3 A4
    read A2

`read A` ends with these rows. A4 has no skip or hole anywhere.

    A2                                    there is  wisdom there is cake.
    A3  hunger there                            is                  cake.
    A4  hunger there is wisdom, and where there was wisdom there is hunger

**The right answer:** A2 gets its missing words, and keeps "is", by two books to one. The help and
README.md say that "most books win". The exception for skips that could be the same one doesn't
apply, since another book in the order has all of the passage.

**What it did:** A2 now reads "and where there **was** wisdom", so a true word is gone, without
warning. `compare A2 A4 A3`, with the same three books, keeps "is".

Two more cases, with the same orders:
- **A tie goes to the wrong book.** With `--seed 14`, A2 has skipped a place where A3 reads "and one"
  and A4, which is whole, reads "and none". A tie goes to the first witness, so it should get "one".
  It gets "none".
- **A word is taken from a passage that no book has whole.** With `--seed 8564`, and the file below,
  A2 and A3 read "Holy holy holy is the Lord", and A4 "Holy holy holey is the Lord". The scribe should
  find nothing to correct, both by the vote and by the rule for skips. He gives A2 the "holey".

The file has six passages, with blank lines between them: `Holy holy holy holy is the Lord`,
`Kyrie eleison`, `Alleluia`, `Amen`, `Gloria` and `Hosanna`.

With the generated sayings and seeds 0 to 4999, these orders gave 2,412 comparisons by Alcuin, who
misses nothing, in which A4 was whole. In 54 of them, A2 didn't end as the vote says.

### For the owner to decide

These are gaps that README.md or NOTES.md names, so they aren't counted as bugs.

1. **`copy A` can choose mended nonsense over a perfect book.** With `--seed 48`, type `copy A1`,
   `next 6`, `mend A1`, `next` and `copy A`. It copies A1, with 29 of 45 words true, though A2 is on
   the shelf with all 45. The ticket asks for A2. This is the open question in NOTES.md. But the
   player has just been told that 16 of A1's words are guesses, so he needs no original to prefer A2.
2. **Comparing can still undo an omission that both books share,** which SPEC.md rules out. For each
   row, use the file above with that first passage. Type `copy A1 by Bede`, `next`, `copy A1 by Bede`,
   the row's orders, and `compare A2 A3`. Both books have three of the four repeats, and A2 gets back
   some or all of the fourth. A search for a case with a word misread beyond recognition found none.

   | When there's | First passage | Seed | Orders |
   |-|-|-|-|
   | another skip inside the passage | `Holy, holy, holy, Lord.` four times | 177 | `next` |
   | more than one hole | `Lord have mercy.` four times | 227 | `next 8` |
   | a wrong guess | unchanged | 8864 | `next 7`, `mend A2`, `mend A3`, `next` |

3. **A line of the player's text that starts with `# ` can vanish without a word.** A file that ends
   with the two lines `Count the` and `# of sheep` gives the work "Count the". The second line is taken
   for a title with no passage, and dropped.
