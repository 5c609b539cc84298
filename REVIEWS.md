# Reviews

## 2027-01-08, at a55e53e

One bug was found, by checking three-book comparisons against a vote counted from `read A`. These
showed no other:
- README.md's example and first game, the ticket's cases, and odd commands and seeds.
- Files that are empty, missing or not UTF-8, or that have CRLF, control characters or very long words.
- 3,000 games of random orders, some on Greek, Turkish, Hebrew and Hindi text. None crashed, looking
  at things never changed the ending, and its totals and copyists agreed with its trees.
- Whole games with 31,000 works, a passage of 825,000 words, and one word 100,000 times. The slowest
  took 8 seconds.

### Bug: in a comparison, one book's mistake can outvote two books that are right

Start `tmp/main --seed 739`, and type:

    copy A1 by Bede
    next
    copy A1 by Bede
    next
    copy A1 by Alcuin
    next
    read A
    compare A2 A3 A4
    read A2

`read A` ends with these rows. A4 has no skip or hole anywhere.

    A2                                    there is  wisdom there is cake.
    A3  hunger there                            is                  cake.
    A4  hunger there is wisdom, and where there was wisdom there is hunger

**The right answer:** A2 gets its missing words, and keeps "is", by two books to one. The help and
README.md say that "most books win". The exception for skips that could be the same one doesn't
apply, since another book in the order has all of the passage.

**What it did:** A2 now reads "and where there **was** wisdom", so a true word is gone, without
warning. `compare A2 A4 A3`, with the same three books, keeps "is".

Two more cases, with the same orders:
- **A tie goes to the wrong book.** With `--seed 14`, A2 has skipped a place where A3 reads "and one"
  and A4, which is whole, reads "and none". A tie goes to the first witness, so it should get "one".
  It gets "none".
- **A word is taken from a passage that no book has whole.** With `--seed 8564`, and the file below,
  A2 and A3 read "Holy holy holy is the Lord", and A4 "Holy holy holey is the Lord". The scribe should
  find nothing to correct, both by the vote and by the rule for skips. He gives A2 the "holey".

The file has six passages, with blank lines between them: `Holy holy holy holy is the Lord`,
`Kyrie eleison`, `Alleluia`, `Amen`, `Gloria` and `Hosanna`.

With the generated sayings and seeds 0 to 4999, these orders gave 2,412 comparisons by Alcuin, who
misses nothing, in which A4 was whole. In 54 of them, A2 didn't end as the vote says.

### For the owner to decide

These are gaps that README.md or NOTES.md names, so they aren't counted as bugs.

1. **`copy A` can choose mended nonsense over a perfect book.** With `--seed 48`, type `copy A1`,
   `next 6`, `mend A1`, `next` and `copy A`. It copies A1, with 29 of 45 words true, though A2 is on
   the shelf with all 45. The ticket asks for A2. This is the open question in NOTES.md. But the
   player has just been told that 16 of A1's words are guesses, so he needs no original to prefer A2.
2. **Comparing can still undo an omission that both books share,** which SPEC.md rules out. For each
   row, use the file above with that first passage. Type `copy A1 by Bede`, `next`, `copy A1 by Bede`,
   the row's orders, and `compare A2 A3`. Both books have three of the four repeats, and A2 gets back
   some or all of the fourth. A search for a case with a word misread beyond recognition found none.

   | When there's | First passage | Seed | Orders |
   |-|-|-|-|
   | another skip inside the passage | `Holy, holy, holy, Lord.` four times | 177 | `next` |
   | more than one hole | `Lord have mercy.` four times | 227 | `next 8` |
   | a wrong guess | unchanged | 8864 | `next 7`, `mend A2`, `mend A3`, `next` |

3. **A line of the player's text that starts with `# ` can vanish without a word.** A file that ends
   with the two lines `Count the` and `# of sheep` gives the work "Count the". The second line is taken
   for a title with no passage, and dropped.

## 2027-01-08, a second review, at c4284ed

Three small bugs were found, all in the player's own texts, by reading the ending's account of them.
These showed no other:
- 1,500 games of random orders, reading every book at home after each step. The receipts, the news,
  the shelf's holes, the loans' dates and `read A` agreed with the books. So did the ending's words,
  causes, scribes, books, years and counts. Comparing books that read the same never changed one.
- Two-book comparisons of hasty copies, on 20,000 seeds of sayings and 90,000 games with refrains.
- Files that are cut short, linked, piped in or replaced during play, the same passage twice, the
  game's output as its orders and as its passages, and Ctrl-D at a terminal.
- Lone CRs, Chinese and the game's own marks. None crashed, and the owner has said that they needn't
  play well.

### Bug: in Turkish, a word that differs only by its capital counts as a mistake

Put `İyi dost kara günde belli olur, iyi söz tatlı olur.` in a file. With `--seed 0`, type
`copy A1 by Alcuin`, `read A`, `next 15` and `quit`.

**The right answer:** "İyi" is "iyi" with a capital, so one is no misreading of the other. NOTES.md
says that capitals don't count toward a true word, and that a lucky guess does.

**What it did:** `read A` marks a difference at "iyi". The ending says
`"iyi" → "i̇yi": misread by Alcuin`, and counts 6 true words where there are 7. The second spelling
has a stray U+0307, a dot over the dotted i. With `--seed 377`, `next 8`, `mend A1` and `quit`, a right
guess at "iyi" is spelled that way too, and counted as wrong.

### Bug: a soft hyphen gets a scribe blamed for a word that he spelled rightly

Web pages and e-books leave this invisible mark where a word may be broken. Make a file with
`printf 'Get wis\302\255dom, and with wisdom get understanding.\n'`. With `--seed 1`, type
`copy A1 by Alcuin`, `read A`, `next 15` and `quit`.

**The right answer:** "wisdom," is true. The mark is no part of its spelling, any more than the
zero-width spaces that the game drops.

**What it did:** `read A` marks a difference. The ending says `"wisdom," → "wisdom,": misread by Alcuin`,
with the mark in the first, and counts 3 true words where there are 4.

### Bug: an emoji can be "guessed rightly" as a blank

Put `I ❤️ the ☀️` in a file. Both emoji end in U+FE0F, as keyboards type them. With `--seed 4`, type
`next 8`, `mend A1` and `quit`.

**The right answer:** the mender writes a word from the page, and it's true only if it's the heart.

**What it did:** he writes U+FE0F alone, which can't be seen. The heart is gone, but the ending calls it
"guessed rightly", and says `True words: 4 of 4 (100%)`.

### For the owner to decide

These follow a rule or a gap that README.md or NOTES.md names, so they aren't counted as bugs.

1. **A chore can overwrite a perfect book with a mender's guesses.** With `--seed 378`, type `copy A1`,
   `next 6`, `mend A1`, `tend A`, `next 2` and `quit`. The player is told that 22 of A1's words are
   guesses. Then, as a chore, "Anselm corrects 22 words in A2", and A2 falls from 40 true words of 40
   to 18, for good. The newest book is checked against the older, and a tie goes to the older. Over
   seeds 0 to 499, these orders spoiled 57 of 118 perfect copies. Nothing warns that mending and
   tending clash.
2. **Different skips that are only near each other aren't filled either.** With `--seed 897`, type
   `copy A1 by Bede`, `next`, `copy A1 by Bede`, `next`, `read A` and `compare A2 A3`. A2 lacks "to the
   farmer as the flood comes", which A3 has. A3's own skip starts two words later. Alcuin "finds nothing
   to correct", though the help says that other books fill the gaps. Skips that touch would read the
   same, so this may be wanted. But `read A` shows them apart, and README.md excepts only skips that
   could be the same one.
3. **One ordinary misreading in each book can undo an omission that they share.** Use the first review's
   file, with `It is so.` four times as its first passage, `--seed 16575`, and the orders of item 2.
   Both books have three repeats, with no hole, guess or other skip. A2 has "it" for one "is", and A3
   has "was" for another. A2 gets the fourth repeat back. README.md's "misread beyond recognition" only
   loosely covers this, since each word is a plain lookalike of "is".
