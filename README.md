# The Copying Room

This is a game for the terminal, about how a text changes as it's handed down. You keep an abbey's
library alive from 800 to 1300 by copying its decaying books. You have three scribes and too little
parchment, and every mistake that a scribe makes becomes part of the text.

Your aim is to save as many of the authors' words as you can. At the end, the best surviving book of
each work is printed beside the original, with the act behind every changed word and the family tree
of its books. These lines are from one such ending:

    THE ORIGINAL                           │ THE BEST SURVIVING BOOK, B8
    When the cat is in the barn, the fool  │ When the cat is in [...] the *wall.*
    is in the well.                        │

    * "the barn, the fool is in": skipped by Walafrid when writing B6, 1090.
    * "well." → "wall.": misread by Alcuin when writing B2, 810.

## Your first game

Build the game, and start it with five works of generated sayings:

    stet build
    tmp/main --seed 3

The works are lettered A to E, and A1 is the first book of A. Leave the chores to your spare
scribes, and just decide what to copy. Type:

    tend all
    copy A
    copy B
    wait

The scribes check both new books, and in 820 the game stops, with this below the shelf:

    Tended: A, B, C, D, E.
    C needs copying.

Type `copy C`, then `wait` again, and go on like that, copying each work that asks for it. There
isn't parchment for everything, so to give up on a work, name the others, as in `tend A B D`. Type
`quit` at any time to see the ending.

You can also watch a steward play. This prints the game whose ending is quoted above:

    echo 'auto 50' | tmp/main --seed 3

On average, the steward alone saves about 48% of the sayings' words. Typing `tend all` and then
`auto 50` saves about 65%, because the new copies get checked. With very many works, though, the
chores crowd out his copies. In one library of 40 works, tending saved 17% against his 29% alone.

## Playing

Without `--seed`, each game is different. To play with your own texts, name a UTF-8 file, as in
`tmp/main psalms.txt`. Put a blank line between passages, and, if you like, a line such as `# Title`
above each, with one to six `#` signs.

| Type | To |
|-|-|
| `copy A1` | make a new book, which costs parchment and inherits A1's mistakes |
| `copy A` | the same, from the best of A's books on the shelf |
| `compare A2 A1 A3` | correct A2 from one or more other books: most books win, and a tie goes to A1 |
| `mend A1` | fill a book's holes by guesswork |
| `lend A1 Fulda` | send a book away: Fulda pays in parchment, Iona in a copy, and Toledo keeps it dry |
| `copy A1 by Odo` | choose the scribe, for any of those |
| `next`, `next 3` | let decades pass |
| `auto`, `auto 3` | the same, while a steward gives the orders |
| `tend A C`, `tend all`, `tend none` | have spare scribes check these works and lend their old books; `tend` alone shows the list |
| `wait` | let decades pass until a tended work needs you |
| `read A1`, `read A` | read a book, or a work's books line by line, with their differences marked |
| `tree A`, `shelf`, `help`, `quit` | look around, or stop |

### Choosing a book to copy

`copy A` takes the book that has lost the fewest words to holes and skips, and of equals the oldest.
A word that a mender guessed in that very book counts as the hole that it filled, right or wrong.
Nobody in the library can see the original, so a misreading, a copyist's guess or a guess that came
from another book counts like any other word. The steward chooses the same way. If you trust another
book more, name it.

### Comparing books

Check a new copy against its parent while you still have both. The other books fill its holes and
skips, and where they differ, they vote.

A skip leaves no mark, so where words repeat, two books' skips could be the same one. Comparing
takes nothing from such a passage, unless some book in the order has it whole, with no skip there.
Then every book votes as usual, and the winning word is taken from the first whole book that has it,
if one does.

### Tending and waiting

Just before each decade passes, by `next`, `auto` or `wait`, the scribes who are still free do two
kinds of chore. They take the works in the order that you named them, and go before the steward.

1. **Check.** If a work's newest book is on the shelf, and is unchecked, it's compared with the
   work's other books there, newest first. A book is checked once a `compare` has named it first,
   and until it gains a hole. A book in which `mend` has written a word is left out, unless the
   newest was copied straight from it, here or at Iona, since it was last mended. If that leaves no
   other book, there's no check. A `compare` that you type uses every book that you name.
2. **Lend.** If Fulda is free, it gets the oldest book on the shelf that isn't CRUMBLING, from the
   first work that can spare one because its newest book is checked and at home.

Chores are ordinary orders, with the usual wear and risk, but never spend parchment.

`wait` stops for three things:

| It says | When |
|-|-|
| `A needs copying.` | none of A's books is fresh or sound, one is on the shelf, and you have the parchment |
| `A is down to one book.` | A has just lost a book, and one survives, at home or on loan |
| `A is lost.` | A has just lost its last book, and is off the list |

## Limits

**Your own texts.**
- A text may not play well if it has no spaces between its words, has lines that end in a lone CR,
  or holds the game's own marks (`*so*`, `___` and `[...]`).
- A last line such as `# of sheep` is taken for a title, and dropped, as is any title with no
  passage below it.
- An emoji that ends in U+FE0F can be mended to a blank, and scored as true.
- A file doesn't tell its language, so both `İ` and `I` count as capitals of `i`. `I` isn't paired
  with the Turkish `ı`, so "Işık" and "ışık" count as different words.
- The scribes' usual lookalikes are English, so other languages get fewer misreadings.
- There are always three scribes, so with very many passages most are lost.

**Comparing books that have skips.**
- Two different skips that are a word or two apart may not be filled.
- A book that has only most of a passage doesn't fill a skip there. Comparing with that book alone
  may. With `--seed 298`, have Bede copy A1 in each of three decades, and type `next`. Then
  `compare A2 A3 A4` leaves A2's skip as it is, but `compare A2 A3` fills it.
- An omission that two books share can be undone by one ordinary misreading in each of them. It can
  also be undone if the passage has a wrong guess, more than one hole, or a word that was misread
  beyond recognition, or if a book has another skip in it or just before it.

## What's proved

`stet prove --thorough` proves these for every game.

- **A scribe works only from the books at hand.** He uses just the books that his order names, and
  those are on the shelf. What he writes depends on their pages and his luck, and never on the
  original.
- **Every changed word traces to one act.** Each word in a book is the author's own, or else carries
  one act of copying or repair, and each hole carries its mishap. A new copy differs from its parent
  only where its own scribe is named.
- **Comparing can't undo a mistake that the books share at the same place.** It writes nothing that
  isn't at that place in one of the books.
- **Parchment is spent fairly.** A copy costs what its work takes in that hand, out of parchment
  that the library has, and other orders cost none. In 800, any scribe can copy any one work as the
  first order. A refused order changes nothing in the library, and nor does looking at things.
- **`copy A` orders a copy of no book but the best on the shelf,** counted as described above. The
  original makes no difference to the choice.
- **Chores keep to their job.** They spend no parchment, leave untended works alone, and never send
  away a work's last book at home. They never use a mended book to correct another, except a copy
  made straight from it in a later year.
- **The ending picks the best survivor,** which is the one with the most true words, and of equals
  the oldest. Its account covers each changed word, skip and hole of that book once.

The proofs start from a command that has been understood, and stop short of the printed page. They
don't rule out a crash, since many indexes and sums are checked only as the game runs.

## What's only tested

`stet test --thorough --scripts` runs the tests. The whole games among them are in src/games.

- All that's printed is only tested. Tests play games of random commands, and check what `read`
  shows and the ending's columns, causes, trees and totals against the books.
- So are the reading of commands and passages, the making of sayings, and which words count as true.
- Tests check the kinds of mistakes that scribes make, that a copyist or a mender can't see earlier
  skips, and that comparing and mending do some good.
- Tests check that most books win a comparison, and that books which left out the same words at
  different places don't get them back, apart from the [limits](#limits) above.
- Tests check how damp, mice and fire strike, each house's terms, the supply of parchment and
  scribes, which scribe gets an order that names none, and when a game ends.
- Tests play random games beside a player who types every chore and names every book himself. They
  check that the right chores get done, that `wait` stops when it should, and that `copy A` plays
  just as naming its book would. He goes by what's printed, except that he looks inside a book to
  count its mender's guesses.
- That the chores and `wait` go only by what you can see is proved for the list of books that they
  consult. That they consult nothing else is only tested.
- Tests check that the steward chooses books as `copy A` does, and that careful play beats him.
- Tests check that a seed repeats a game, and the compiler checks that the game's code reads no
  clock, file or outside randomness.
