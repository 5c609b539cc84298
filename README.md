# The Copying Room

Keep a library alive for five centuries by copying decaying books, while scribes' mistakes become
part of the text. Each decade from 800 to 1300 you have three scribes and too little parchment. At
the end, the best surviving book of each work is printed beside the original, with the act behind
every changed word and the family tree of its books:

    THE ORIGINAL                           │ THE BEST SURVIVING BOOK, B8
    When the cat is in the barn, the fool  │ When the cat is in [...] the *wall.*
    is in the well.                        │

    * "the barn, the fool is in": skipped by Walafrid when writing B6, 1090.
    * "well." → "wall.": misread by Alcuin when writing B2, 810.

## Playing

    stet build                            # writes tmp/main
    tmp/main                              # five works of generated sayings
    echo 'auto 50' | tmp/main --seed 3    # watch the steward play the game above

For your own texts, name a UTF-8 file, as in `tmp/main psalms.txt`. Put a blank line between
passages, and, if you like, a line such as `# Title` above each, with one to six `#` signs.

| Type | To |
|-|-|
| `copy A1` | make a new book, which costs parchment and inherits A1's mistakes |
| `copy A` | the same, from the best of A's books on the shelf |
| `compare A2 A1 A3` | correct A2 from one or more other books: most books win, and a tie goes to A1 |
| `mend A1` | fill a book's holes by guesswork |
| `lend A1 Fulda` | send a book away: Fulda pays in parchment, Iona in a copy, and Toledo keeps it dry |
| `copy A1 by Odo` | choose the scribe, for any of those |
| `next`, `next 3` | let decades pass |
| `auto`, `auto 3` | the same, while a steward gives the orders |
| `tend A C`, `tend all`, `tend none` | have spare scribes check these works and lend their old books; `tend` alone shows the list |
| `wait` | let decades pass until a tended work needs you |
| `read A1`, `read A` | read a book, or a work's books line by line, with their differences marked |
| `tree A`, `shelf`, `help`, `quit` | look around, or stop |

The steward saves just under half of the words. Check a new copy against its parent while you still
have both, and you'll do much better.

`copy A` takes the book that has lost the fewest words to holes and skips, and of equals the oldest.
A word that a mender guessed in that very book counts as the hole that it filled, right or wrong.
Nobody in the library can see the original, so a misreading, a copyist's guess or a guess that came
from another book counts like any other word. The steward chooses the same way. If you trust another
book more, name it.

Where two books' skips could be the same one, comparing takes nothing from that passage, unless some
book in the order has no skip there. Then every book votes as usual, and the winning word is taken
from the first such whole book that has it, if one does.

### Your first game

Leave the chores to your spare scribes, and just decide what to copy. Start `tmp/main --seed 3`,
and type:

    tend all
    copy A
    copy B
    wait

The scribes check both new books, and in 820 the game stops, with this below the shelf:

    Tended: A, B, C, D, E.
    C needs copying.

Type `copy C`, then `wait` again, and go on like that, copying each work that asks for it. There
isn't parchment for everything, so to give up on a work, name the others, as in `tend A B D`. `wait`
stops for three things:

| It says | When |
|-|-|
| `A needs copying.` | none of A's books is fresh or sound, one is on the shelf, and you have the parchment |
| `A is down to one book.` | A has just lost a book, and one survives, at home or on loan |
| `A is lost.` | A has just lost its last book, and is off the list |

Just before each decade passes, by `next`, `auto` or `wait`, the scribes who are still free do two
kinds of chore. They take the works in the order that you named them, and go before the steward.

1. **Check.** If a work's newest book is on the shelf, and is unchecked, it's compared with the work's
   other books there, newest first. A book is checked once a `compare` has named it first, and until
   it gains a hole. A book in which `mend` has written a word is left out, unless the newest was
   copied straight from it, here or at Iona, since it was last mended. If that leaves no other book,
   there's no check. A `compare` that you type uses every book that you name.
2. **Lend.** If Fulda is free, it gets the oldest book on the shelf that isn't CRUMBLING, from the
   first work that can spare one because its newest book is checked and at home.

Chores are ordinary orders, with the usual wear and risk, but never spend parchment.

## Limits

**Your own texts.**
- A text may not play well if it has no spaces between its words, has lines that end in a lone CR,
  or holds the game's own marks (`*so*`, `___` and `[...]`).
- A last line such as `# of sheep` is taken for a title, and dropped, as is any title with no passage
  below it.
- An emoji that ends in U+FE0F can be mended to a blank, and scored as true.
- A file doesn't tell its language, so both `İ` and `I` count as capitals of `i`. `I` isn't paired
  with the Turkish `ı`, so "Işık" and "ışık" count as different words.
- The scribes' usual lookalikes are English, so other languages get fewer misreadings.
- There are always three scribes, so with very many passages most are lost.

**Comparing books that have skips.**
- Two different skips that are a word or two apart may not be filled.
- A book that has only most of a passage doesn't fill a skip there. Comparing with that book alone
  may. With `--seed 298`, have Bede copy A1 in each of three decades, and type `next`. Then
  `compare A2 A3 A4` leaves A2's skip as it is, but `compare A2 A3` fills it.
- An omission that two books share can be undone by one ordinary misreading in each of them. It can
  also be undone if the passage has a wrong guess, more than one hole, or a word that was misread
  beyond recognition, or if a book has another skip in it or just before it.

## What's proved

**A scribe works only from the books at hand.**
- He uses just the books that his order names, and those are on the shelf. The monk of Iona copies
  the book that he was lent, and only if it gets home. Nobody else copies, compares or mends.
- What he writes depends only on his luck, and on the words, holes and skips in those books. The
  original, the other books, and who wrote each word make no difference. A scribe who compares knows
  where the skips are, to line the books up. That a copyist or a mender doesn't is only tested.

**Every changed word traces to one act.**
- Every word in every book is the author's own word for that place, or else carries one act of
  copying or repair. Every skip carries its act, and every hole its mishap. A copyist's misreading
  always differs from the word that he saw.
- Wherever a new copy differs from its parent, the change is put down to its scribe, year and book.
  However far a copyist's slip spreads, it names the scribe and year of the book it was made in.
- Mending changes only holes, and each guess is put down to the mender. An order changes the words of
  no book but the one that it mends or corrects. Time only makes holes, in books that are at home.
- The ending's account of a work covers each changed word, skip and hole of its best book once. That
  it quotes the right words, and names the right cause, scribe, book and year, is only tested.

**Comparing can't undo a mistake that the books share at the same place.** It writes nothing that
isn't at that place in one of the books that the order names. Two other rules are only tested:
- Most books win, and a tie goes to the second book named. If any of the books has no skip at all, a
  learned scribe leaves each word as that vote says.
- Books that left out the same words at different places, as when each drops one "holy" of four, don't
  get them back from each other. The exceptions are under [Limits](#limits).

**Parchment, scribes and books are spent fairly.**
- A copy costs the leaves that its work takes in that hand, out of parchment that the library has.
  Other orders cost none, a decade takes none away, and a refused order changes nothing.
- An order that names a free scribe is carried out if its books suit the job and there's parchment
  for it. One that names nobody is, if someone's free and every free scribe could do it. Which of
  them gets it is only tested.
- In 800, any one work can be copied by any scribe as the first order.
- A job ties up its scribe and its books, and wears those books. No book survives twenty decades in a
  row at home, and a lost book stays lost.
- Looking at things changes nothing in the library, not even its luck.

**The choice for `copy A` goes only by the pages on the shelf, and where they were mended.** Of A's
books on the shelf, it's the one with the fewest holes, skipped words and guesses by its own menders,
and of equals the oldest. So it may not be the truest. The original, who wrote any other word, and a
book's wear and checks make no difference. That the command and the steward then order a copy of that
book is only tested.

**Chores keep to their job.**
- `next` and `wait` give no orders but comparisons and loans to Fulda, for tended works, naming no
  scribe. `tend` itself changes nothing in the library.
- A decade's chores spend no parchment, don't change or move an untended work's books, and never send
  away a work's last book at home.
- A chore never uses a mended book to correct another, except a copy made straight from it in a later
  year. Any book in which a mender has written a word counts as mended. That a check uses all the
  other books is only tested.
- Chores are chosen from a list that shows only what you can see: where each book is, its condition
  as the shelf words it, whether it's checked, where it came from and when it was last mended. Whether
  a work needs you goes only by that list, the year, the parchment and the cost of a copy. That the
  chores and `wait` go by nothing else, and that the right books count as checked, is only tested.

**The ending picks the best survivor.** If a work has a surviving book, it picks the one with the most
true words, and of equals the oldest. Which words count as true is only tested.

The proofs start from a command that has been understood, and stop short of the printed page. They
don't rule out a crash: many indexes and sums are checked as the game runs, such as that an order's
books exist.

## What's only tested

- All that's printed. Tests play games of random commands, and check what `read` shows and the
  ending's columns, account, trees and totals against the books.
- Reading commands and passages, and generating sayings.
- The kinds of mistakes that scribes make, and that comparing and mending do some good.
- How damp, mice and fire strike, each house's terms, and the supply of parchment and scribes.
- That a seed repeats a game, though the compiler checks that the game's code reads no clock, file
  or outside randomness.
- That the right chores get done, that `wait` stops when it should, and that such a game ends as if
  it had been typed by hand. Tests play random games beside a player who reads only what's printed,
  and types every chore himself.
- That `copy A` plays just as naming its book would, and is refused when no book is on the shelf.
  Tests play random games beside a player who reads each book and names one himself.
- When a game ends, and that careful play beats the steward.
