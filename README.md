# The Copying Room

Keep a library alive for five centuries by copying decaying books, while scribes' mistakes become
part of the text. Each decade from 800 to 1300 you have three scribes and too little parchment. At
the end, the best surviving book of each work is printed beside the original, with the act behind
every changed word and the family tree of its books:

    THE ORIGINAL                           │ THE BEST SURVIVING BOOK, B8
    When the cat is in the barn, the fool  │ When the cat is in [...] the *wall.*
    is in the well.                        │

    * "the barn, the fool is in": skipped by Walafrid when writing B6, 1090.
    * "well." → "wall.": misread by Alcuin when writing B2, 810.

## Playing

    stet build                            # writes tmp/main
    tmp/main                              # five works of generated sayings
    echo 'auto 50' | tmp/main --seed 3    # watch the steward play the game above

For your own texts, name a UTF-8 file, as in `tmp/main psalms.txt`. Put a blank line between
passages, and, if you like, a line such as `# Title` above each.

| Type | To |
|-|-|
| `copy A1` | make a new book, which costs parchment and inherits A1's mistakes |
| `compare A2 A1 A3` | correct A2 from one or more other books: most books win, and a tie goes to A1 |
| `mend A1` | fill a book's holes by guesswork |
| `lend A1 Fulda` | send a book away: Fulda pays in parchment, Iona in a copy, and Toledo keeps it dry |
| `copy A1 by Odo` | choose the scribe, for any of those four |
| `next`, `next 3` | let decades pass |
| `auto`, `auto 3` | the same, while a steward gives the orders |
| `read A1`, `read A` | read a book, or a work's books line by line, with their differences marked |
| `tree A`, `shelf`, `help`, `quit` | look around, or stop |

The steward saves just under half of the words. Check a new copy against its parent while you still
have both, and you'll do much better.

## What's proved

- Every word in every book is the author's own word for that place, or else carries one act of
  copying or repair. Every skip carries its act, and every hole its mishap.
- A new copy differs from its parent only at places that name this copy's scribe, year and book,
  and copying changes no other book. Likewise, mending and damage change only their own book, and
  sign each change.
- Comparing writes nothing that isn't at the same place in one of the compared books. So a mistake
  that they all share stays.
- An order is only carried out on books that are on the shelf. A copy costs parchment that the
  library has, other orders cost none, and a refused order changes nothing.
- The book that's chosen for the ending isn't lost, and no surviving book has more true words.
  Whether two spellings count as the same word is only tested.

## What's only tested

The original isn't part of the game's state, and a scribe's code is only given what shows on the
page. That his work doesn't depend on which words are the author's is tested, as are the kinds of
mistakes that he makes, that comparing and mending do some good, decay, lending, the commands, all
that's printed, that a seed repeats a game, and that careful play beats the steward.
