# Notes

## Rules that must always hold
1. A scribe works only from the books at hand, and never from the hidden original.
2. Every changed word traces to one act of copying or repair, and every hole to one mishap. A copy
   inherits its parent's mistakes, and differs only where its own scribe changed it.
3. Comparing books that share the same mistake can't restore the true reading. Books that both left
   out the same words don't get them back just because one has also misread a word there. But if any
   compared book has no skip at all, a learned scribe leaves each word as the vote says.
4. Nobody spends parchment that the library doesn't have, and a refused order changes nothing.
5. In 800, any one work can be copied by any scribe as the first order.
6. The ending shows a book that really survived, and no survivor is closer to the original.
7. The same seed, passages and orders give the same game, however often the player looks at things.
8. A game with `tend`, `wait` or `copy A` goes exactly as if the player had typed the same orders,
   named each chosen book and passed each decade by hand.
9. The chores, the stops of `wait` and the choice for `copy A` go only by what the player can see,
   and never by the original.
10. A chore never spends parchment, touches an untended work, or sends away a work's last book at
    home. Nor does it use a mended book to correct another, except a copy made from it since.

## Other rules that a player would notice

### Orders
- An order is carried out at once, and can't be undone. A book serves one job in a decade, and a new
  copy can't be used until the next.
- An order that names no scribe, like each of the steward's, goes to the free one who suits it best.
  It's refused if he can't afford the copy, even if a hasty one could.
- When none of a work's books is on the shelf, `copy A` says so before any complaint about the
  scribe, even one who doesn't exist, or the parchment. No other order takes a letter for a book.
- For `copy A`, a mender's guess counts as a hole in its own book even after a comparison has
  confirmed it, or has brought it back from a copy.
- Each house borrows one book at a time, and pays only if the book gets home. A lent book can't be
  read, and can still fall apart from age. One that's on loan at the end survives.

### Time and parchment
- At home, a book falls apart within 20 decades, and sooner for each use and mishap. That goes for
  the author's own book too. Repairs restore its words, but don't lengthen its life. There are no
  fires before 860.
- Scribes serve for 30 to 60 years.
- The library starts with parchment for half of its works, but never less than a steady scribe needs
  to copy the longest once. A copy takes a leaf for every 10 words, or 15 in a hasty hand. A decade
  brings about a tenth of what copying every work would take, so long passages play like short ones.

### Mistakes and comparing
- A copyist guesses at a single missing word if one on the page fits, and leaves longer holes.
- A scribe swaps a word for a common English lookalike, or for a nearby word that's one letter away.
- A word with two or more capitals and no small letters is misread in capitals, so `LORD` becomes
  `LARD`. Any other keeps only an opening capital. A guess has one only at the start of a sentence.
- Books are compared place by place, and scribes never add or reorder words. The exception is a
  passage where any two books in the order have skips that could be the same one, overlap or touch.
  There, and not in `read A`, a word counts as alike with one that it could be swapped for. A book
  isn't whole anywhere in a passage where it reads like another whose skip is in a different place.
  Where two passages overlap and no book has one of them whole, nothing is taken from the overlap.

### Tending
- `tend all` and `tend none` keep their meaning in a library so large that a work is lettered ALL or
  NONE. Beside other letters, those name the work. The reply to `tend` wraps as the shelf's line does.
- A new book starts unchecked, even if its parent was checked or it comes from Iona.
- A book stays mended for good, even once its guesses are lost or corrected. One that only inherited
  guesses, or took them in a comparison, isn't mended.
- `wait` takes no number. It stops after every decade in which a tended work still needs copying, and
  doesn't stop for a copy that only a hasty scribe could afford.

### The player's passages
- `##selah` and signs alone on a line are text. Of several titles in a row, the last names the
  passage.
- Direction marks, byte-order marks, zero-width spaces and soft hyphens are dropped.

### The ending
- The game ends early if every book is lost. `quit` or the end of the input ends it too, and prints
  the ending as things stand. Nothing is saved.
- Capitals and punctuation don't count toward a true word, and a lucky guess does.
- A mistake that spreads by comparison is still put down to the act that first made it. The tree
  shows which books were corrected from which.
