# Notes

## Open questions
- **May a book that has most of a passage fill a skip there?** Comparing takes nothing from a passage
  unless some book has no skip anywhere in it, and skips that merely overlap or touch make such a
  passage. With `--seed 298`, have Bede copy A1 in three decades, then type `next` and
  `compare A2 A3 A4`. A3 has all that A2 skipped, but A2's skip overlaps A4's, and A3 lacks the first
  word of that one, so A2's isn't filled. Filling it would need a looser meaning of "whole".

## Rules that must always hold
1. A scribe works only from the books at hand, and never from the hidden original.
2. Every changed word traces to one act of copying or repair, and every hole to one mishap.
3. A copy inherits its parent's mistakes: it differs only where its own scribe changed it.
4. Comparing books that share the same mistake can't restore the true reading. Books that both left
   out the same words don't get them back just because one has also misread a word there.
5. Nobody spends parchment that the library doesn't have, and a refused order costs nothing.
6. The ending shows a book that really survived, and no survivor is closer to the original.
7. The same seed, passages and orders give the same game, however often the player looks at things.
8. In 800, any one work can be copied by any scribe as the first order.
9. A game with `tend` and `wait` ends exactly as if the player had typed the same orders and passed
   each decade by hand.
10. A chore never spends parchment, touches an untended work, or sends away a work's last book at
    home.
11. Which chores are ordered, and when `wait` stops, depend only on what the player can see, never
    on which words are true.
12. `copy A` leaves the game exactly as naming the chosen book would. If it's refused, it costs
    nothing and changes nothing.
13. A chore never uses a mended book to correct another, except a copy made from it since.
14. If any compared book has no skip at all, a learned scribe leaves each word as the vote says.
15. Chores and `copy A` never go by the original.

## Other rules that a player would notice
- The author's own book of each work can be read like any other, and decays like any other. The
  original itself is printed only at the end, beside the best single book.
- An order that names no scribe goes to the free one who suits it best, even if only a hasty one
  could afford the copy, and is then refused. So are the steward's.
- When none of a work's books is on the shelf, `copy A` says so before any complaint about the
  scribe, even one who doesn't exist, or the parchment. Only `copy` takes a letter for a book.
- A mender's guess that's lost from its book, and then compared back in from a copy, again counts as
  a hole there for `copy A`. So does one that a comparison has only confirmed.
- An order is carried out at once, and can't be undone. A book serves one job in a decade, and a new
  copy can't be used until the next.
- At home, a book falls apart within 20 decades, and sooner for each use and mishap. Repairs restore
  its words, but don't lengthen its life. There are no fires before 860.
- Scribes serve for 30 to 60 years.
- The library starts with parchment for half of its works, but never less than a steady scribe needs
  to copy the longest once.
- A copy takes a leaf for every 10 words, or 15 in a hasty hand. A decade brings about a tenth of
  what copying every work would take, so long passages play like short ones. There are always
  three desks, so with very many passages most are lost.
- A copyist guesses at a single missing word if one on the page fits, and leaves longer holes.
- A scribe swaps a word for a common English lookalike, or for a nearby word that's one letter away,
  so other languages get fewer swaps.
- A word with two or more capitals and no small letters is misread in capitals, so `LORD` becomes
  `LARD`. Any other keeps only an opening capital. A guess has one only at the start of a sentence.
- Seven `#` signs, `##selah` and signs alone on a line are text. Of several titles in a row, the
  last names the passage, and a title with no passage below it is dropped.
- Direction marks, byte-order marks, zero-width spaces and soft hyphens are dropped from a player's
  passages.
- Books are compared place by place, and scribes never add or reorder words.
- Skips that overlap or touch are treated like skips that could be the same one. Two words count as
  alike there if they're common lookalikes or one letter apart. Outside such a passage they're
  corrected like any others, and `read A` never counts them as alike.
- Any two books in an order can make such a passage, wherever they're named. Where two passages
  overlap and no book has one of them whole, nothing is taken from the overlap. A book isn't whole
  anywhere in a passage where it reads like another book whose skip is in a different place.
- A mistake that spreads by comparison is still put down to the act that first made it. The tree
  shows which books were corrected from which.
- Capitals and punctuation don't count toward a true word, and a lucky guess does. Of equally good
  books the oldest is shown.
- Each house borrows one book at a time, and pays only if the book gets home. A lent book can't be
  read, and can still fall apart from age. One that's on loan at the end survives.
- `tend all` and `tend none` keep their meaning in a library so large that a work is lettered ALL or
  NONE. Beside other letters, those name the work. The reply to `tend` wraps as the shelf's line does.
- A new book starts unchecked, even if its parent was checked or it comes from Iona. Mending,
  lending, serving as a witness, and a mishap that takes no word don't change whether it's checked.
- A book stays mended for good, even once its guesses are lost or corrected. One that only inherited
  guesses, or took them in a comparison, isn't mended.
- `wait` takes no number. It stops after every decade in which a tended work still needs copying, and
  doesn't stop for a copy that only a hasty scribe could afford.
- The game ends early if every book is lost. `quit` or the end of the input ends it too, and prints
  the ending as things stand. Nothing is saved.
