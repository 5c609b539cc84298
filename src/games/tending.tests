// Whole games with `tend` and `wait`.
import server/scenarios
import ../main { play_game }
import ./texts { three_works }

with scenarios

const one_work = "# Psalm 23\nThe Lord is my shepherd; I shall not want.\n"

test "the player sets, shows and empties the list, and can't wait without one" {
  orders = "tend\nwait\ntend c, a\ntend A1\ntend A A\ntend A D\ntend\nshelf\ntend all\ntend B\ntend none\nshelf\nquit\n"
  expect play_game(1, orders, three_works).replies() == """
    No work is tended.
    No work is tended.
    Tended: C, A.
    Name each work once, by its letter, as in: tend A C
    Name each work once, by its letter, as in: tend A C
    Name each work once, by its letter, as in: tend A C
    Tended: C, A.

    === The year 800, with 4 leaves of parchment ===
    A  Psalm 23   2 leaves  A1 sound
    B  A season   2 leaves  B1 sound
    C  The Tyger  4 leaves  C1 sound
    Scribes: Odo (steady), Bede (hasty), Alcuin (learned)
    Tended: C, A.
    Tended: A, B, C.
    Tended: B.
    No work is tended.

    === The year 800, with 4 leaves of parchment ===
    A  Psalm 23   2 leaves  A1 sound
    B  A season   2 leaves  B1 sound
    C  The Tyger  4 leaves  C1 sound
    Scribes: Odo (steady), Bede (hasty), Alcuin (learned)
    """
}

test "chores check and then lend, and leave an untended work alone" {
  orders = "copy A1 by Alcuin\ncopy B1\ntend A\nnext 3\ntree A\ntree B\nquit\n"
  expect play_game(1, orders, three_works).replies() == """
    Alcuin copies A1 onto 2 leaves. The new book is A2.
    Odo copies B1 onto 2 leaves. The new book is B2.
    Tended: A.
    810   Alcuin corrects 2 words in A2.
    820   Bede carries A1 to Fulda. It's due back in 840.
    830   Damp blots 1 word of C1. Mice eat 5 words of C1. Anselm (steady) takes
          over Alcuin's desk.

    === The year 830, with 3 leaves of parchment ===
    A  Psalm 23   2 leaves  A1 worn (Fulda, 840)  A2 fresh
    B  A season   2 leaves  B1 worn               B2 fresh
    C  The Tyger  4 leaves  C1 worn, 6 holes
    Scribes: Odo (steady), Bede (hasty), Anselm (steady)
    Tended: A.
    A1 the author's book; SURVIVES at Fulda
    └─A2 by Alcuin, 800; SURVIVES
         corrected from A1
    B1 the author's book; SURVIVES
    └─B2 by Odo, 800; SURVIVES
    """
}

test "chores go to the scribes that the player left free, in the list's order" {
  orders = "copy A1\ncopy B1\nnext\ntend B A\nlend C1 Toledo by Alcuin\ncompare A2 A1 by Bede\nnext 2\nquit\n"
  expect play_game(1, orders, three_works).replies() == """
    Odo copies A1 onto 2 leaves. The new book is A2.
    Bede copies B1 onto 2 leaves. The new book is B2.

    === The year 810, with 1 leaf of parchment ===
    A  Psalm 23   2 leaves  A1 worn   A2 fresh
    B  A season   2 leaves  B1 sound  B2 fresh
    C  The Tyger  4 leaves  C1 sound
    Scribes: Odo (steady), Bede (hasty), Alcuin (learned)
    Tended: B, A.
    Alcuin carries C1 to Toledo. It's due back in 910.
    Bede finds nothing to correct in A2.
    810   Odo corrects 5 words in B2.
    820   Bede carries B1 to Fulda. It's due back in 840.
    830   Anselm (steady) takes over Alcuin's desk.

    === The year 830, with 3 leaves of parchment ===
    A  Psalm 23   2 leaves  A1 worn                A2 fresh
    B  A season   2 leaves  B1 worn (Fulda, 840)   B2 fresh
    C  The Tyger  4 leaves  C1 worn (Toledo, 910)
    Scribes: Odo (steady), Bede (hasty), Anselm (steady)
    Tended: B, A.
    """
}

test "chores come before the steward's orders, and a new hole brings a new check" {
  orders = "copy A1\ncopy B1\ntend all\nauto 5\nquit\n"
  expect play_game(131, orders, three_works).replies() == """
    Odo copies A1 onto 2 leaves. The new book is A2.
    Bede copies B1 onto 2 leaves. The new book is B2.
    Tended: A, B, C.
    810   Damp blots 2 words of C1.
    810   Alcuin finds nothing to correct in A2. Odo finds nothing to correct in B2.
    820   Bede carries A1 to Fulda. It's due back in 840.
    830   Damp blots 3 words of A2. Anselm (learned) takes over Bede's desk.
    840   Damp blots 3 words of C1 and 1 word of B2. Mice eat 10 words of C1. A1 is
          back from Fulda with 1 leaf of parchment.
    840   Anselm corrects 3 words in A2. Alcuin corrects 1 word in B2.
    840   Odo copies C1 onto 4 leaves. The new book is C2.
    850   Dunstan (hasty) takes over Alcuin's desk.

    === The year 850, with 1 leaf of parchment ===
    A  Psalm 23   2 leaves  A1 worn             A2 sound
    B  A season   2 leaves  B1 frail            B2 sound
    C  The Tyger  4 leaves  C1 frail, 15 holes  C2 fresh, 15 holes
    Scribes: Odo (steady), Anselm (learned), Dunstan (hasty)
    Tended: A, B, C.
    """
}

test "a chore doesn't overwrite a perfect copy with a mender's guesses" {
  play_game(378, "copy A1\nnext 6\nmend A1\ntend A\nnext 2\n").expect_lines([
    "Eadfrith guesses 22 missing words in A1.",
    "     40 of 40 words are true: the best",
  ])
}

test "a chore checks a copy against the mended book that it was made from" {
  orders = "next 2\nmend A1\nnext\ncopy A1\ntend A\nnext 2\n"
  play_game(10, orders)
    .expect_lines(["Bede guesses 3 missing words in A1.", "840   Alcuin corrects 12 words in A2."])
}

test "wait stops when works need copying, and names them in the list's order" {
  orders = "copy A1\ncopy B1\ntend B A\nwait\nquit\n"
  expect play_game(31, orders, three_works).replies() == """
    Odo copies A1 onto 2 leaves. The new book is A2.
    Bede copies B1 onto 2 leaves. The new book is B2.
    Tended: B, A.
    810   Mice eat 5 words of A1.
    810   Alcuin corrects 9 words in B2. Odo finds nothing to correct in A2.
    820   Bede carries B1 to Fulda. It's due back in 840.
    830   Damp blots 1 word of A1.
    840   Damp blots 1 word of A2. B1 is back from Fulda with 1 leaf of parchment.
          Anselm (hasty) takes over Odo's desk.
    840   Alcuin corrects 1 word in A2. Anselm carries B1 to Fulda. It's due back in
          860.
    850   Damp blots 1 word of A1. Dunstan (learned) takes over Alcuin's desk.
    860   B1 is back from Fulda with 1 leaf of parchment. Eadfrith (learned) takes
          over Bede's desk.
    860   Anselm carries B1 to Fulda. It's due back in 880.
    870   Damp blots 1 word of A1 and 1 word of C1.

    === The year 870, with 10 leaves of parchment ===
    A  Psalm 23   2 leaves  A1 CRUMBLING, 8 holes  A2 worn
    B  A season   2 leaves  B1 frail (Fulda, 880)  B2 worn
    C  The Tyger  4 leaves  C1 frail, 1 hole
    Scribes: Anselm (hasty), Eadfrith (learned), Dunstan (learned)
    Tended: B, A.
    B needs copying.
    A needs copying.
    """
}

test "wait stops for a loss, but next doesn't stop for anything" {
  orders = "copy A1\ncopy B1\ntend A C\nnext 8\nwait\ntend C\nwait\nquit\n"
  expect play_game(48, orders, three_works).replies() == """
    Odo copies A1 onto 2 leaves. The new book is A2.
    Bede copies B1 onto 2 leaves. The new book is B2.
    Tended: A, C.
    810   Damp blots 1 word of B2.
    810   Alcuin finds nothing to correct in A2.
    820   Bede carries A1 to Fulda. It's due back in 840.
    830   Damp blots 1 word of B2. Anselm (learned) takes over Bede's desk. Dunstan
          (steady) takes over Alcuin's desk.
    840   A1 is back from Fulda with 1 leaf of parchment.
    840   Anselm carries A1 to Fulda. It's due back in 860.
    860   A1 is back from Fulda with 1 leaf of parchment. Eadfrith (learned) takes
          over Odo's desk.
    870   Gerbert (steady) takes over Anselm's desk.
    880   Damp blots 2 words of A1 and 4 words of C1. Hugo (learned) takes over
          Dunstan's desk.

    === The year 880, with 8 leaves of parchment ===
    A  Psalm 23   2 leaves  A1 CRUMBLING, 2 holes  A2 worn
    B  A season   2 leaves  B1 frail               B2 worn, 2 holes
    C  The Tyger  4 leaves  C1 frail, 4 holes
    Scribes: Eadfrith (learned), Gerbert (steady), Hugo (learned)
    Tended: A, C.
    890   FIRE breaks out in the library! Damp blots 1 word of C1 and 1 word of A2.
          A1 falls to pieces. B1 burns. C1 falls to pieces. "The Tyger" is LOST
          FOREVER.

    === The year 890, with 9 leaves of parchment ===
    A  Psalm 23   2 leaves  A2 worn, 1 hole
    B  A season   2 leaves  B2 worn, 2 holes
    C  The Tyger  lost
    Scribes: Eadfrith (learned), Gerbert (steady), Hugo (learned)
    Tended: A.
    A is down to one book.
    C is lost.
    No work is tended.
    No work is tended.
    """
}

test "wait doesn't ask for a copy until there's parchment for it" {
  orders = "copy A1\nnext 8\ntend A\nwait\nquit\n"
  expect play_game(125, orders, one_work).replies() == """
    Odo copies A1 onto 1 leaf. The new book is A2.
    840   Anselm (learned) takes over Bede's desk.
    850   Dunstan (hasty) takes over Odo's desk.
    860   Damp blots 1 word of A1. Mice eat 3 words of A2. Eadfrith (steady) takes
          over Alcuin's desk.

    === The year 880, with 0 leaves of parchment ===
    A  Psalm 23  1 leaf  A1 frail, 1 hole  A2 worn, 3 holes
    Scribes: Dunstan (hasty), Anselm (learned), Eadfrith (steady)
    Tended: A.
    880   Anselm corrects 3 words in A2.
    890   Gerbert (steady) takes over Dunstan's desk. Hugo (hasty) takes over
          Anselm's desk.

    === The year 900, with 1 leaf of parchment ===
    A  Psalm 23  1 leaf  A1 CRUMBLING, 1 hole  A2 frail
    Scribes: Gerbert (steady), Hugo (hasty), Eadfrith (steady)
    Tended: A.
    A needs copying.
    """
}

test "a wait that ends the game goes straight to the ending" {
  orders = "tend A\nnext 10\nwait\n"
  expect play_game(3, orders, one_work).replies() == """
    Tended: A.
    830   Anselm (learned) takes over Bede's desk.
    850   Mice eat 3 words of A1. Dunstan (hasty) takes over Odo's desk. Eadfrith
          (steady) takes over Alcuin's desk.
    860   Gerbert (hasty) takes over Anselm's desk.
    880   Damp blots 1 word of A1.
    900   Hugo (learned) takes over Eadfrith's desk.

    === The year 900, with 1 leaf of parchment ===
    A  Psalm 23  1 leaf  A1 CRUMBLING, 4 holes
    Scribes: Dunstan (hasty), Gerbert (hasty), Hugo (learned)
    Tended: A.
    910   A1 falls to pieces. "Psalm 23" is LOST FOREVER. Ivo (steady) takes over
          Dunstan's desk. Lupus (hasty) takes over Gerbert's desk.
    """
}
