// Whole games in which `copy A` or the steward chooses a book to copy.
import server/scenarios
import ../main { play_game }
import ./texts { three_works }

with scenarios

test "only copy takes a work's letter, and it's refused as the book's name would be" {
  orders = "copy D\nmend A\nlend A Fulda\ncompare A A1\ncopy A B\ncopy a\ncopy A\n"
    + "copy B by Odo\ncopy B by Alcuin\ncopy C\nshelf\nquit\n"
  expect play_game(1, orders, three_works).replies() == """
    There's no book D. Books have names such as A1.
    There's no book A. Books have names such as A1.
    There's no book A. Books have names such as A1.
    There's no book A. Books have names such as A1.
    Name one book to copy, as in: copy A1
    Odo copies A1 onto 2 leaves. The new book is A2.
    No book of A is on the shelf.
    Odo already has his work for this decade.
    Alcuin copies B1 onto 2 leaves. The new book is B2.
    There's too little parchment. Bede would need 3 leaves.

    === The year 800, with 0 leaves of parchment ===
    A  Psalm 23   2 leaves  A1 sound (in use)  A2 fresh (in use)
    B  A season   2 leaves  B1 sound (in use)  B2 fresh (in use)
    C  The Tyger  4 leaves  C1 sound
    Scribes: Odo (steady, busy), Bede (hasty), Alcuin (learned, busy)
    """
}

test "copy A takes the oldest of equal books, and passes over those in use" {
  orders = "copy A\nnext 3\nread A\ncopy A\ncopy A\ncopy A\nquit\n"
  expect play_game(3, orders, three_works).replies() == """
    Odo copies A1 onto 2 leaves. The new book is A2.
    820   Damp blots 1 word of C1.

    === The year 830, with 4 leaves of parchment ===
    A  Psalm 23   2 leaves  A1 worn           A2 fresh
    B  A season   2 leaves  B1 worn
    C  The Tyger  4 leaves  C1 sound, 1 hole
    Scribes: Odo (steady), Bede (hasty), Alcuin (learned)
    A1  The Lord is my shepherd; I shall not want. He maketh me to lie down in green
    A2  The Lord is my shepherd; I shall not want. He maketh me to lie down in green

    A1  pastures.
    A2  pastures.

    Odo copies A1 onto 2 leaves. The new book is A3.
    Bede copies A2 onto 2 leaves. The new book is A4.
    No book of A is on the shelf.
    """
}

test "copy A passes over books that are on loan or lost" {
  orders = "copy A\nnext 3\nread A\nlend A1 Toledo\nlend B1 Iona\ncopy B\ncopy A\n"
    + "copy C\nnext 17\ncopy C\nquit\n"
  expect play_game(11, orders, three_works).replies() == """
    Odo copies A1 onto 2 leaves. The new book is A2.
    820   Mice eat 2 words of A2.
    830   Anselm (learned) takes over Bede's desk.

    === The year 830, with 5 leaves of parchment ===
    A  Psalm 23   2 leaves  A1 worn   A2 sound, 2 holes
    B  A season   2 leaves  B1 sound
    C  The Tyger  4 leaves  C1 sound
    Scribes: Odo (steady), Anselm (learned), Alcuin (learned)
    A1  The Lord is my shepherd; I shall not want. He maketh me to lie down in green
    A2  The Lord is my shepherd; I shall not want. He maketh me to lie down in ___

    A1  pastures.
    A2  ___

    Anselm carries A1 to Toledo. It's due back in 930.
    Alcuin carries B1 to Iona. It's due back in 870.
    No book of B is on the shelf.
    Odo copies A2 onto 2 leaves. The new book is A3.
    Every scribe has his work for this decade. Type next.
    840   Dunstan (steady) takes over Odo's desk. Eadfrith (hasty) takes over
          Alcuin's desk.
    870   B1 is back from Iona with a new copy, B2.
    880   Gerbert (learned) takes over Dunstan's desk. Hugo (steady) takes over
          Anselm's desk.
    900   Damp blots 3 words of C1. Ivo (hasty) takes over Eadfrith's desk.
    910   Mice eat 5 words of C1. Lupus (hasty) takes over Hugo's desk.
    920   Damp blots 1 word of B1. Notker (steady) takes over Gerbert's desk.
    930   Damp blots 3 words of B1. Mice eat 5 words of A3. A1 vanishes on the way
          home. Orderic (learned) takes over Ivo's desk.
    950   Damp blots 1 word of A2. Mice eat 2 words of C1 and 3 words of A3. B1
          falls to pieces. C1 falls to pieces. "The Tyger" is LOST FOREVER.
    960   Mice eat 2 words of A2. A2 falls to pieces. Rabanus (hasty) takes over
          Lupus's desk.
    980   Sedulius (steady) takes over Notker's desk.
    990   Mice eat 2 words of B2. Theodulf (steady) takes over Orderic's desk.
    1000  A3 falls to pieces. "Psalm 23" is LOST FOREVER. Ultan (hasty) takes over
          Rabanus's desk.

    === The year 1000, with 16 leaves of parchment ===
    A  Psalm 23   lost
    B  A season   2 leaves  B2 frail, 2 holes
    C  The Tyger  lost
    Scribes: Sedulius (steady), Ultan (hasty), Theodulf (steady)
    No book of C is on the shelf.
    """
}

test "copy A passes over an older book that has holes" {
  orders = "copy A\nnext 4\nread A\ncopy A by Alcuin\nquit\n"
  expect play_game(4, orders, three_works).replies() == """
    Odo copies A1 onto 2 leaves. The new book is A2.
    810   Mice eat 13 words of C1.
    830   Damp blots 2 words of C1. Mice eat 5 words of A1. Anselm (hasty) takes
          over Bede's desk.

    === The year 840, with 4 leaves of parchment ===
    A  Psalm 23   2 leaves  A1 worn, 5 holes   A2 sound
    B  A season   2 leaves  B1 frail
    C  The Tyger  4 leaves  C1 worn, 15 holes
    Scribes: Odo (steady), Anselm (hasty), Alcuin (learned)
    A1  The Lord is my shepherd; I shall not want. He maketh ___ ___ ___ ___  ___
    A2  The Lord is my shepherd; I shall not want. He maketh me  to  lie down in

    A1  green pastures.
    A2  green pastures.

    Alcuin copies A2 onto 2 leaves. The new book is A3.
    """
}

test "copy B prefers three holes to a skip of four words" {
  orders = "copy B by Bede\nnext 4\nread B\ncopy B\nquit\n"
  expect play_game(1, orders, three_works).replies() == """
    Bede copies B1 onto 2 leaves. The new book is B2.
    810   Mice eat 3 words of B1.
    830   Anselm (learned) takes over Alcuin's desk.
    840   Dunstan (steady) takes over Odo's desk.

    === The year 840, with 6 leaves of parchment ===
    A  Psalm 23   2 leaves  A1 worn
    B  A season   2 leaves  B1 frail, 3 holes  B2 sound
    C  The Tyger  4 leaves  C1 worn
    Scribes: Dunstan (steady), Bede (hasty), Anselm (learned)
    B1  A time to be born, and a time to die; ___ ___ ___ kill, and a time to heal.
    B2  A time to be born, and a time                 to  kill, and a time to heal.

    Dunstan copies B1 onto 2 leaves. The new book is B3.
    """
}

test "copy A can take a book that's neither the oldest nor the newest" {
  orders = "copy A1\nnext 2\ncopy A1\nnext 4\nread A\ncopy A\nquit\n"
  expect play_game(12, orders, three_works).replies() == """
    Odo copies A1 onto 2 leaves. The new book is A2.
    810   Damp blots 1 word of A1 and 1 word of B1.

    === The year 820, with 3 leaves of parchment ===
    A  Psalm 23   2 leaves  A1 sound, 1 hole  A2 fresh
    B  A season   2 leaves  B1 worn, 1 hole
    C  The Tyger  4 leaves  C1 worn
    Scribes: Odo (steady), Bede (hasty), Alcuin (learned)
    Odo copies A1 onto 2 leaves. The new book is A3.
    830   Damp blots 4 words of A1. Mice eat 3 words of C1.
    840   Anselm (steady) takes over Bede's desk. Dunstan (learned) takes over
          Alcuin's desk.
    860   FIRE breaks out in the library! Flames char 3 words of A3. Eadfrith
          (learned) takes over Odo's desk.

    === The year 860, with 4 leaves of parchment ===
    A  Psalm 23   2 leaves  A1 frail, 5 holes      A2 sound
                            A3 sound, 4 holes
    B  A season   2 leaves  B1 frail, 1 hole
    C  The Tyger  4 leaves  C1 CRUMBLING, 3 holes
    Scribes: Eadfrith (learned), Anselm (steady), Dunstan (learned)
    A1  The ___  ___ my shepherd; I shall not ___   ___ ___    me to lie down in
    A2  The Lord is  my shepherd; I shall not want. He  maketh me to lie down in
    A3  The Lord is  my shepherd; I shall not want. ___ maketh me to lie down ___

    A1  green pastures.
    A2  green pastures.
    A3  ___   ___

    Anselm copies A2 onto 2 leaves. The new book is A4.
    """
}

test "copy A can't tell a misreading from the author's word" {
  orders = "copy A1 by Alcuin\nnext 5\nread A1\nread A2\ncopy A\n"
  play_game(425, orders, "The LORD is my shepherd\n").expect_lines([
    "A1  The LORD ___ my shepherd",
    "A2  The LARD is my shepherd",
    "Dunstan copies A2 onto 1 leaf. The new book is A3.",
  ])
}

test "copy A prefers a perfect book to one that's full of a mender's guesses" {
  play_game(48, "copy A1\nnext 6\nmend A1\nnext\ncopy A\n").expect_lines([
    "Anselm guesses 16 missing words in A1.",
    "Anselm copies A2 onto 3 leaves. The new book is A3.",
  ])
}

test "the steward passes over a book that's full of a mender's guesses too" {
  play_game(48, "copy A1\nnext 6\nmend A1\nnext\nauto 2\n").expect_lines([
    "880   Hugo copies E1 onto 3 leaves. The new book is E2. Anselm copies A2 onto 3",
    "      leaves. The new book is A3. Gerbert carries A1 to Fulda. It's due back in",
    "Works surviving: 5 of 5. True words: 189 of 216 (87%).",
  ])
}
