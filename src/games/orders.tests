// Whole games that show which orders are carried out, and which are refused.
import server/scenarios
import ../main { play_game }
import ./texts { three_works }

with scenarios

const aeneid = "# Aeneid\nArma virumque cano, Troiae qui primus ab oris Italiam fato profugus "
  + "Laviniaque venit litora.\n"

test "a library of one poem can copy it at once" {
  play_game(1, "copy A1\n", aeneid).expect_lines([
    "=== The year 800, with 2 leaves of parchment ===",
    "Odo copies A1 onto 2 leaves. The new book is A2.",
  ])
}

test "a work that's most of the library can be copied at once, with nothing to spare" {
  text = "Amen\n\n{aeneid}Multa quoque bello passus, dum conderet urbem inferretque deos Latio.\n"
  play_game(1, "copy B1\ncopy A1\n", text).expect_lines([
    "=== The year 800, with 3 leaves of parchment ===",
    "Odo copies B1 onto 3 leaves. The new book is B2.",
    "There's too little parchment. Bede would need 1 leaf.",
  ])
}

test "each refusal gives its reason, and an empty shelf comes before an unknown scribe" {
  orders = "mend A1\ncompare A1 A1\ncompare A1 with B1\nlend A1 to Rome\nlend A1 to Fulda\n"
    + "lend B1 Fulda\nread A1\nread A\ncopy A1\ncopy A by Zed\ncopy B by Zed\nnext 0\nnext soon\n"
    + "wait 3\ncopy B\nn\ncompare B2 against B1 by Alcuin\nquit\n"
  game = play_game(1, orders, three_works)
  expect game.replies() == """
    A1 has no holes to mend.
    Name each book only once.
    Only books of the same work can be compared.
    Name a book, and Fulda, Iona or Toledo, as in: lend A1 Iona
    Bede carries A1 to Fulda. It's due back in 820.
    Fulda already has one of our books.
    A1 is at Fulda until 820.
    No book of A is here to read.
    A1 is at Fulda until 820.
    No book of A is on the shelf.
    No scribe here is called zed.
    Time only goes forward, by a decade or more.
    Give a number of decades, as in: next 3
    Nobody understands that. Type help for the commands.
    Odo copies B1 onto 2 leaves. The new book is B2.

    === The year 810, with 2 leaves of parchment ===
    A  Psalm 23   2 leaves  A1 worn (Fulda, 820)
    B  A season   2 leaves  B1 sound              B2 fresh
    C  The Tyger  4 leaves  C1 sound
    Scribes: Odo (steady), Bede (hasty), Alcuin (learned)
    Alcuin finds nothing to correct in B2.
    """
  game.expect_lines([
    "A1 the author's book; SURVIVES at Fulda",
    "Works surviving: 3 of 3. True words: 75 of 75 (100%).",
  ])
}

test "a lent book may vanish, come home with a copy, or survive abroad" {
  orders = "lend A1 Iona\nlend B1 Toledo\nnext 4\nread A\ntree A\n"
    + "lend C1 Iona\nnext 4\nread C\ntree C\nquit\n"
  game = play_game(2, orders, three_works)
  expect game.replies() == """
    Bede carries A1 to Iona. It's due back in 840.
    Alcuin carries B1 to Toledo. It's due back in 900.
    830   Anselm (learned) takes over Alcuin's desk.
    840   A1 vanishes on the way home. "Psalm 23" is LOST FOREVER.

    === The year 840, with 8 leaves of parchment ===
    A  Psalm 23   lost
    B  A season   2 leaves  B1 worn (Toledo, 900)
    C  The Tyger  4 leaves  C1 sound
    Scribes: Odo (steady), Bede (hasty), Anselm (learned)
    No book of A is here to read.
    A1 the author's book; vanished in 840
    Bede carries C1 to Iona. It's due back in 880.
    850   Dunstan (hasty) takes over Odo's desk. Eadfrith (steady) takes over Bede's
          desk.
    880   C1 is back from Iona with a new copy, C2. Gerbert (steady) takes over
          Dunstan's desk. Hugo (hasty) takes over Anselm's desk.

    === The year 880, with 11 leaves of parchment ===
    A  Psalm 23   lost
    B  A season   2 leaves  B1 worn (Toledo, 900)
    C  The Tyger  4 leaves  C1 worn                C2 fresh
    Scribes: Gerbert (steady), Eadfrith (steady), Hugo (hasty)
    C1  Tyger Tyger, burning bright, In the forests of the night; What immortal hand
    C2  Tyger Tyger, burning bright, In the forests of the night; What immortal hand

    C1  or eye, Could frame thy fearful symmetry? In what distant deeps or skies,
    C2  or eye, Could frame thy fearful symmetry? In what distant deeps or skies,

    C1  Burnt the fire of thine eyes? On what wings dare he aspire?
    C2  Burnt the fire of thine eyes? On what wings dare he aspire?

    C1 the author's book; SURVIVES
    └─C2 by a monk of Iona, 880; SURVIVES
    """
  game.expect_lines([
    "THE ORIGINAL                           │ NO BOOK SURVIVES",
    "B1 the author's book; SURVIVES at Toledo",
    "Works surviving: 2 of 3. True words: 57 of 75 (76%).",
  ])
}
