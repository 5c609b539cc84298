// Whole games in which books with skips are compared.
import server/scenarios
import ../main { play_game }

with scenarios

const sanctus = "# Sanctus\nHoly holy holy holy is the Lord\n\nKyrie eleison\n\nAlleluia\n\nAmen\n"
const two_hasty_copies = "copy A1 by Bede\nnext\ncopy A1 by Bede\nnext\nread A2\nread A3\n"

const three_copies_compared =
  "copy A1 by Bede\nnext\ncopy A1 by Bede\nnext\ncopy A1 by Alcuin\nnext\n"
    + "compare A2 A3 A4\nread A2\n"

test "two books that lack a holy don't get it back because one has a holey" {
  play_game(7080, two_hasty_copies + "compare A2 A3\nread A2\n", sanctus).expect_lines([
    "A2  Holy holey holy is the Lord",
    "A3  Holy holy holy is the Lord",
    "Alcuin finds nothing to correct in A2.",
    "A2  Holy holey holy is the Lord",
  ])
}

test "a third book that has every holy restores them" {
  play_game(7080, two_hasty_copies + "compare A2 A3 A1\nread A2\n", sanctus)
    .expect_lines(["Alcuin corrects 2 words in A2.", "A2  Holy holy holy holy is the Lord"])
}

test "a whole book's mistake doesn't outvote two books whose skips overlap" {
  play_game(739, three_copies_compared).expect_lines([
    "Alcuin corrects 21 words in A2.",
    "    hunger there is wisdom, and where there is wisdom there is cake.",
    "│    corrected from A3, A4",
  ])
}

test "a tie goes to the first witness, though only the second is whole" {
  play_game(14, three_copies_compared).expect_lines([
    "Alcuin corrects 6 words in A2.",
    "    for the monk, one coat for the hare, and one for the flood.",
    "│    corrected from A3, A4",
  ])
}

test "no word is taken from a passage that no book has whole" {
  text =
    "Holy holy holy holy is the Lord\n\nKyrie eleison\n\nAlleluia\n\nAmen\n\nGloria\n\nHosanna\n"
  play_game(8564, three_copies_compared, text)
    .expect_lines(["Anselm finds nothing to correct in A2.", "A2  Holy holy holy is the Lord"])
}

test "a book that has only most of a passage doesn't fill a skip there, until it's compared alone" {
  orders = "copy A1 by Bede\nnext\n".repeat(3)
    + "read A\ncompare A2 A3 A4\nread A2\nnext\ncompare A2 A3\nread A2\nquit\n"
  play_game(298, orders).expect_lines([
    "A1  master with the candle, and trust the hare with the field.",
    "A2  master with                                     the field.",
    "A3  master with the candle, and trust the hare with the field.",
    "A4                                    the hare with the field.",
    "Anselm corrects 3 words in A2.",
    "    master with the field.",
    "Anselm corrects 7 words in A2.",
    "    master with the candle, and trust the hare with the field.",
    "│    corrected from A3",
    "│    42 of 42 words are true: the best",
  ])
}
