// Whole games that show which orders are carried out, and which are refused.
import server/scenarios
import ../main { play_game }

with scenarios

const aeneid = "# Aeneid\nArma virumque cano, Troiae qui primus ab oris Italiam fato profugus "
  + "Laviniaque venit litora.\n"

test "a library of one poem can copy it at once" {
  play_game(1, "copy A1\n", aeneid).expect_lines([
    "=== The year 800, with 2 leaves of parchment ===",
    "Odo copies A1 onto 2 leaves. The new book is A2.",
  ])
}

test "a work that's most of the library can be copied at once, with nothing to spare" {
  text = "Amen\n\n{aeneid}Multa quoque bello passus, dum conderet urbem inferretque deos Latio.\n"
  play_game(1, "copy B1\ncopy A1\n", text).expect_lines([
    "=== The year 800, with 3 leaves of parchment ===",
    "Odo copies B1 onto 3 leaves. The new book is B2.",
    "There's too little parchment. Bede would need 1 leaf.",
  ])
}
