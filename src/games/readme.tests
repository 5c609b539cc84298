// The games that README.md shows.
import server/scenarios
import ../main { play_game }

with scenarios

// All that the steward's game prints, from the opening to the last word.
const stewards_game: [u8] = embed "seed_3.txt"

test "the steward's game with seed 3 is the same in every line" {
  expect play_game(3, "auto 50\n").text.lines() == stewards_game.utf8_lossy().lines()
}

test "seed 3 gives the game that's in the README" {
  printed = play_game(3, "auto 50\n").text
  expect printed.contains(
    "When the cat is in the barn, the fool  │ When the cat is in [...] the *wall.*"
  )
  expect printed.contains(
    `* "the barn, the fool is in": skipped by Walafrid when writing B6, 1090.`
  )
  expect printed.contains(`* "well." → "wall.": misread by Alcuin when writing B2, 810.`)
  expect printed.lines().last_items(2) == [
    "Works surviving: 5 of 5. True words: 97 of 210 (46%).",
    "Much wisdom is handed down, and some of it is the authors'.",
  ]
}

test "a first game goes as the README says" {
  orders = "tend all\ncopy A\ncopy B\nwait\ncopy C\nwait\ncopy D\nquit\n"
  printed = play_game(3, orders).text
  expect printed.contains("in A2. Odo finds nothing to correct in B2.\n\n=== The year 820,")
  expect printed.contains("Tended: A, B, C, D, E.\nC needs copying.\nOdo copies C1")
  expect printed.contains("E needs copying.\nOdo copies D1 onto 4 leaves. The new book is D2.")

  by_name = "tend all\ncopy A1\ncopy B1\nwait\ncopy C1\nwait\ncopy D1\nquit\n"
  expect play_game(3, by_name).text == printed
}
