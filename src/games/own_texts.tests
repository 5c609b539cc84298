// Whole games with the headings, capitals and marks that a player's own text may have.
import server/scenarios
import ../main { play_game }

with scenarios

const turkish = "İyi dost kara günde belli olur, iyi söz tatlı olur.\n"

test "a Markdown heading of any level is a title, and isn't copied or scored" {
  text = "# Psalms\n\n## Psalm 1\nBlessed is the man\n\n###### Psalm 2\n\n"
    + "Why do the heathen rage\n##selah\n####### seven\n##\n"
  play_game(1, "read A\nread B\n", text).expect_lines([
    "A  Psalm 1  1 leaf  A1 sound",
    "B  Psalm 2  1 leaf  B1 sound",
    "A1  Blessed is the man",
    "B1  Why do the heathen rage ##selah ####### seven ##",
    "Works surviving: 2 of 2. True words: 13 of 13 (100%).",
  ])
}

test "a word in capitals is misread in capitals" {
  play_game(6, "copy A1 by Alcuin\nread A2\n", "The LORD is my shepherd\n")
    .expect_lines(["A2  The LARD is my shepherd"])
}

test "a soft hyphen doesn't get a scribe blamed for a word that he spelled rightly" {
  text = "Get wis\u{ad}dom, and with wisdom get understanding.\n"
  play_game(1, "copy A1 by Alcuin\nread A\n", text).expect_lines([
    "A1  Get wisdom,  and with wisdom get understanding.",
    "A2  Get kingdom, and with wisdom get understanding.",
  ])
}

test "iyi isn't misread as itself because of an İyi nearby" {
  play_game(0, "copy A1 by Alcuin\nread A2\n", turkish)
    .expect_lines(["A2  İyi dost kara günde belli olur, iyi söz tatlı olur."])
}

test "a right guess at iyi from İyi has no stray dot, and is true" {
  play_game(377, "next 8\nmend A1\n", turkish).expect_lines([
    "Gerbert guesses 2 missing words in A1.",
    "söz tatlı olur.                        │ söz tatlı *kara*",
    `* "iyi": guessed rightly by Gerbert when mending A1, 880.`,
    `* "olur." → "kara": guessed by Gerbert when mending A1, 880.`,
    "   9 of 10 words are true: the best",
  ])
}
