// These tests run the real main on a simulated machine.
import server/scenarios { CommandResult, run_command, write_file }
import ./random_play

with scenarios

fn with_tool(scene: fn()) {
  scenarios.run(
    main,
    autostart: false,
    files: [("texts", "# Rain\nThe rain falls on the just.\n"), ("blank", "\n\n")],
    scene,
  )
}

// All that a game printed.
pub data Transcript { text: Text }

// Plays a whole game, with the player's own text or else with generated sayings.
pub fn play_game(seed: Int, orders: Str, own_text: Str? = none) -> Transcript {
  var printed = ""
  with_tool(() => {
    if own_text is some(text) { write_file("own", text) }
    file = if own_text is none { "" } else { "own " }
    result = run_command("{file}--seed {seed}", input: orders)
    expect result.exit_code == 0
    printed = result.stdout
  })

  Transcript { text: printed }
}

// Checks that the game printed these lines, in this order, and no more often.
pub fn Transcript.expect_lines(self, lines: [Str]) {
  expect @text.lines().filter(line => lines.has(line)) == lines
}

// All that was printed between the opening and the ending.
pub fn Transcript.replies(self) -> Text {
  lines = @text.lines()
  opened = lines.find_where(line => line.starts_with("Scribes: ")) else panic("no opening")
  ended = lines.find_where(line => line.contains("what has come down")) else panic("no ending")
  lines[opened + 1..ended - 1].join("\n")
}

test "the player's passages make the library, and each line is answered" {
  with_tool(() => {
    result = run_command("texts --seed 1", input: "copy a1\n\ncopy a1\nsing\nquit\nnext\n")
    expect result.exit_code == 0 and result.stdout.contains("A  Rain  1 leaf  A1 ")
    expect result.stdout.contains("""
      Odo copies A1 onto 1 leaf. The new book is A2.
      A1 is in use until the next decade.
      Nobody understands that. Type help for the commands.
      """)
    expect not result.stdout.contains("The year 810")
  })
}

test "a game without a seed names the seed that repeats it" {
  with_tool(() => {
    first = run_command("", input: "copy a1\nnext 9\n")
    seed = first.stdout.lines()[0].trim_prefix("THE COPYING ROOM (seed ").trim_suffix(")")
    expect run_command("--seed {seed}", input: "copy a1\nnext 9\n") == first
  })
}

test "a file that's missing or has no passages is refused" {
  with_tool(() => {
    expect run_command("x")
      == CommandResult { exit_code: 2, stderr: "copying-room: \"x\": no such file or folder\n" }
    expect run_command("blank")
      == CommandResult { exit_code: 2, stderr: "copying-room: the file has no passages\n" }
  })
}

test "however a game stops, its own ending is printed last" {
  with_tool(() => {
    input = each("auto 50\nshelf\n", "auto 20\nquit\n", "auto 20", "next 50\n", "")
    (opened, originals) = random_play.start(3)
    var sitting = opened
    for line in input.lines() { _ = sitting.reply_to(line) }

    result = run_command("--seed 3", input: input)
    expect result.exit_code == 0
    expect result.stdout.ends_with(ending.report(sitting.game, originals).join("\n") + "\n")
  })
}

test "seed 3 gives the game that's in the README" {
  printed = play_game(3, "auto 50\n").text
  expect printed.contains(
    "When the cat is in the barn, the fool  │ When the cat is in [...] the *wall.*"
  )
  expect printed.contains(
    `* "the barn, the fool is in": skipped by Walafrid when writing B6, 1090.`
  )
  expect printed.contains(`* "well." → "wall.": misread by Alcuin when writing B2, 810.`)
  expect printed.lines().last_items(2) == [
    "Works surviving: 5 of 5. True words: 97 of 210 (46%).",
    "Much wisdom is handed down, and some of it is the authors'.",
  ]
}

const sanctus = "# Sanctus\nHoly holy holy holy is the Lord\n\nKyrie eleison\n\nAlleluia\n\nAmen\n"
const two_hasty_copies = "copy A1 by Bede\nnext\ncopy A1 by Bede\nnext\nread A2\nread A3\n"

test "two books that lack a holy don't get it back because one has a holey" {
  play_game(7080, two_hasty_copies + "compare A2 A3\nread A2\n", sanctus).expect_lines([
    "A2  Holy holey holy is the Lord",
    "A3  Holy holy holy is the Lord",
    "Alcuin finds nothing to correct in A2.",
    "A2  Holy holey holy is the Lord",
  ])
}

test "a third book that has every holy restores them" {
  play_game(7080, two_hasty_copies + "compare A2 A3 A1\nread A2\n", sanctus)
    .expect_lines(["Alcuin corrects 2 words in A2.", "A2  Holy holy holy holy is the Lord"])
}

const aeneid = "# Aeneid\nArma virumque cano, Troiae qui primus ab oris Italiam fato profugus "
  + "Laviniaque venit litora.\n"

test "a library of one poem can copy it at once" {
  play_game(1, "copy A1\n", aeneid).expect_lines([
    "=== The year 800, with 2 leaves of parchment ===",
    "Odo copies A1 onto 2 leaves. The new book is A2.",
  ])
}

test "a work that's most of the library can be copied at once, with nothing to spare" {
  text = "Amen\n\n{aeneid}Multa quoque bello passus, dum conderet urbem inferretque deos Latio.\n"
  play_game(1, "copy B1\ncopy A1\n", text).expect_lines([
    "=== The year 800, with 3 leaves of parchment ===",
    "Odo copies B1 onto 3 leaves. The new book is B2.",
    "There's too little parchment. Bede would need 1 leaf.",
  ])
}

test "a Markdown heading of any level is a title, and isn't copied or scored" {
  text = "# Psalms\n\n## Psalm 1\nBlessed is the man\n\n###### Psalm 2\n\n"
    + "Why do the heathen rage\n##selah\n####### seven\n##\n"
  play_game(1, "read A\nread B\n", text).expect_lines([
    "A  Psalm 1  1 leaf  A1 sound",
    "B  Psalm 2  1 leaf  B1 sound",
    "A1  Blessed is the man",
    "B1  Why do the heathen rage ##selah ####### seven ##",
    "Works surviving: 2 of 2. True words: 13 of 13 (100%).",
  ])
}

test "a word in capitals is misread in capitals" {
  play_game(6, "copy A1 by Alcuin\nread A2\n", "The LORD is my shepherd\n")
    .expect_lines(["A2  The LARD is my shepherd"])
}

test "a first game goes as the README says" {
  orders = "tend all\ncopy A\ncopy B\nwait\ncopy C\nwait\ncopy D\nquit\n"
  printed = play_game(3, orders).text
  expect printed.contains("in A2. Odo finds nothing to correct in B2.\n\n=== The year 820,")
  expect printed.contains("Tended: A, B, C, D, E.\nC needs copying.\nOdo copies C1")
  expect printed.contains("E needs copying.\nOdo copies D1 onto 4 leaves. The new book is D2.")

  by_name = "tend all\ncopy A1\ncopy B1\nwait\ncopy C1\nwait\ncopy D1\nquit\n"
  expect play_game(3, by_name).text == printed
}

const three_copies_compared =
  "copy A1 by Bede\nnext\ncopy A1 by Bede\nnext\ncopy A1 by Alcuin\nnext\n"
    + "compare A2 A3 A4\nread A2\n"

test "a whole book's mistake doesn't outvote two books whose skips overlap" {
  play_game(739, three_copies_compared).expect_lines([
    "Alcuin corrects 21 words in A2.",
    "    hunger there is wisdom, and where there is wisdom there is cake.",
    "│    corrected from A3, A4",
  ])
}

test "a tie goes to the first witness, though only the second is whole" {
  play_game(14, three_copies_compared).expect_lines([
    "Alcuin corrects 6 words in A2.",
    "    for the monk, one coat for the hare, and one for the flood.",
    "│    corrected from A3, A4",
  ])
}

test "no word is taken from a passage that no book has whole" {
  text =
    "Holy holy holy holy is the Lord\n\nKyrie eleison\n\nAlleluia\n\nAmen\n\nGloria\n\nHosanna\n"
  play_game(8564, three_copies_compared, text)
    .expect_lines(["Anselm finds nothing to correct in A2.", "A2  Holy holy holy is the Lord"])
}

test "a soft hyphen doesn't get a scribe blamed for a word that he spelled rightly" {
  text = "Get wis\u{ad}dom, and with wisdom get understanding.\n"
  play_game(1, "copy A1 by Alcuin\nread A\n", text).expect_lines([
    "A1  Get wisdom,  and with wisdom get understanding.",
    "A2  Get kingdom, and with wisdom get understanding.",
  ])
}

const turkish = "İyi dost kara günde belli olur, iyi söz tatlı olur.\n"

test "iyi isn't misread as itself because of an İyi nearby" {
  play_game(0, "copy A1 by Alcuin\nread A2\n", turkish)
    .expect_lines(["A2  İyi dost kara günde belli olur, iyi söz tatlı olur."])
}

test "a right guess at iyi from İyi has no stray dot, and is true" {
  play_game(377, "next 8\nmend A1\n", turkish).expect_lines([
    `* "iyi": guessed rightly by Gerbert when mending A1, 880.`,
    "   9 of 10 words are true: the best",
  ])
}
