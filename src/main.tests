// These tests run the real main on a simulated machine.
import server/scenarios { CommandResult, run_command, write_file }
import ./random_play

fn with_tool(scene: fn()) {
  scenarios.run(
    main,
    autostart: false,
    files: [("texts", "# Rain\nThe rain falls on the just.\n"), ("blank", "\n\n")],
    scene,
  )
}

test "the player's passages make the library, and each line is answered" with scenarios {
  with_tool(() => {
    result = run_command("texts --seed 1", input: "copy a1\n\ncopy a1\nsing\nquit\nnext\n")
    expect result.exit_code == 0 and result.stdout.contains("A  Rain  1 leaf  A1 ")
    expect result.stdout.contains("""
      Odo copies A1 onto 1 leaf. The new book is A2.
      A1 is in use until the next decade.
      Nobody understands that. Type help for the commands.
      """)
    expect not result.stdout.contains("The year 810")
  })
}

test "a game without a seed names the seed that repeats it" with scenarios {
  with_tool(() => {
    first = run_command("", input: "copy a1\nnext 9\n")
    seed = first.stdout.lines()[0].trim_prefix("THE COPYING ROOM (seed ").trim_suffix(")")
    expect run_command("--seed {seed}", input: "copy a1\nnext 9\n") == first
  })
}

test "a file that's missing or has no passages is refused" with scenarios {
  with_tool(() => {
    expect run_command("x")
      == CommandResult { exit_code: 2, stderr: "copying-room: \"x\": no such file or folder\n" }
    expect run_command("blank")
      == CommandResult { exit_code: 2, stderr: "copying-room: the file has no passages\n" }
  })
}

test "however a game stops, its own ending is printed last" with scenarios {
  with_tool(() => {
    input = each("auto 50\nshelf\n", "auto 20\nquit\n", "auto 20", "next 50\n", "")
    (opened, originals) = random_play.start(3)
    var sitting = opened
    for line in input.lines() { _ = sitting.reply_to(line) }

    result = run_command("--seed 3", input: input)
    expect result.exit_code == 0
    expect result.stdout.ends_with(ending.report(sitting.game, originals).join("\n") + "\n")
  })
}

test "seed 3 gives the game that's in the README" with scenarios {
  with_tool(() => {
    printed = run_command("--seed 3", input: "auto 50\n").stdout
    expect printed.contains(
      "When the cat is in the barn, the fool  │ When the cat is in [...] the *wall.*"
    )
    expect printed.contains(
      `* "the barn, the fool is in": skipped by Walafrid when writing B6, 1090.`
    )
    expect printed.contains(`* "well." → "wall.": misread by Alcuin when writing B2, 810.`)
    expect printed.lines().last_items(2) == [
      "Works surviving: 5 of 5. True words: 97 of 210 (46%).",
      "Much wisdom is handed down, and some of it is the authors'.",
    ]
  })
}

// Plays a game with the player's own text, and checks that it prints these lines, in this order.
fn expect_game(text: Str, seed: Int, orders: Str, lines: [Str]) {
  write_file("own", text)
  result = run_command("own --seed {seed}", input: orders)
  expect result.exit_code == 0
  expect result.stdout.lines().filter(line => lines.has(line)) == lines
}

const sanctus = "# Sanctus\nHoly holy holy holy is the Lord\n\nKyrie eleison\n\nAlleluia\n\nAmen\n"
const two_hasty_copies = "copy A1 by Bede\nnext\ncopy A1 by Bede\nnext\nread A2\nread A3\n"

test "two books that lack a holy don't get it back because one has a holey" with scenarios {
  with_tool(() => expect_game(sanctus, 7080, two_hasty_copies + "compare A2 A3\nread A2\n", [
    "A2  Holy holey holy is the Lord",
    "A3  Holy holy holy is the Lord",
    "Alcuin finds nothing to correct in A2.",
    "A2  Holy holey holy is the Lord",
  ]))
}

test "a third book that has every holy restores them" with scenarios {
  with_tool(() => expect_game(sanctus, 7080, two_hasty_copies + "compare A2 A3 A1\nread A2\n", [
    "Alcuin corrects 2 words in A2.",
    "A2  Holy holy holy holy is the Lord",
  ]))
}

const aeneid = "# Aeneid\nArma virumque cano, Troiae qui primus ab oris Italiam fato profugus "
  + "Laviniaque venit litora.\n"

test "a library of one poem can copy it at once" with scenarios {
  with_tool(() => expect_game(aeneid, 1, "copy A1\n", [
    "=== The year 800, with 2 leaves of parchment ===",
    "Odo copies A1 onto 2 leaves. The new book is A2.",
  ]))
}

test "a work that's most of the library can be copied at once, with nothing to spare"
    with scenarios {
  text = "Amen\n\n{aeneid}Multa quoque bello passus, dum conderet urbem inferretque deos Latio.\n"
  with_tool(() => expect_game(text, 1, "copy B1\ncopy A1\n", [
    "=== The year 800, with 3 leaves of parchment ===",
    "Odo copies B1 onto 3 leaves. The new book is B2.",
    "There's too little parchment. Bede would need 1 leaf.",
  ]))
}

test "a Markdown heading of any level is a title, and isn't copied or scored" with scenarios {
  text = "# Psalms\n\n## Psalm 1\nBlessed is the man\n\n###### Psalm 2\n\n"
    + "Why do the heathen rage\n##selah\n####### seven\n##\n"
  with_tool(() => expect_game(text, 1, "read A\nread B\n", [
    "A  Psalm 1  1 leaf  A1 sound",
    "B  Psalm 2  1 leaf  B1 sound",
    "A1  Blessed is the man",
    "B1  Why do the heathen rage ##selah ####### seven ##",
    "Works surviving: 2 of 2. True words: 13 of 13 (100%).",
  ]))
}

test "a word in capitals is misread in capitals" with scenarios {
  with_tool(() => expect_game("The LORD is my shepherd\n", 6, "copy A1 by Alcuin\nread A2\n", [
    "A2  The LARD is my shepherd",
  ]))
}
