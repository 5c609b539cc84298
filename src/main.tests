// These tests run the real main on a simulated machine, and check how it starts and stops. The
// files in games/ use `play_game` to test whole games, and each has one subject.
import server/scenarios { CommandResult, run_command, write_file }
import ./random_play

with scenarios

fn with_tool(scene: fn()) {
  scenarios.run(
    main,
    autostart: false,
    files: [("texts", "# Rain\nThe rain falls on the just.\n")],
    scene,
  )
}

// All that a game printed.
pub data Transcript { text: Text }

// Plays a whole game, with the player's own text or else with generated sayings.
pub fn play_game(seed: Int, orders: Str, own_text: Str? = none) -> Transcript {
  var printed = ""
  with_tool(() => {
    if own_text is some(text) { write_file("own", text) }
    file = if own_text is none { "" } else { "own " }
    result = run_command("{file}--seed {seed}", input: orders)
    expect result.exit_code == 0
    printed = result.stdout
  })

  Transcript { text: printed }
}

// Checks that the game printed these lines, in this order, and no more often.
pub fn Transcript.expect_lines(self, lines: [Str]) {
  expect @text.lines().filter(line => lines.has(line)) == lines
}

// All that was printed between the opening and the ending.
pub fn Transcript.replies(self) -> Text {
  lines = @text.lines()
  opened = lines.find_where(line => line.starts_with("Scribes: ")) else panic("no opening")
  ended = lines.find_where(line => line.contains("what has come down")) else panic("no ending")
  lines[opened + 1..ended - 1].join("\n")
}

test "the player's passages make the library, and each line is answered" {
  with_tool(() => {
    result = run_command("texts --seed 1", input: "copy a1\n\ncopy a1\nsing\nquit\nnext\n")
    expect result.exit_code == 0 and result.stdout.contains("A  Rain  1 leaf  A1 ")
    expect result.stdout.contains("""
      Odo copies A1 onto 1 leaf. The new book is A2.
      A1 is in use until the next decade.
      Nobody understands that. Type help for the commands.
      """)
    expect not result.stdout.contains("The year 810")
  })
}

test "a game without a seed names the seed that repeats it" {
  with_tool(() => {
    first = run_command("", input: "copy a1\nnext 9\n")
    seed = first.stdout.lines()[0].trim_prefix("THE COPYING ROOM (seed ").trim_suffix(")")
    expect run_command("--seed {seed}", input: "copy a1\nnext 9\n") == first
  })
}

test "a file that's missing or has no passages is refused" {
  with_tool(() => {
    expect run_command("x")
      == CommandResult { exit_code: 2, stderr: "copying-room: \"x\": no such file or folder\n" }
    write_file("wordless", each("\n\n", "# Only a title\n\n\n"))
    expect run_command("wordless")
      == CommandResult { exit_code: 2, stderr: "copying-room: the file has no passages\n" }
  })
}

test "however a game stops, its own ending is printed last" {
  with_tool(() => {
    input = each("auto 50\nshelf\n", "auto 20\nquit\n", "auto 20", "next 50\n", "")
    (opened, originals) = random_play.start(3)
    var sitting = opened
    for line in input.lines() { _ = sitting.reply_to(line) }

    result = run_command("--seed 3", input: input)
    expect result.exit_code == 0
    expect result.stdout.ends_with(ending.report(sitting.game, originals).join("\n") + "\n")
  })
}
