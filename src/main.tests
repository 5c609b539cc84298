// These tests run the real main on a simulated machine.
import server/scenarios { CommandResult, run_command }

fn with_tool(scene: fn()) {
  scenarios.run(
    main,
    autostart: false,
    files: [("texts", "# Rain\nThe rain falls on the just.\n"), ("blank", "\n\n")],
    scene,
  )
}

test "the player's passages are read" with scenarios {
  with_tool(() => {
    expect run_command("texts") == CommandResult { stdout: "Rain: The rain falls on the just.\n" }
  })
}

test "a file that's missing or has no passages is refused" with scenarios {
  with_tool(() => {
    expect run_command("x")
      == CommandResult { exit_code: 2, stderr: "copying-room: \"x\": no such file or folder\n" }
    expect run_command("blank")
      == CommandResult { exit_code: 2, stderr: "copying-room: the file has no passages\n" }
  })
}
