// These tests run the real main on a simulated machine.
import server/scenarios { CommandResult, run_command }

const fjord: Str = embed "../examples/fjord.json"

fn with_tool(scene: fn()) {
  scenarios.run(main, autostart: false, files: [("fjord.json", fjord)], scene)
}

test "a survey is read from a file or from standard input" with scenarios {
  with_tool(() => {
    from_file = run_command("fjord.json")
    expect from_file.exit_code == 0
    expect run_command("-", input: fjord) == from_file
  })
}

test "input that can't be used is refused with exit code 2" with scenarios {
  with_tool(() => {
    expect run_command("x")
      == CommandResult { exit_code: 2, stderr: "seabed: \"x\": no such file or folder\n" }
    expect run_command("-", input: "\{}")
      == CommandResult { exit_code: 2, stderr: "seabed: \"outline\": is needed\n" }
  })
}
