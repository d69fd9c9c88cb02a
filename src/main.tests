// These tests run the real main on a simulated machine.
import server/scenarios { CommandResult, run_command }
import ./samples

fn with_tool(scene: fn()) {
  scenarios.run(main, autostart: false, files: [("small.json", samples.small_json)], scene)
}

test "a brief is read from a file or from standard input" with scenarios {
  with_tool(() => {
    from_file = run_command("small.json")
    expect from_file == CommandResult { stdout: "Goal: at most 1% reflected\n" }
    expect run_command("-", input: samples.small_json) == from_file
  })
}

test "a missing or invalid brief exits with 2" with scenarios {
  with_tool(() => {
    expect run_command("x")
      == CommandResult { exit_code: 2, stderr: "coating: \"x\": no such file or folder\n" }
    expect run_command("-", input: samples.small_json.replace("ZrO2", "MgF2"))
      == CommandResult { exit_code: 2, stderr: "coating: -: two materials are named MgF2\n" }
  })
}
