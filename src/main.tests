// These tests run the real main on a simulated machine.
import server/scenarios { CommandResult, run_command }
import ./samples

const line_a = `[{"name": "Line A", "layers": [{"material": "MgF2", "nm": 80}]}]`

fn with_tool(scene: fn()) {
  files = [("small.json", samples.small_json.bytes), ("stacks.json", line_a.bytes)]
  scenarios.run(main, autostart: false, files: files, scene)
}

test "a brief is read from a file or from standard input" with scenarios {
  with_tool(() => {
    from_file = run_command("small.json")
    expect from_file.exit_code == 0 and from_file.stderr == ""
    expect from_file.stdout.contains("#1 PASS: 2 layers") and from_file.stdout.contains("#3 FAIL")
    expect run_command("-", input: samples.small_json) == from_file
  })
}

test "a missing or invalid brief exits with 2" with scenarios {
  with_tool(() => {
    expect run_command("x")
      == CommandResult { exit_code: 2, stderr: "coating: \"x\": no such file or folder\n" }
    expect run_command("-", input: samples.small_json.replace("ZrO2", "MgF2"))
      == CommandResult { exit_code: 2, stderr: "coating: -: two materials are named MgF2\n" }
  })
}

test "over 12 layers are refused, even if a shallow stack would pass" with scenarios {
  too_deep = samples.small_json.replace(`layers": 2`, each(`layers": 13`, `layers": 1000`))
  with_tool(() => {
    expect run_command("-", input: too_deep)
      == CommandResult { exit_code: 2, stderr: "coating: -: \"max_layers\": must be 1 to 12\n" }
  })
}

test "when nothing passes, the best stacks are still shown, and it exits with 1" with scenarios {
  with_tool(() => {
    strict = samples.small_json.replace(`percent": 1`, `percent": 0.01`)
    ran = run_command("--top 1 -", input: strict)
    expect ran.exit_code == 1 and ran.stdout.contains("#1 FAIL") and not ran.stdout.contains("#2")
    expect ran.stdout.ends_with("Passed: 0 of 4 stacks found.\n")
  })
}

test "when every calculation breaks down, no figure is shown" with scenarios {
  with_tool(() => {
    ran = run_command("-", input: samples.small_json.replace("1.52", "1e200"))
    expect ran.exit_code == 1 and not ran.stdout.contains("Bare") and not ran.stdout.contains("#")
    expect ran.stdout.contains("Passed: 0 of 0 stacks found.\nRejected: ")
  })
}

test "a bad option exits with 2" with scenarios {
  with_tool(() => { expect run_command("--top 0 small.json").exit_code == 2 })
}

test "a report that can't be written exits with 3" with scenarios {
  with_tool(() => {
    process = scenarios.start_command(each("small.json", "--stacks stacks.json small.json"))
    process.close_output()
    expect process.wait_for_exit(10m) == 3
  })
}

test "stacks are read from a file or from standard input, and replace the search" with scenarios {
  with_tool(() => {
    from_file = run_command("--stacks stacks.json small.json")
    expect from_file.exit_code == 1 and from_file.stderr == ""
    expect from_file.stdout.ends_with("\nPassed: 0 of 1 stack given.\n")
    expect run_command("--stacks - small.json", input: line_a) == from_file
    expect run_command("--stacks stacks.json -", input: samples.small_json) == from_file
  })
}

test "missing or invalid stacks exit with 2" with scenarios {
  with_tool(() => {
    expect run_command("--stacks x small.json")
      == CommandResult { exit_code: 2, stderr: "coating: \"x\": no such file or folder\n" }
    expect run_command("--stacks - small.json", input: line_a.replace("MgF2", "Au"))
      == CommandResult {
        exit_code: 2,
        stderr: "coating: -: stack \"Line A\", layer 1: the brief has no material named Au\n",
      }

    expect run_command("--stacks - -", input: samples.small_json) == CommandResult {
      exit_code: 2,
      stderr: "coating: BRIEF and --stacks can't both be standard input (see --help)\n",
    }
  })
}

test "when every given stack is rejected, they're named, and it exits with 1" with scenarios {
  with_tool(() => {
    ran = run_command("--stacks stacks.json -", input: samples.small_json.replace("1.52", "1e200"))
    expect ran.exit_code == 1
      and ran.stdout.lines()[1..]
        == ["", "Passed: 0 of 1 stack given.", "Rejected: Line A created light or overflowed."]
  })
}

test "--retune needs --stacks, and a number above 0 with at most three decimals" with scenarios {
  with_tool(() => {
    expect run_command("--retune 5 small.json")
      == CommandResult { exit_code: 2, stderr: "coating: --retune needs --stacks (see --help)\n" }
    for nm in ["0", "-5", "0.0001", "5.0005", "5nm", "nan", "inf"] {
      ran = run_command("--stacks stacks.json --retune {nm} small.json")
      expect ran.exit_code == 2 and ran.stdout == "" and ran.stderr.starts_with("coating: --retune")
    }

    expect run_command("--stacks stacks.json --retune 0.001 small.json").stdout
      .contains("(MgF2)\n  Before retuning:          80 nm, 2.303% at worst\n\nPassed")
  })
}

test "a second --stacks is refused, though the first file's stack would pass" with scenarios {
  with_tool(() => {
    passing = `[{"name": "B", "layers": [{"material": "MgF2", "nm": 100}]}]`
    scenarios.write_file("first.json", passing)
    lenient = samples.small_json.replace(`percent": 1`, `percent": 2`)
    expect run_command("--stacks first.json -", input: lenient).exit_code == 0
    expect run_command("--stacks first.json --stacks stacks.json -", input: lenient)
      == CommandResult {
        exit_code: 2,
        stderr: "coating: --stacks can only be given once (see --help)\n",
      }
  })
}

type Source = file | missing_file | stdin
data Mention { source: Source, is_joined: Bool, follows_brief: Bool }

test "stacks are only reported on if no file of them was left out" (mentions: List<Mention>)
    with scenarios {
  var command = "small.json"
  for mention in mentions {
    name = match mention.source {
      :file => "stacks.json"
      :missing_file => "x"
      :stdin => "-"
    }

    option = if mention.is_joined { "--stacks={name}" } else { "--stacks {name}" }
    command = if mention.follows_brief { "{command} {option}" } else { "{option} {command}" }
  }

  with_tool(() => {
    ran = run_command(command, input: line_a)
    if mentions.size > 1 {
      expect ran.exit_code == 2 and ran.stdout == "" and ran.stderr.contains("--stacks")
    } else {
      expect ran.stdout.contains("(Line A)") == mentions.any(each => each.source != :missing_file)
    }
  })
}

test "after --, a name like --stacks is the brief's" with scenarios {
  with_tool(() => {
    scenarios.write_file("--stacks", samples.small_json)
    expect run_command("--stacks stacks.json -- --stacks")
      == run_command("--stacks stacks.json small.json")
  })
}

test "any other option may be repeated, and the last one counts" with scenarios {
  with_tool(() => {
    expect run_command("--top 3 --seed 1 --top 1 --seed 2 small.json")
      == run_command("--top 1 --seed 2 small.json")
    expect run_command("--stacks stacks.json --retune 5 --retune 10 small.json")
      == run_command("--stacks stacks.json --retune 10 small.json")
  })
}
