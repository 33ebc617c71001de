// These tests run the real main on a simulated machine.
import server/scenarios { CommandResult, becomes_true, run_command, start_command }

fn with_tool(scene: fn()) {
  scenarios.run(
    main,
    autostart: false,
    files: [("good", "ok = OK\n"), ("bad", "no key\nok = OK\nkey")],
    scene,
  )
}

test "a catalog comes from a file or standard input" with scenarios {
  with_tool(() => {
    expected = CommandResult { stdout: "ok = [ÖĶ~~]\n" }
    expect run_command("good") == expected
    expect run_command("", input: "ok = OK\n") == expected
    expect run_command("-", input: "ok = OK\n") == expected
  })
}

test "malformed lines are reported, and the whole catalog is still written" with scenarios {
  with_tool(() => {
    expect run_command("bad") == CommandResult {
      exit_code: 1,
      stdout: "no key\nok = [ÖĶ~~]\nkey",
      stderr: "bad:1:4: expected '=' after the key\nbad:3:4: expected '=' after the key\n",
    }

    expect run_command("", input: "=").stderr == "-:1:1: expected a key\n"
  })
}

test "a missing file or a wrong command line exits with 2" with scenarios {
  with_tool(() => {
    expect run_command("x")
      == CommandResult { exit_code: 2, stderr: "pseudoloc: \"x\": no such file or folder\n" }
    expect run_command("good bad").exit_code == 2
    expect run_command("--help").stdout.contains("usage")
  })
}

test "output and reports don't wait for the end of the input" with scenarios {
  with_tool(() => {
    process = start_command("")
    process.type_text("=\nok = O")
    expect becomes_true(1s, () => process.stdout() == "=\nok = [Ö")
    expect becomes_true(1s, () => process.stderr() == "-:1:1: expected a key\n")
    process.close_input()
    expect process.wait_for_exit(1s) == 1
  })
}

test "a reader that goes away ends the tool with 141" with scenarios {
  with_tool(() => {
    process = start_command("good")
    process.close_output()
    expect process.wait_for_exit(1m) == 141
  })
}
