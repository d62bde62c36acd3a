// These tests run the real main on a simulated machine.
import server/scenarios { CommandResult, becomes_true, run_command, start_command }

const session = "\x1bTbuild\x07$ make\n\x1bC32\x07ok\x1bC0\x07\n"

fn with_tool(scene: fn()) {
  scenarios.run(main, autostart: false, files: [("session", session)], scene)
}

test "it strips a file, or standard input" with scenarios {
  with_tool(() => {
    stripped = CommandResult { stdout: "$ make\nok\n" }
    expect run_command("session") == stripped
    expect run_command("", input: session) == stripped
    expect run_command("-", input: session) == stripped
    expect run_command("") == CommandResult {}
  })
}

test "text is printed as it arrives, even around a sequence that's split" with scenarios {
  with_tool(() => {
    process = start_command("")
    process.type_text("one \x1bC3")
    expect becomes_true(1s, () => process.stdout() == "one ")
    process.type_text("1\x07two")
    process.close_input()
    expect process.wait_for_exit(1m) == 0
    expect process.stdout() == "one two"
  })
}

test "a file that can't be read ends it with 2" with scenarios {
  with_tool(() => {
    expect run_command("x")
      == CommandResult { exit_code: 2, stderr: "seqstrip: \"x\": no such file or folder\n" }
  })
}

test "a reader that goes away ends it quietly with 141" with scenarios {
  with_tool(() => {
    process = start_command("session")
    process.close_output()
    expect process.wait_for_exit(1m) == 141
    expect process.stderr() == ""
  })
}
