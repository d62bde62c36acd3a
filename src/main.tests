// These tests run the real main on a simulated machine.
import server/scenarios { CommandResult, becomes_true, run_command, start_command }

const session = "\x1bTbuild\x07$ make\n\x1bC32\x07ok\x1bC0\x07\n"

fn with_tool(scene: fn()) {
  scenarios.run(main, autostart: false, files: [("session", session)], scene)
}

test "it strips a file, or standard input" with scenarios {
  with_tool(() => {
    stripped = CommandResult { stdout: "$ make\nok\n" }
    expect run_command("session") == stripped
    expect run_command("", input: session) == stripped
    expect run_command("-", input: session) == stripped
    expect run_command("") == CommandResult {}
  })
}

test "text is printed as it arrives, even around a sequence that's split" with scenarios {
  with_tool(() => {
    process = start_command("")
    process.type_text("one \x1bC3")
    expect becomes_true(1s, () => process.stdout() == "one ")
    process.type_text("1\x07two")
    process.close_input()
    expect process.wait_for_exit(1m) == 0
    expect process.stdout() == "one two"
  })
}

test "--counts reports each class, apart from the text" with scenarios {
  with_tool(() => {
    expect run_command("--counts session") == CommandResult {
      stdout: "$ make\nok\n",
      stderr: "cursor 0\ncolour 2\ntitle 1\nblob 0\nother 0\n",
    }

    // A sequence in a payload isn't counted.
    expect run_command("-c", input: "\x1bM\x07\x1bB3:\x1bC\x07\x1bB0:\x1bm\x07")
      == CommandResult { stderr: "cursor 1\ncolour 0\ntitle 0\nblob 2\nother 1\n" }
  })
}

test "a sequence that's cut off is dropped and reported" with scenarios {
  with_tool(() => {
    message = "seqstrip: dropped a sequence cut off at the end:"
    expect run_command("", input: "ok\n\x1bB9:ab\x1b")
      == CommandResult { exit_code: 1, stdout: "ok\n", stderr: "{message} 7 bytes from offset 3\n" }
    expect run_command("", input: "\x1b")
      == CommandResult { exit_code: 1, stderr: "{message} 1 byte from offset 0\n" }
  })
}

test "broken sequences are dropped and reported" with scenarios {
  with_tool(() => {
    expect run_command("", input: "ab\x1bC3\x1bC0\x07c\x1bTtitle\nd") == CommandResult {
      exit_code: 1,
      stdout: "abc\nd",
      stderr: "seqstrip: dropped 2 broken sequences, the first at offset 2\n",
    }
  })
}

test "a damaged sequence isn't counted under its class" with scenarios {
  with_tool(() => {
    expect run_command("-c", input: "\x1bC3\x1bC").stderr.lines() == [
      "cursor 0",
      "colour 0",
      "title 0",
      "blob 0",
      "other 0",
      "seqstrip: dropped 1 broken sequence, the first at offset 0",
      "seqstrip: dropped a sequence cut off at the end: 2 bytes from offset 3",
    ]
  })
}

test "a file that can't be read ends it with 2" with scenarios {
  with_tool(() => {
    expect run_command("x")
      == CommandResult { exit_code: 2, stderr: "seqstrip: \"x\": no such file or folder\n" }
  })
}

test "a reader that goes away ends it quietly with 141" with scenarios {
  with_tool(() => {
    process = start_command("session")
    process.close_output()
    expect process.wait_for_exit(1m) == 141
    expect process.stderr() == ""
  })
}
