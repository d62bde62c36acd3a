// These tests run the real main on a simulated machine. They're in sections by subject: the command
// line, the text, the report, the list, NUL padding, failed reads and failed writes.
import system { FakeDisk, FakeEnv, FakeLog, FakeStdin, FakeStdout }
import unix { FakeStderr }
import server/scenarios { CommandResult, becomes_true, run_command, start_command, write_file }
import ./model
import ./output { WriteFailure }
import ./text_output { large_size, pipe_chunk_size }

const session = "\x1bTbuild\x07$ make\n\x1bC32\x07ok\x1bC0\x07\n"

fn with_tool(scene: fn()) {
  scenarios.run(main, autostart: false, files: [("session", session)], scene)
}

// Joins rows that are written with | between their fields.
fn table_of(lines: [Str]) -> Text { lines.map(line => line.replace("|", "\t") + "\n").join("") }

// The command line.

test "a file that's named is the capture, even if it's empty" with scenarios {
  with_tool(() => {
    write_file("empty.cap", "")
    expect run_command("-c empty.cap", input: "not the capture\n")
      == CommandResult { stderr: "cursor 0\ncolour 0\ntitle 0\nblob 0\nother 0\n" }
  })
}

test "after --, a word that looks like an option is a file's name" with scenarios {
  with_tool(() => {
    write_file("-c", "a\x1bC1\x07b\n")
    expect run_command("-- -c") == CommandResult { stdout: "ab\n" }
  })
}

test "a second file is refused" with scenarios {
  with_tool(() => {
    write_file("a.cap", "a\n")
    write_file("b.cap", "b\n")
    expect run_command("a.cap b.cap") == CommandResult {
      exit_code: 2,
      stderr: "seqstrip: too many arguments for [FILE]: expected at most 1 (see --help)\n",
    }
  })
}

test "--list refuses an unknown or empty word" with scenarios {
  with_tool(() => {
    message = "seqstrip: --list takes cursor, colour, title, blob, other, broken, cut or all"
    for (kinds, word) in [("title,color", "color"), ("title,", ""), ("", "")] {
      expect run_command("--list={kinds}", input: "\x1bTx\x07hi\n")
        == CommandResult { exit_code: 2, stderr: "{message}, and not \"{word}\" (see --help)\n" }
    }
  })
}

test "--drop-nul can't be used with --list" with scenarios {
  with_tool(() => {
    for arguments in ["--drop-nul --list all", "--list title --drop-nul"] {
      expect run_command(arguments, input: "a\x00\x1bTx\x07\n") == CommandResult {
        exit_code: 2,
        stderr: "seqstrip: --drop-nul can't be used with --list, which prints no text (see --help)\n",
      }
    }
  })
}

test "--help gives --drop-nul" with scenarios {
  with_tool(() => { expect run_command("--help").stdout.contains("--drop-nul") })
}

// The text.

test "it strips a file, or standard input" with scenarios {
  with_tool(() => {
    stripped = CommandResult { stdout: "$ make\nok\n" }
    expect run_command("session") == stripped
    expect run_command("", input: session) == stripped
    expect run_command("-", input: session) == stripped
    expect run_command("") == CommandResult {}
  })
}

test "text is printed as it arrives, even around a sequence that's split" with scenarios {
  with_tool(() => {
    process = start_command("")
    process.type_text("one \x1bC3")
    expect becomes_true(1s, () => process.stdout() == "one ")
    process.type_text("1\x07two")
    process.close_input()
    expect process.wait_for_exit(1m) == 0
    expect process.stdout() == "one two"
  })
}

// The report.

test "--counts reports each class, apart from the text" with scenarios {
  with_tool(() => {
    expect run_command("--counts session") == CommandResult {
      stdout: "$ make\nok\n",
      stderr: "cursor 0\ncolour 2\ntitle 1\nblob 0\nother 0\n",
    }

    // A sequence in a payload isn't counted.
    expect run_command("-c", input: "\x1bM\x07\x1bB3:\x1bC\x07\x1bB0:\x1bm\x07")
      == CommandResult { stderr: "cursor 1\ncolour 0\ntitle 0\nblob 2\nother 1\n" }
  })
}

test "a capture that stays as it is gets its report, and no other message" with scenarios {
  with_tool(() => {
    write_file("still.cap", "\x1bTbuild\x07$ make \x1bC32\x07ok\n")
    expect run_command("--counts still.cap") == CommandResult {
      stdout: "$ make ok\n",
      stderr: "cursor 0\ncolour 1\ntitle 1\nblob 0\nother 0\n",
    }
  })
}

test "a sequence that's cut off is dropped and reported" with scenarios {
  with_tool(() => {
    message = "seqstrip: dropped a sequence cut off at the end:"
    expect run_command("", input: "ok\n\x1bB9:ab\x1b")
      == CommandResult { exit_code: 1, stdout: "ok\n", stderr: "{message} 7 bytes from offset 3\n" }
    expect run_command("", input: "\x1b")
      == CommandResult { exit_code: 1, stderr: "{message} 1 byte from offset 0\n" }
  })
}

test "broken sequences are dropped and reported" with scenarios {
  with_tool(() => {
    expect run_command("", input: "ab\x1bC3\x1bC0\x07c\x1bTtitle\nd") == CommandResult {
      exit_code: 1,
      stdout: "abc\nd",
      stderr: "seqstrip: dropped 2 broken sequences, the first at offset 2\n",
    }
  })
}

test "a length of 10^18 breaks its blob at the last digit" with scenarios {
  with_tool(() => {
    expect run_command("", input: "a\x1bB1000000000000000000:text\n") == CommandResult {
      exit_code: 1,
      stdout: "a0:text\n",
      stderr: "seqstrip: dropped 1 broken sequence, the first at offset 1\n",
    }
  })
}

test "an ANSI colour is text, but a doubled introducer is a broken sequence" with scenarios {
  with_tool(() => {
    expect run_command("", input: "\x1b[31mred\x07 \x1b\x1bC0\x07Thidden\x07\n") == CommandResult {
      exit_code: 1,
      stdout: "\x1b[31mred\x07 Thidden\x07\n",
      stderr: "seqstrip: dropped 1 broken sequence, the first at offset 10\n",
    }
  })
}

test "a damaged sequence isn't counted under its class" with scenarios {
  with_tool(() => {
    expect run_command("-c", input: "\x1bC3\x1bC").stderr.lines() == [
      "cursor 0",
      "colour 0",
      "title 0",
      "blob 0",
      "other 0",
      "seqstrip: dropped 1 broken sequence, the first at offset 0",
      "seqstrip: dropped a sequence cut off at the end: 2 bytes from offset 3",
    ]
  })
}

// The list.

test "--list prints a row for each removed piece, in place of the text" with scenarios {
  with_tool(() => {
    input = "\x1bTbuild\x07$ make \x1bC32\x07ok\x1bB3:abc\n\x1bM1;2\x07done\x1bZq\x07\n"
    expect run_command("--list all", input: input) == CommandResult {
      stdout: table_of([
        "0|8|1|1|title|build",
        "15|5|1|8|colour|32",
        "22|7|1|10|blob|abc",
        "30|6|2|1|cursor|1;2",
        "40|4|2|5|other|Zq",
      ]),
    }
  })
}

test "--list shows what damage took from a file" with scenarios {
  with_tool(() => {
    write_file("damaged", "$ ls\r\n\x1bC1\x07a.txt\r\n\x1bTroot@db$ rm -r /srv\r\n$ \x1bB9:ab\ncd")
    expect run_command("--list cut,broken damaged") == CommandResult {
      exit_code: 1,
      stdout: table_of(["17|21|3|1|broken|Troot@db$ rm -r /srv", `42|9|4|3|cut|B9:ab\x0acd`]),
      stderr: "seqstrip: dropped 1 broken sequence, the first at offset 17\n"
        + "seqstrip: dropped a sequence cut off at the end: 9 bytes from offset 42\n",
    }
  })
}

test "--list counts lines and columns in the text, and --counts has every class" with scenarios {
  with_tool(() => {
    input = "a\x1bB2:\n\nb\rc\x1bC\x07\x1bC7\x07\n\n\x1b[0m\x1bC0\x07"
    expect run_command("--list colour,colour --counts", input: input) == CommandResult {
      stdout: table_of(["10|3|1|5|colour|", "13|4|1|5|colour|7", "23|4|3|5|colour|0"]),
      stderr: "cursor 0\ncolour 3\ntitle 0\nblob 1\nother 0\n",
    }
  })
}

test "--list escapes content, and adds up its kinds if it's given twice" with scenarios {
  with_tool(() => {
    input = "\x1bTC:\\x\té ~\x7f\x07\x1bB004:\n\x1b\x07\r\x1bB0:"
    for arguments in ["--list title,blob", "--list title --list blob"] {
      expect run_command(arguments, input: input) == CommandResult {
        stdout: table_of([
          `0|13|1|1|title|C:\\x\x09\xc3\xa9 ~\x7f`,
          `13|10|1|1|blob|\x0a\x1b\x07\x0d`,
          "23|4|1|1|blob|",
        ]),
      }
    }
  })
}

test "--list shows the first 200 bytes of content" with scenarios {
  with_tool(() => {
    (a, b, c, d) = ("a".repeat(200), "b".repeat(200), "c".repeat(199), "d".repeat(800))
    expect run_command("--list all", input: "\x1bT{a}\x07\x1bZ{b}\x07\x1bB1000:{c}\t{d}")
      == CommandResult {
        stdout: table_of([
          "0|203|1|1|title|{a}",
          "203|203|1|1|other|Z{b[..199]}\\...",
          "406|1007|1|1|blob|{c}\\x09\\...",
        ]),
      }
  })
}

test "--list leaves the byte that breaks a sequence out of its row" with scenarios {
  with_tool(() => {
    expect run_command("--list title,all -", input: "\x1b\x1bM\x07\x1bB12x\x1bC3\x1bTt\x07y\x1b")
      == CommandResult {
        exit_code: 1,
        stdout: table_of([
          "0|1|1|1|broken|",
          "1|3|1|1|cursor|",
          "4|4|1|1|broken|B12",
          "9|3|1|2|broken|C3",
          "12|4|1|2|title|t",
          "17|1|1|3|cut|",
        ]),
        stderr: "seqstrip: dropped 3 broken sequences, the first at offset 0\n"
          + "seqstrip: dropped a sequence cut off at the end: 1 byte from offset 17\n",
      }
  })
}

test "--list shows a blob with leading zeros as whole, and one with no length as broken"
    with scenarios {
  with_tool(() => {
    input = "\x1bTone\r\n\x1bB0000000000000000000002:xyz\x1bB:q\n"
    expect run_command("--list all", input: input) == CommandResult {
      exit_code: 1,
      stdout: table_of(["0|5|1|1|broken|Tone", "7|27|2|1|blob|xy", "35|2|2|2|broken|B"]),
      stderr: "seqstrip: dropped 2 broken sequences, the first at offset 0\n",
    }
  })
}

test "--list shows a lower-case b or m as other" with scenarios {
  with_tool(() => {
    input = "\x1bb3:abc\x07x\x1bm\x07\x1bM\x07\x1bB1:\x07\n"
    expect run_command("--list other --list blob -c", input: input) == CommandResult {
      stdout: table_of(["0|8|1|1|other|b3:abc", "9|3|1|2|other|m", `15|5|1|2|blob|\x07`]),
      stderr: "cursor 1\ncolour 0\ntitle 0\nblob 1\nother 2\n",
    }
  })
}

test "--list reports damage that it doesn't list" with scenarios {
  with_tool(() => {
    expect run_command("--list title", input: "ok\x1bC31 lost\nnext\n") == CommandResult {
      exit_code: 1,
      stderr: "seqstrip: dropped 1 broken sequence, the first at offset 2\n",
    }
  })
}

test "--list prints a row as soon as its piece has ended" with scenarios {
  with_tool(() => {
    process = start_command("--list all")
    var rows = ""
    for (typed, row) in [
      ("a\x1bC1\x07", "1|4|1|2|colour|1"),
      ("\x1bB1:x", "5|5|1|2|blob|x"),
      ("\x1bTt\x1b", "10|3|1|2|broken|Tt"),
    ] {
      process.type_text(typed)
      rows.add(table_of([row]))
      expect becomes_true(1s, () => process.stdout() == rows)
    }

    process.close_input()
    expect process.wait_for_exit(1m) == 1
    expect process.stdout() == rows + table_of(["13|1|1|2|cut|"])
  })
}

test "--list shows a broken, a whole and a cut piece in the capture's order" with scenarios {
  with_tool(() => {
    expect run_command("--list all", input: "a\x1bTlost text\n\x1bC1\x07b\x1bTcut")
      == CommandResult {
        exit_code: 1,
        stdout: table_of(["1|11|1|2|broken|Tlost text", "13|4|2|1|colour|1", "18|5|2|2|cut|Tcut"]),
        stderr: "seqstrip: dropped 1 broken sequence, the first at offset 1\n"
          + "seqstrip: dropped a sequence cut off at the end: 5 bytes from offset 18\n",
      }
  })
}

test "--list shows a wrong length, or an ANSI ESC M before a bell, as whole" with scenarios {
  with_tool(() => {
    expect run_command("--list all", input: "a\x1bMkept?\x07b\n\x1bB13:abc$ rm -rf /\n")
      == CommandResult {
        stdout: table_of(["1|8|1|2|cursor|kept?", `11|18|2|1|blob|abc$ rm -rf /`]),
      }
  })
}

// NUL padding.

test "--drop-nul leaves padding out of the text, which otherwise keeps it" with scenarios {
  with_tool(() => {
    input = "login: \x00\x00\x00ann\r\x00\n\x1bC32\x07\x00\x00$ su\x00do ls\r\n"
    expect run_command("--drop-nul", input: input)
      == CommandResult { stdout: "login: ann\r\n$ sudo ls\r\n" }
    expect run_command("", input: input)
      == CommandResult { stdout: "login: \x00\x00\x00ann\r\x00\n\x00\x00$ su\x00do ls\r\n" }
    expect run_command("--drop-nul", input: "\x00\x00\x00\x00") == CommandResult {}
  })
}

test "--drop-nul keeps other control bytes" with scenarios {
  with_tool(() => {
    expect run_command("--drop-nul", input: "a\x08\x00\x07\t\x01\x00\x7f café\x00\r\n\x00\n\x00")
      == CommandResult { stdout: "a\x08\x07\t\x01\x7f café\r\n\n" }
  })
}

test "--drop-nul still takes a NUL for a parameter, or for part of a payload" with scenarios {
  with_tool(() => {
    write_file("serial.cap", "\x1bTa\x00b\x07\x1bB4:a\x00\x00bc\x00d\n")
    expect run_command("--counts --drop-nul serial.cap")
      == CommandResult { stdout: "cd\n", stderr: "cursor 0\ncolour 0\ntitle 1\nblob 1\nother 0\n" }
  })
}

test "--drop-nul reports damage at the capture's own offsets" with scenarios {
  with_tool(() => {
    expect run_command("--drop-nul -", input: "\x00\x00x\x1bB1\x002:ab\n") == CommandResult {
      exit_code: 1,
      stdout: "x2:ab\n",
      stderr: "seqstrip: dropped 1 broken sequence, the first at offset 3\n",
    }

    expect run_command("--drop-nul", input: "a\x00\x00b\x1bTx\x00\x00") == CommandResult {
      exit_code: 1,
      stdout: "ab",
      stderr: "seqstrip: dropped a sequence cut off at the end: 5 bytes from offset 4\n",
    }
  })
}

test "--drop-nul makes no sequence, even of text that's brought together" with scenarios {
  with_tool(() => {
    input = "\x1b\x00\x00Tforged\x07 \x1b\x00\x1bC1\x07B9: \x1b\x00[0m \x1b\x00\x00"
    expect run_command("--drop-nul", input: input)
      == CommandResult { stdout: "\x1b\x00Tforged\x07 \x1b\x00B9: \x1b[0m \x1b\x00" }
  })
}

test "--drop-nul keeps a NUL before a letter and at the end, but not before a [" with scenarios {
  with_tool(() => {
    expect run_command("--drop-nul", input: "\x1b\x00\x00[0m \x1b\x00\x1bC1\x07Tx \x1b\x00\x00")
      == CommandResult { stdout: "\x1b[0m \x1b\x00Tx \x1b\x00" }
  })
}

test "--drop-nul prints text as it arrives" with scenarios {
  with_tool(() => {
    process = start_command("--drop-nul")
    var text = ""
    for (typed, shown) in [("su\x00", "su"), ("do\x1b\x00", "do\x1b"), ("T\x1b\x00", "\x00T\x1b")] {
      process.type_text(typed)
      text.add(shown)
      expect becomes_true(1s, () => process.stdout() == text)
    }

    process.type_text("[")
    process.close_input()
    expect process.wait_for_exit(1m) == 0
    expect process.stdout() == text + "["
  })
}

test "--drop-nul leaves the one NUL that keeps a title out of the output" with scenarios {
  with_tool(() => {
    expect run_command("--drop-nul", input: "a\x1b\x00\x00Tx\x07\x00b\n")
      == CommandResult { stdout: "a\x1b\x00Tx\x07b\n" }
  })
}

// A capture that can't be read at all.

test "a file that can't be read ends it with 2" with scenarios {
  with_tool(() => {
    expect run_command("x")
      == CommandResult { exit_code: 2, stderr: "seqstrip: \"x\": no such file or folder\n" }
  })
}

test "a folder gets only its message, with no counts" with scenarios {
  with_tool(() => {
    write_file("logs/a.cap", "a\x1bC1\x07b\n")
    expect run_command("--counts logs")
      == CommandResult { exit_code: 2, stderr: "seqstrip: \"logs\": it's a folder\n" }
  })
}

// A read that fails partway.

// Gives this input in pieces of up to `piece_size` bytes, and then fails.
locked type FailingStdin { input: List<u8>, piece_size: Size = 1, at: Size = 0 }

FailingStdin is Stdin {
  fn read_into(edit self, edit into: [u8]) -> Stdin.read_into {
    piece = @input[@at..].first_items(min(@piece_size, into.size))
    if piece.is_empty() { return :failed(:other) }
    for i, byte in piece { into[i] = byte }
    @at += piece.size
    :ok(piece.size)
  }

  fn read(self, _max_bytes: Int) -> Stdin.read { panic("a Reader uses read_into") }
  fn open_file(self) -> Stdin.open_file { :stream }
  fn stat_file(self) -> Stdin.stat_file { :stream }
}

// Runs main with any providers of Stdin and files, which a scene doesn't allow. Its `stderr` is the
// report, and then the messages.
fn run_main(arguments: [Text]) -> CommandResult {
  with Env = FakeEnv { arguments, trusts_arguments: true },
      Stdout, Console = FakeStdout.new(),
      Stderr = FakeStderr.new(),
      Log = FakeLog.new() {
    exit_code = main()
    messages = Log.lines.map(line => line + "\n").join("")
    CommandResult {
      exit_code,
      stdout: Stdout.out.utf8_lossy(),
      stderr: Stderr.bytes.utf8_lossy() + messages,
    }
  }
}

const hung_up = "a\x1bTlost text\n\x1bC1\x07b\x1bTcut"
const stdin_failed = "seqstrip: \"standard input\": the system reported an error\n"

// Tries the options for each kind of output, and no options at all.
fn each_output() -> List<Text> {
  each("", "-c", "-c --drop-nul", "-c --list all", "--list cut").words().map(word => "{word}")
}

// What a run should give if a read fails, with this message, after these bytes.
fn as_whole_capture(options: [Text], bytes: [u8], message: Str) -> CommandResult {
  if bytes.is_empty() { return CommandResult { exit_code: 2, stderr: message } }
  whole = with Stdin = FakeStdin.new(bytes) { run_main(options) }
  CommandResult { ..whole, exit_code: 2, stderr: whole.stderr + message }
}

// A capture of at least this size, most of which is one blob, so that it has little text or list.
fn damaged_capture(seed: u32, size: Size) -> List<u8> {
  concat(["\x1bTlost\n\x1bB{size}:", List<u8>.filled(size, 'x'), model.padded_session(seed, 2000)])
}

test "a read that fails leaves the rows before it, and a cut row"
    with Stdin = FailingStdin { input: "a\x1bC1\x07\x1bTcut".bytes },
      Stdout, Console = FakeStdout.new() {
  expect print_whole_list(none, Kind.all).read_failure is not none
  expect Stdout.out == table_of(["1|4|1|2|colour|1", "5|5|1|2|cut|Tcut"])
}

test "with --drop-nul, a read that fails leaves the text before it, and no bare introducer"
    with Stdin = FailingStdin { input: "a\x00b\x1b\x00\x00".bytes },
      Stdout, Console = FakeStdout.new() {
  expect print_whole_text(none, true).read_failure is not none
  expect Stdout.out == "ab\x1b\x00"
}

test "the damage before a failed read is reported"
    with Stdin = FailingStdin { input: hung_up.bytes },
      Fs, Disk, FileInfo, FileControl = FakeDisk.new() {
  expect run_main(["--counts"]) == CommandResult {
    exit_code: 2,
    stdout: "a\nb",
    stderr: "cursor 0\ncolour 1\ntitle 0\nblob 0\nother 0\n"
      + "seqstrip: dropped 1 broken sequence, the first at offset 1\n"
      + "seqstrip: dropped a sequence cut off at the end: 5 bytes from offset 18\n"
      + stdin_failed,
  }
}

test "a failed read ends any capture there" (ingredients: List<model.Ingredient>, piece_size: u8)
    with Fs, Disk, FileInfo, FileControl = FakeDisk.new() {
  options = each_output()
  input = model.capture_of(ingredients)
  with Stdin = FailingStdin { input, piece_size: 1 + Int(piece_size) } {
    expect run_main(options) == as_whole_capture(options, input, stdin_failed)
  }
}

test "a failed read ends standard input there, once the cores have taken over"
    with Fs, Disk, FileInfo, FileControl = FakeDisk.new() {
  options = each_output()
  input = damaged_capture(1, large_size + 2 * pipe_chunk_size)
  with Stdin = FailingStdin { input, piece_size: 100_000 } {
    expect run_main(options) == as_whole_capture(options, input, stdin_failed)
  }
}

test "a failed read ends a file there, whichever read it is"
    with Fs, Disk, FileInfo, FileControl = FakeDisk.new(), Stdin = FakeStdin.new([]) {
  options = each_output()
  contents = damaged_capture(2, each(10_000, large_size))
  Fs.files["capture"] = contents
  Fs.failing_calls = [each(0..20)]
  got = run_main(options + ["capture"])
  Fs.failing_calls = []

  // The calls that are counted include those that aren't reads.
  failed = Disk.read_at_yielding.calls.first_where(call => call.result is :failed(_)) else return
  message = "seqstrip: \"capture\": the system reported an error\n"
  expect got == as_whole_capture(options, contents[..failed.args.at], message)
}

// A write that fails.

test "a reader that goes away ends it quietly with 141" with scenarios {
  with_tool(() => {
    process = start_command("session")
    process.close_output()
    expect process.wait_for_exit(1m) == 141
    expect process.stderr() == ""
  })
}

test "--list fails as the text does, for a missing file or a reader that has left" with scenarios {
  with_tool(() => {
    expect run_command("--list all x") == run_command("x")

    process = start_command("--list all session")
    process.close_output()
    expect process.wait_for_exit(1m) == 141
    expect process.stderr() == ""
  })
}

test "a report that can't be written after a failed read is a failed write"
    with Stdin = FailingStdin { input: hung_up.bytes },
      Stdout, Console = FakeStdout.new(),
      Stderr = FakeStderr { fails: true } {
  options = Options { file: none, counts: false, drop_nul: false, list: [] }
  expect run(options, none) fails WriteFailure { .. }
}
