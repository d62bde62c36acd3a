// Control bytes are hard to read, so these tests write < for the introducer and > for the
// terminator.
fn capture(sketch: Str) -> List<u8> { sketch.bytes.replace("<", [0x1b]).replace(">", [0x07]) }

fn text_of(sketch: Str) -> List<u8> {
  var stripper = Stripper(), out = List<u8>()
  stripper.feed_bytewise(capture(sketch), edit out)
  out
}

test "sequences are removed, and the text around them is kept" {
  expect text_of("") == ""
  expect text_of("<C31>red<C> <M3;4>moved\r\n<Tcafé: ~>$ <z>") == "red moved\r\n$ "
}

test "a terminator or an introducer that's in no sequence is kept" {
  expect text_of("ding>") == capture("ding>")
  expect text_of("<[31mred<\n<>") == capture("<[31mred<\n<>")
}

test "a line break ends a sequence that has lost its terminator, and is kept" {
  expect text_of("a<C31\nb<Ttitle\r\nc") == "a\nb\r\nc"
}

test "an introducer ends a sequence that has lost its terminator, and starts another" {
  expect text_of("a<C31<M1;1>b") == "ab"
}

test "removing a sequence doesn't make a new one from the bytes around it" {
  expect text_of("<<C0>Thidden>") == capture("Thidden>")
}

test "a sequence that's cut off isn't text" {
  expect text_of(each("a<", "a<T", "a<Tsecret")) == "a"
}
