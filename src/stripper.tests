import ./helpers { bytes_of, feed_in_chunks }
import ./model

fn text_of(sketch: Str) -> List<u8> {
  var stripper = Stripper(), out = List<u8>()
  stripper.feed(bytes_of(sketch), edit out)
  out
}

test "sequences are removed, and the text around them is kept" {
  expect text_of("") == ""
  expect text_of("<C31>red<C> <M3;4>moved\r\n<Tcafé: ~>$ <z>") == "red moved\r\n$ "
}

test "a terminator or an introducer that's in no sequence is kept" {
  expect text_of("ding>") == bytes_of("ding>")
  expect text_of("<[31mred<\n<>") == bytes_of("<[31mred<\n<>")
}

test "a line break ends a sequence that has lost its terminator, and is kept" {
  expect text_of("a<C31\nb<Ttitle\r\nc") == "a\nb\r\nc"
}

test "an introducer ends a sequence that has lost its terminator, and starts another" {
  expect text_of("a<C31<M1;1>b") == "ab"
}

test "removing a sequence doesn't make a new one from the bytes around it" {
  expect text_of("<<C0>Thidden>") == bytes_of("Thidden>")
}

test "a blob's payload is removed, whatever it holds" {
  expect text_of("a<B5:hellob") == "ab"
  expect text_of("a<B10:<C1>\r\n<B9:b") == "ab"
  expect text_of("a<B0:b<B002:xyc") == "abc"
}

test "a byte that can't be in a blob's length ends the blob, and is kept" {
  expect text_of("a<B:b") == "a:b"
  expect text_of("a<B12x:b") == "ax:b"
  expect text_of("a<B-1:b") == "a-1:b"
  expect text_of("a<B12<C0>b") == "ab"
}

test "a blob's length has up to 18 digits, apart from leading zeros" {
  expect text_of("a<B00{"9".repeat(18)}:payload") == "a"
  expect text_of("a<B1{"0".repeat(18)}:text") == "a0:text"
}

test "a sequence that's cut off isn't text" {
  expect text_of(each("a<", "a<T", "a<Tsecret", "a<B", "a<B7", "a<B7:", "a<B7:secret")) == "a"
}

fn expect_as_model(input: [u8], chunk_sizes: [u8]) {
  var stripper = Stripper(), out = List<u8>()
  feed_in_chunks(input, chunk_sizes, chunk => stripper.feed(chunk, edit out))
  model.expect_stripped(input, stripper, out)
}

test "it matches the model, in any chunks" (
  ingredients: List<model.Ingredient>,
  chunk_sizes: List<u8>,
) {
  expect_as_model(model.capture_of(ingredients), chunk_sizes)
}

test "it matches the model on every short capture of the bytes that matter" {
  alphabet = bytes_of("<>BC01:\n")
  for number in 0..alphabet.size.pow(5) {
    expect_as_model(List.filled_by(5, i => alphabet[(number >> (3 * i)) & 7]), [])
  }
}

test "it matches the model wherever a capture is split and wherever it ends" {
  input = bytes_of("a<C31>b\r\n<B12:<Tpayload>\n<<[<Tlost\n<B1x<B0:<M>z")
  for end in 0..=input.size {
    for split in 0..=end { expect_as_model(input[..end], [u8(split)]) }
  }
}

test "it matches the model with each kind of sequence at each place in a block" {
  middle = each(
    "<C1>",
    "<M>",
    "<z>",
    "<[",
    "<<M>",
    "<T\n",
    "<C\r",
    "<M<C>",
    "<C<B0:",
    "<B2:<>",
    ">",
    "<C\t>",
    "<>",
    "<T{"t".repeat(61)}>",
    "<C{"1".repeat(200)}>",
    "<M{"1".repeat(200)}\n",
  )
  for gap in 0..=2 * block_size {
    expect_as_model(bytes_of("<C>{"a".repeat(gap)}{middle}<M>{"b".repeat(2 * block_size)}"), [])
  }
}

test "it matches the model with any byte after an introducer, or in parameters" {
  padding = "a".repeat(block_size)
  for byte in 0..256 {
    expect_as_model(concat(["\x1b", [u8(byte)], "1\x07", padding]), [])
    expect_as_model(concat(["\x1bC", [u8(byte)], "1\x07", padding]), [])
  }
}

test "it matches the model where a long stretch of text or parameters starts and ends" {
  (opening, closing) = each(("", "<C>"), ("<T", ">"), ("<M", "\n"), ("<M", ""))
  for size in 2 * stretch_size - block_size..=2 * stretch_size + 2 * block_size {
    expect_as_model(bytes_of("a{opening}{"b".repeat(size)}{closing}{"c".repeat(block_size)}"), [])
  }
}

test "it matches the model on sessions" (seed: u32, chunk_sizes: List<u8>) {
  expect_as_model(model.session(seed, 3000), chunk_sizes)
}

test "blocks are stripped up to a blob, without the state machine's help" {
  input = bytes_of("{"<M1;2><C31>ab\r\n<Tt>><[<z>".repeat(20)}<B0:{"a".repeat(block_size)}")
  var buffer = List<u8>.filled(margin, 0) + input
  expect strip_blocks(edit buffer, margin, 0)
    == Taken { size: 500, text_size: 140, removed_by_class: [20, 20, 20, 0, 20] }
}

fn expect_as_model_with_guesses(input: [u8], chunk_size: Int, known_payload: Size) {
  var stripper = Stripper(), out = List<u8>()
  for chunk in input.chunks(chunk_size) { stripper.feed_with_guess(chunk, edit out, known_payload) }
  model.expect_stripped(input, stripper, out)
}

test "guessing matches the model on sessions" (seed: u32, chunk_size: u8, known_payload: u8) {
  expect_as_model_with_guesses(model.session(seed, 6000), 1 + 8 * Int(chunk_size), known_payload)
}

test "guessing matches the model whatever the chunk starts and ends in" {
  opening = each("", "<", "<T", "<B", "<B0", "<B9:", "<B900:", "<B9999:", "<M\n")
  ending = each("", "<", "<T", "<B7:", "<M\n<C\n")
  first = each("", "[", "1:", "<")
  filler = "text<C1>".repeat(100)
  input = bytes_of("{opening.pad_start(1000)}{first}{filler}{ending}")
  expect_as_model_with_guesses(input, 1000, each(0, 9, 1000))
}

test "a guess starts soon after a payload of arbitrary bytes" {
  payload = List.filled_by(5000, i => u8(i * 7 % 256))
  start = likely_boundary(concat([payload, "a line of text\n".repeat(100)]))
  expect payload.size < start < payload.size + 3 * sample_size
}
