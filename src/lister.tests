import ./helpers { bytes_of, feed_in_chunks }
import ./model

// Returns the list, and checks what would be reported with it.
fn list(input: [u8], kinds: [Kind], chunk_sizes: [u8]) -> Text {
  var lister = Lister(kinds), out = ""
  feed_in_chunks(input, chunk_sizes, chunk => lister.feed(chunk, edit out))
  lister.finish(edit out)
  model.expect_counts_and_offsets(input, lister.stripper)
  out
}

fn rows_of(sketch: Str) -> Text { list(bytes_of(sketch), Kind.all, []).replace("\t", " ") }

fn expect_as_model(input: [u8], chunk_sizes: [u8], kinds: [Kind] = Kind.all) {
  expect list(input, kinds, chunk_sizes) == model.list(input, kinds.map(kind => kind.name))
}

test "an introducer that's text takes up a column, and a line feed after it begins a line" {
  expect rows_of("<[<M>\r<\n<C>") == "2 3 1 3 cursor \n8 3 2 1 colour \n"
}

test "a broken sequence stands before the byte that breaks it" {
  expect rows_of("a<Tlost\n<B1x<M>")
    == "1 6 1 2 broken Tlost\n8 3 2 1 broken B1\n12 3 2 2 cursor \n"
}

test "a blob shows its payload however long its length is, and a cut one shows its length" {
  zeros = "0".repeat(300)
  expect rows_of("<B{zeros}2::a") == "0 306 1 1 blob :a\n"
  expect rows_of("<B{zeros}3::a") == "0 306 1 1 cut B{zeros[..199]}\\...\n"
}

test "it matches the model, for any kinds and chunks" (
  ingredients: List<model.Ingredient>,
  chunk_sizes: List<u8>,
  kinds: List<Kind>,
) {
  expect_as_model(model.capture_of(ingredients), chunk_sizes, kinds)
}

test "it matches the model on sessions" (seed: u32, chunk_sizes: List<u8>) {
  expect_as_model(model.session(seed, 3000), chunk_sizes)
}

test "it matches the model on every short capture of the bytes that matter" {
  alphabet = bytes_of("<>BC01:\n")
  for number in 0..alphabet.size.pow(5) {
    expect_as_model(List.filled_by(5, i => alphabet[(number >> (3 * i)) & 7]), [])
  }
}

test "it matches the model wherever a capture is split and wherever it ends" {
  input = bytes_of("a<C31>b\r\n<B12:<Tpayload>\n<<[<\n<Tlost\n<B1x<B0:<z1>z")
  for end in 0..=input.size {
    for split in 0..=end { expect_as_model(input[..end], [u8(split)]) }
  }
}

test "it matches the model where each kind's content gets too long to show" {
  for size in 190..=205 {
    filler = "123456789".repeat(30)[..size]
    for sketch in ["<T{filler}>", "<z{filler}>", "<M{filler}\n", "<B{size}:{filler}"] {
      input = bytes_of("{sketch}<C1>{sketch}")
      for split in 195..=210 { expect_as_model(input, [u8(split)]) }
      expect_as_model(input[..input.size - 1], [])
    }
  }
}

test "it keeps only the start of a long piece" {
  var lister = Lister(Kind.all), out = ""
  lister.feed(bytes_of(each("<T", "<B", "<B99999:") + "0".repeat(10_000)), edit out)
  expect lister.head.size + lister.payload.size < 500
}
