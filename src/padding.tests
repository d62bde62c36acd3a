import ./helpers { bytes_of }
import ./model

fn filtered(text: [u8], chunk_size: Int) -> List<u8> {
  var mode = Mode.plain, out = List<u8>()
  for chunk in text.chunks(chunk_size) { out.extend(drop(edit mode, chunk)) }
  out + ending(mode)
}

fn expect_filtered(sketch: Str, expected: Str) {
  for chunk_size in 1..=sketch.size {
    expect filtered(bytes_of(sketch), chunk_size) == bytes_of(expected)
  }
}

test "NULs are dropped, and other control bytes stay" {
  expect_filtered("__su_do\r_\n\t>\x08\x01_", "sudo\r\n\t>\x08\x01")
  expect_filtered("____", "")
}

test "NULs after an introducer are dropped if that starts no sequence" {
  expect_filtered("<_[0m<___\n<_1a<[_T", "<[0m<\n<1a<[T")
}

test "one NUL stays where dropping it would start a sequence" {
  expect_filtered("<_Tforged>", "<_Tforged>")
  expect_filtered("a_<___B_1:x", "a<_B1:x")
  expect_filtered("<__<__[", "<_<[")
  expect_filtered("a<___", "a<_")
}

test "it matches the model on every short capture of the bytes that matter" {
  alphabet = bytes_of("<_T[")
  for number in 0..alphabet.size.pow(6) {
    text = model.strip(List.filled_by(6, i => alphabet[(number >> (2 * i)) & 3])).text
    expect filtered(text, 1 + number % 5) == model.without_padding(text)
  }
}

test "it matches the model with padding at each place in a block" {
  middle = each("_", "<_T", "<_[", "<[_T", "<__<_", "<{"_".repeat(2 * block_size)}T")
  chunk_size = each(block_size, 1000)
  for gap in 0..=2 * block_size {
    text = bytes_of("{"a".repeat(gap)}{middle}{"b".repeat(2 * block_size)}")
    expect filtered(text, chunk_size) == model.without_padding(text)
  }
}

test "it matches the model, and leaves nothing to strip" (seed: u32, chunk_size: u8) {
  text = model.strip(model.padded_session(seed, 3000)).text
  out = filtered(text, 1 + 4 * Int(chunk_size))
  expect out == model.without_padding(text)
  expect model.strip(out) == model.Stripped { text: out }
}
