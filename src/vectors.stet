// Looks at a block of 64 bytes at once. A mask has a bit for each byte of a block.
import masks

pub const block_size = 64

pub type Block = [u8; block_size]

pub inline fn block_at(bytes: [u8], at: Size) -> Block {
  proved require at + block_size <= bytes.size
  claim every k in 0..block_size { result[k] == bytes[at + k] }

  var block = [u8(0); block_size]
  for k in 0..block_size { block[k] = bytes[at + k] }
  block
}

pub inline fn mask_of(block: Block, byte: u8) -> u64 {
  claim every k in 0..block_size { has_bit(result, k) == (block[k] == byte) }

  masks.bitmask_x64(k => block[k] == byte)
}
