// A block is 64 pins of a row, which are worked on at once. A mask has a bit for each of them.

pub const block_size = 64

pub type Block = [u8; block_size]

pub inline fn load(bytes: [u8], at: Int) -> Block {
  claim 0 <= at <= bytes.size - block_size
  claim every k in 0..block_size { result[k] == bytes[at + k] }

  part = bytes[at..][..block_size]
  var block = [u8(0); block_size]
  for k in 0..block_size { block[k] = part[k] }
  block
}

pub inline fn store(edit bytes: [u8], at: Int, block: Block) {
  claim 0 <= at <= bytes.size - block_size
  claim every i in 0..bytes.size {
    bytes[i] == if at <= i < at + block_size { block[i - at] } else { (old bytes)[i] }
  }

  edit part = bytes[at..][..block_size]
  for k in 0..block_size { part[k] = block[k] }
}

// The mask of the pins at which two blocks differ.
pub inline fn differences(a: Block, b: Block) -> u64 {
  claim every k in 0..block_size { has_bit(result, k) == (a[k] != b[k]) }
  claim (result == 0) == (a == b)

  var mask: u64 = 0
  for k in 0..block_size {
    mask |= if a[k] != b[k] { u64(1) << k } else { 0 }
  }

  mask
}

// The mask of the positions that are less than a number, which may be outside the block.
pub inline fn bits_below(end: Int) -> u64 {
  claim every k in 0..64 { has_bit(result, k) == (k < end) }

  all_if(end > 0) >> (64 - end.clamp(1, 64))
}

// A number's bit in its own word of a long mask.
pub inline fn bit_for(number: Int) -> u64 { u64(1) << (number & 63) }

// Whether a long mask has a row's bit.
pub spec fn has_row(masks: [u64], y: Int) -> Bool {
  0 <= y < 64 * masks.size and has_bit(masks[y / 64], y % 64)
}

// One word of a long mask, with the bits on either side of each set bit added.
pub inline fn widened(word_count: Size, position: Int, word_at: fn(Int) -> u64) -> u64 {
  word = word_at(position)
  before = if position > 0 { word_at(position - 1) >> 63 } else { 0 }
  after = if position + 1 < word_count { word_at(position + 1) <<% 63 } else { 0 }
  word | (word <<% 1) | (word >> 1) | before | after
}

pub inline fn each_bit(mask: u64, visit: fn(Int)) {
  var rest = mask
  while rest != 0 {
    visit(rest.trailing_zeros())
    rest &= rest - 1
  }
}

// Takes the pins in the mask from the first block, and the rest from the second.
pub inline fn blend(mask: u64, chosen: Block, others: Block) -> Block {
  claim every k in 0..block_size {
    result[k] == if has_bit(mask, k) { chosen[k] } else { others[k] }
  }

  var block = others
  for k in 0..block_size {
    block[k] = if (mask >> k) & 1 != 0 { chosen[k] } else { others[k] }
  }

  block
}

pub inline fn all_if(condition: Bool) -> u64 { 0 -% u64(condition) }

// One step of a loop over a mask's bits.
pub proof fn lowest_bit(mask: u64) {
  require mask != 0

  spec (lowest, rest) = (mask.trailing_zeros(), mask & (mask - 1))

  claim 0 <= lowest < 64, has_bit(mask, lowest), rest.count_ones() == mask.count_ones() - 1
  claim every k in 0..64 { has_bit(mask, k) == (k == lowest or has_bit(rest, k)) }
  claim every k in 0..64 {
    if has_bit(rest, k) { k > lowest }
  }
}

// One step of a loop that builds a mask.
pub proof fn one_more_bit(mask: u64, bit: Int, is_set: Bool) {
  require 0 <= bit < 64

  spec next = mask | (u64(is_set) << bit)

  claim every k in 0..64 {
    has_bit(next, k) == (has_bit(mask, k) or (is_set and k == bit))
  }

  claim next.count_ones() == mask.count_ones() + Int(is_set and not has_bit(mask, bit))
  claim (next != 0) == (mask != 0 or is_set)
}
