// The moves that have been planned in a tick, as the bits to flip in some blocks of heights.
import ./block { Block, block_size, load, store }

// A row's last block may run on into the next row, where it flips nothing.
pub type Flips { blocks: List<Block> = [], positions: List<Size> = [], count: Size = 0 }
  claim @count <= @positions.size, @blocks.size == @positions.size

pub fn Flips.new() -> Flips {
  claim result.is_empty()

  Flips {}
}

// The bits that all the moves flip in one height.
pub spec fn Flips.flip(self, at: Int) -> u8 { flip_by(@blocks, @positions, @count, at) }

pub spec fn Flips.is_empty(self) -> Bool {
  every at: Int { @flip(at) == 0 }
}

pub spec fn flipped(height: u8, flip: u8) -> u8 {
  opaque

  claim if flip == 0 { result == height }

  height ^ flip
}

proof fn flips_add_up(height: u8, first: u8, second: u8) {
  claim flipped(flipped(height, first), second) == flipped(height, flipped(first, second))
}

spec fn flip_by(blocks: [Block], positions: [Size], count: Int, at: Int) -> u8 {
  decreases count

  if count <= 0 or count > blocks.size or count > positions.size { return 0 }
  earlier = flip_by(blocks, positions, count - 1, at)
  k = at - positions[count - 1]
  if 0 <= k < block_size { flipped(earlier, blocks[count - 1][k]) } else { earlier }
}

// What's past the end of the list doesn't count.
proof fn spare_room_is_ignored(flips: Flips, before: Flips, count: Int) {
  require 0 <= count <= min(flips.positions.size, before.positions.size)
  require every i in 0..count {
    flips.blocks[i] == before.blocks[i] and flips.positions[i] == before.positions[i]
  }

  decreases count

  claim every at: Int {
    flip_by(flips.blocks, flips.positions, count, at)
      == flip_by(before.blocks, before.positions, count, at)
  }

  if count > 0 { spare_room_is_ignored(flips, before, count - 1) }
}

// Makes room for some more moves.
pub inline fn Flips.reserve(edit self, more: Size) {
  claim every at: Int { @flip(at) == (old self).flip(at) }

  if @count + more > @positions.size { @grow_to(@count + more) }
}

fn Flips.grow_to(edit self, size: Size) {
  claim every at: Int { @flip(at) == (old self).flip(at) }

  @blocks.grow_to(size, [0; block_size])
  @positions.grow_to(size, 0)
}

// Adds a block's move. One that moves no pin is listed too, since the next store would have to wait
// to find that out.
pub inline fn Flips.add(edit self, start: Size, from: Block, to: Block) {
  claim every at: Int {
    if start <= at < start + block_size and from[at - start] != to[at - start] {
      (old self).flip(at) != 0 or flipped(from[at - start], @flip(at)) == to[at - start]
    } else {
      @flip(at) == (old self).flip(at)
    }
  }

  @blocks[@count] = flip_block(from, to)
  @positions[@count] = start
  @count += 1
  proof spare_room_is_ignored(self, old self, @count - 1)
}

inline fn flip_block(heights: Block, flips: Block) -> Block {
  claim every k in 0..block_size { result[k] == flipped(heights[k], flips[k]) }

  var block = heights
  for k in 0..block_size { block[k] = heights[k] ^ flips[k] }
  block
}

// Makes all the moves, and forgets them.
pub inline fn Flips.make(edit self, edit heights: [u8]) {
  claim @is_empty()
  claim every at in 0..heights.size {
    heights[at] == flipped((old heights)[at], (old self).flip(at))
  }

  flips = @blocks[..@count]
  for move, start in @positions[..@count] {
    invariant every at in 0..heights.size {
      heights[at] == flipped((old heights)[at], flip_by(@blocks, @positions, move, at))
    }

    store(edit heights, start, flip_block(load(heights, start), flips[move]))
    prove every at in start..start + block_size {
      heights[at] == flipped((old heights)[at], flip_by(@blocks, @positions, move + 1, at))
    } by {
      flips_add_up(
        (old heights)[at],
        flip_by(@blocks, @positions, move, at),
        @blocks[move][at - start],
      )
    }
  }

  @count = 0
}
