// The moves that have been planned in a tick, as the bits to flip in some blocks of heights.
import ./block { Block, block_size, load, store }

// A row's last block may run on into the next row, where it flips nothing.
pub type Moves { flips: List<Block> = [], positions: List<Size> = [], count: Size = 0 }
  claim @count <= @positions.size, @flips.size == @positions.size

pub fn Moves.new() -> Moves {
  claim result.is_empty()

  Moves {}
}

// The bits that all the moves flip in one height.
pub spec fn Moves.flip(self, at: Int) -> u8 { flip_by(@flips, @positions, @count, at) }

pub spec fn Moves.is_empty(self) -> Bool {
  every at: Int { @flip(at) == 0 }
}

pub spec fn flipped(height: u8, flip: u8) -> u8 {
  opaque

  claim if flip == 0 { result == height }

  height ^ flip
}

proof fn flips_add_up(height: u8, first: u8, second: u8) {
  claim flipped(flipped(height, first), second) == flipped(height, flipped(first, second))
}

spec fn flip_by(flips: [Block], positions: [Size], count: Int, at: Int) -> u8 {
  decreases count

  if count <= 0 or count > flips.size or count > positions.size { return 0 }
  earlier = flip_by(flips, positions, count - 1, at)
  k = at - positions[count - 1]
  if 0 <= k < block_size { flipped(earlier, flips[count - 1][k]) } else { earlier }
}

// What's past the end of the list doesn't count.
proof fn spare_room_is_ignored(moves: Moves, before: Moves, count: Int) {
  require 0 <= count <= min(moves.positions.size, before.positions.size)
  require every i in 0..count {
    moves.flips[i] == before.flips[i] and moves.positions[i] == before.positions[i]
  }

  decreases count

  claim every at: Int {
    flip_by(moves.flips, moves.positions, count, at)
      == flip_by(before.flips, before.positions, count, at)
  }

  if count > 0 { spare_room_is_ignored(moves, before, count - 1) }
}

// Makes room for some more moves.
pub inline fn Moves.reserve(edit self, more: Size) {
  claim every at: Int { @flip(at) == (old self).flip(at) }

  if @count + more > @positions.size { @grow_to(@count + more) }
}

fn Moves.grow_to(edit self, size: Size) {
  claim every at: Int { @flip(at) == (old self).flip(at) }

  @flips.grow_to(size, [0; block_size])
  @positions.grow_to(size, 0)
}

// Adds a block's move. One that moves no pin is listed too, since the next store would have to wait
// to find that out.
pub inline fn Moves.add(edit self, start: Size, from: Block, to: Block) {
  claim every at: Int {
    if start <= at < start + block_size and from[at - start] != to[at - start] {
      (old self).flip(at) != 0 or flipped(from[at - start], @flip(at)) == to[at - start]
    } else {
      @flip(at) == (old self).flip(at)
    }
  }

  @flips[@count] = flip_block(from, to)
  @positions[@count] = start
  @count += 1
  proof spare_room_is_ignored(self, old self, @count - 1)
}

inline fn flip_block(heights: Block, flips: Block) -> Block {
  claim every k in 0..block_size { result[k] == flipped(heights[k], flips[k]) }

  var block = heights
  for k in 0..block_size { block[k] = heights[k] ^ flips[k] }
  block
}

// Makes all the moves, and forgets them.
pub inline fn Moves.make(edit self, edit heights: [u8]) {
  claim @is_empty()
  claim every at in 0..heights.size {
    heights[at] == flipped((old heights)[at], (old self).flip(at))
  }

  flips = @flips[..@count]
  for move, start in @positions[..@count] {
    invariant every at in 0..heights.size {
      heights[at] == flipped((old heights)[at], flip_by(@flips, @positions, move, at))
    }

    store(edit heights, start, flip_block(load(heights, start), flips[move]))
    prove every at in start..start + block_size {
      heights[at] == flipped((old heights)[at], flip_by(@flips, @positions, move + 1, at))
    } by {
      flips_add_up(
        (old heights)[at],
        flip_by(@flips, @positions, move, at),
        @flips[move][at - start],
      )
    }
  }

  @count = 0
}
