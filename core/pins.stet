// The pins' heights, and which blocks of them may have a move to make.
//
// A row's mask has a bit for each of its blocks. In a row of more than 64, blocks that are 64 apart
// share a bit.
import hint
import cpu/simd512
import ./block {
  Block, all_if, bit_for, bits_below, blend, block_size, differences, each_bit, load, store,
}
import ./bus { Offer }
import ./grid { Grid }
import ./hollow { kept_above, kept_below }
import ./motion { Limits, move_pin }
import ./pin_set { PinSet }

// Which of a block's pins are on the table, and which of those have a neighbor on each side.
data Edges { inside: u64, has_left: u64, has_right: u64 }

pub type Pins {
  pub readonly grid: Grid,
  limits: Limits,

  // The heights, with a spare block at each end, so that a block can be read at or beside any pin.
  bytes: List<u8>,

  // The pins that must stay below their neighbors, unless those are floors too.
  pub floors: PinSet,

  // Row y's masks are at y + 1, between empty ones. Only a block that's off its target can move,
  // and one that has been found unable to sleeps until something around it changes.
  off_target: List<u64>,
  awake: List<u64>,

  // These are the same in every row.
  edges: List<Edges>,

  // This tick's moves, as the bits to flip in the block at each position of `bytes`.
  flips: List<Block>,
  positions: List<Size>,
  move_count: Size = 0,

  // Each row that moves in this tick, and the mask of its blocks that do.
  moved: List<(Size, u64)>,
  moved_count: Size = 0,
}

pub fn Pins.flat(grid: Grid, height: u8, limits: Limits, rows_per_tick: Int) -> Pins {
  blocks_per_row = grid.columns.ceil_div(block_size)
  masks = List.filled(grid.rows.round_up(64) + 2, u64(0))
  most_rows = min(rows_per_tick, grid.rows)
  most_moves = most_rows * blocks_per_row
  edges = List.filled_by(blocks_per_row, block => {
    left = grid.columns - block * block_size
    Edges { inside: bits_below(left), has_left: ~u64(block == 0), has_right: bits_below(left - 1) }
  })

  Pins {
    grid,
    limits,
    bytes: List.filled(grid.pin_count() + 2 * block_size, height),
    floors: PinSet.new(grid),
    off_target: masks,
    awake: masks,
    edges,
    flips: List.filled(most_moves, [u8(0); block_size]),
    positions: List.filled(most_moves, Size(0)),
    moved: List.filled(most_rows, (Size(0), u64(0))),
  }
}

// One row after another.
pub inline fn Pins.heights(self) -> [u8] { @bytes[block_size..@bytes.size - block_size] }

pub inline fn Pins.row(self, y: Int) -> [u8] {
  @bytes[block_size + y * @grid.columns..][..@grid.columns]
}

pub fn Pins.note_new_target(edit self, y: Size) {
  @off_target[y + 1] = bits_below(@edges.size)
  @awake[y + 1] = @off_target[y + 1]
}

// Call this for a block whose floors or walls have changed, or its target.
pub inline fn Pins.wake(edit self, y: Size, block: Size, has_new_target: Bool) {
  @off_target[y + 1] |= u64(has_new_target) << (block & 63)
  @awake[y + 1] |= @off_target[y + 1] & bit_for(block)
}

// A bit for each of the rows from `64 * word` on. A row whose bit is clear has no move to make.
pub inline fn Pins.awake_rows(self, word: Size) -> u64 {
  awake = @awake[64 * word + 1..][..64]
  var mask: u64 = 0
  for k in 0..64 {
    mask |= if awake[k] != 0 { u64(1) << k } else { 0 }
  }

  mask
}

// Works out the moves of the offered rows for `run_motors`, and returns the mask of those that have
// any. A row can be planned once in a tick. Only a holding row may have floors or walls.
pub inline fn Pins.plan_rows(edit self, offer: Offer, target: [u8]) -> u64 {
  if offer.is_holding { @plan_holding(offer, target) } else { @plan_decorative(offer, target) }
}

simd fn Pins.plan_holding(edit self, offer: Offer, target: [u8]) -> u64 {
  hint.no_inline()
  simd512.enable()
  @plan_each(offer, target, has_walls: true)
}

simd fn Pins.plan_decorative(edit self, offer: Offer, target: [u8]) -> u64 {
  hint.no_inline()
  simd512.enable()
  @plan_each(offer, target, has_walls: false)
}

inline fn Pins.plan_each(edit self, offer: Offer, target: [u8], has_walls: Bool) -> u64 {
  var rest = offer.rows, sent: u64 = 0
  full = @moved_count + offer.room
  while rest != 0 and @moved_count < full {
    bit = rest.trailing_zeros()
    rest &= rest - 1
    y = offer.first_row + bit
    moved = @plan_row(y, target, has_walls)
    @moved[@moved_count] = (y, moved)
    @moved_count += Int(moved != 0)
    sent |= u64(moved != 0) << bit
  }

  sent
}

// Returns the mask of the row's blocks that move.
inline fn Pins.plan_row(edit self, y: Size, target: [u8], has_walls: Bool) -> u64 {
  // At an edge of the table, a pin stands in for its missing neighbor.
  (up, down) = (max(y - 1, 0), min(y + 1, @grid.rows - 1))
  width = @edges.size * block_size
  start = y * @grid.columns + block_size
  row = @bytes[start - 1..][..width + 2]
  above = @bytes[up * @grid.columns + block_size..][..width]
  below = @bytes[down * @grid.columns + block_size..][..width]
  goal = target[start - block_size..][..width]

  var rest = replace(edit @awake[y + 1], 0)
  var off_target = @off_target[y + 1] & ~rest, moved: u64 = 0
  while rest != 0 {
    bit = rest.trailing_zeros()
    rest &= rest - 1
    var block = bit
    while block < @edges.size {
      x = block * block_size
      edges = @edges[block]
      heights = load(row, x + 1)
      goals = load(goal, x)
      around = [
        blend(edges.has_left, load(row, x), heights),
        blend(edges.has_right, load(row, x + 2), heights),
        load(above, x),
        load(below, x),
      ]

      var next = move_block(heights, goals, around, @limits)
      if has_walls {
        floors = @floors.mask(y, block)
        keep_walls(edit next, around, floors, [
          blend_bits(edges.has_left, (floors <<% 1) | (@floors.mask(y, block - 1) >> 63), floors),
          blend_bits(edges.has_right, (floors >> 1) | (@floors.mask(y, block + 1) <<% 63), floors),
          @floors.mask(up, block),
          @floors.mask(down, block),
        ])
      }

      next = blend(edges.inside, next, heights)
      moves = differences(next, heights) != 0
      for k in 0..block_size { @flips[@move_count][k] = next[k] ^ heights[k] }
      @positions[@move_count] = start + x
      @move_count += Int(moves)
      moved |= u64(moves) << bit
      off_target |= u64(differences(next, goals) & edges.inside != 0) << bit
      block += 64
    }
  }

  @off_target[y + 1] = off_target
  moved
}

inline fn blend_bits(mask: u64, chosen: u64, others: u64) -> u64 {
  (chosen & mask) | (others & ~mask)
}

inline fn move_block(heights: Block, goals: Block, around: [Block; 4], limits: Limits) -> Block {
  var next = [u8(0); block_size]
  for k in 0..block_size {
    neighbors = [around[0][k], around[1][k], around[2][k], around[3][k]]
    next[k] = move_pin(heights[k], goals[k], neighbors, limits)
  }

  next
}

// Shortens any move that would open a wall. This works as the step limit does, by where the pins
// stand now, so it too holds whichever other rows move.
inline fn keep_walls(edit next: Block, around: [Block; 4], floors: u64, floors_around: [u64; 4]) {
  var as_floor = copy next, as_wall = copy next
  for side in 0..4 {
    for k in 0..block_size {
      is_floor = (floors_around[side] >> k) & 1 != 0
      as_floor[k] = if is_floor { as_floor[k] } else { kept_below(as_floor[k], around[side][k]) }
      as_wall[k] = if is_floor { kept_above(as_wall[k], around[side][k]) } else { as_wall[k] }
    }
  }

  next = blend(floors, as_floor, as_wall)
}

// Makes the moves that have been planned. They were all worked out before any pin moved, since the
// motors run at once.
pub simd fn Pins.run_motors(edit self) {
  flips = @flips[..@move_count]
  for move, at in @positions[..@move_count] {
    var heights = load(@bytes, at)
    for k in 0..block_size { heights[k] ^= flips[move][k] }
    store(edit @bytes, at, heights)
  }

  // A block may have further to go, and may have made room for the blocks beside it.
  for (y, moved) in @moved[..@moved_count] {
    edit awake = @awake[y..][..3]
    off_target = @off_target[y..][..3]
    awake[0] |= off_target[0] & moved
    awake[1] |= off_target[1] & (moved | moved.rotate_left(1) | moved.rotate_right(1))
    awake[2] |= off_target[2] & moved
  }

  @move_count = 0
  @moved_count = 0
}
