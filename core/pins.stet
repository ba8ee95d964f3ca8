// The pins' heights, and which blocks of them may have a move to make.
//
// A row's mask has a bit for each of its blocks. In a row of more than 64, blocks that are 64 apart
// share a bit.
import cpu/simd512
import ./block {
  Block, all_if, bit_for, bits_below, blend, block_size, differences, load, lowest_bit,
  one_more_bit, store,
}
import ./grid { Count, Grid, Place }
import ./hollow { kept_above, kept_below }
import ./motion { Limits, move_pin }
import ./moves { Moves }
import ./pin_set { PinSet }

// Which of a block's pins are on the table, and which of those have a neighbor on each side.
data Edges { inside: u64, has_left: u64, has_right: u64 }

pub type Pins {
  pub readonly grid: Grid,
  pub readonly limits: Limits,

  // The heights, between margins that let a block be read at or beside any pin. At an edge of the
  // table, a pin stands in for its missing neighbor, so the first and last rows are there twice.
  bytes: List<u8>,

  // The pins that must stay below their neighbors, unless those are floors too. A floor at an edge
  // stands in for its missing neighbor here as well.
  floors: PinSet,

  // Row y's masks are at y + 1, between empty ones. Only a block that's off its target can move,
  // and one that has been found unable to sleeps until something around it changes.
  off_target: List<u64>,
  awake: List<u64>,

  // The blocks that may have a floor or a wall, at the same positions.
  walled: List<u64>,

  // These are the same in every row.
  edges: List<Edges>,

  moves: Moves = Moves.new(),

  // For each row that has been planned in this tick, the mask of its blocks that move.
  moved: List<u64>,
}

pub fn Pins.flat(grid: Grid, height: u8, limits: Limits) -> Pins {
  blocks_per_row = grid.columns.ceil_div(block_size)
  masks = List.filled(grid.rows.round_up(64) + 2, u64(0))
  edges = List.filled_by(blocks_per_row, block => {
    left = grid.columns - block * block_size
    Edges { inside: bits_below(left), has_left: ~u64(block == 0), has_right: bits_below(left - 1) }
  })

  Pins {
    grid,
    limits,
    bytes: List.filled(grid.pin_count() + 2 * margin_of(grid), height),
    floors: PinSet.new(grid),
    off_target: masks,
    awake: masks,
    walled: masks,
    edges,
    moved: List.filled(grid.rows, u64(0)),
  }
}

inline fn margin_of(grid: Grid) -> Int { grid.columns.round_up(block_size) + block_size }

// One row after another.
pub inline fn Pins.heights(self) -> [u8] { @bytes[margin_of(@grid)..][..@grid.pin_count()] }

pub inline fn Pins.row(self, y: Int) -> [u8] { @heights()[y * @grid.columns..][..@grid.columns] }

// Its block and those of its neighbors have to be woken before the next row is planned.
pub inline fn Pins.set_floor(edit self, place: Place, is_floor: Bool) {
  @floors.set(place, is_floor)
  if (0 < place.x < @grid.columns - 1) and (0 < place.y < @grid.rows - 1) { return }
  for beside in place.neighbors() {
    if not @grid.has(beside) { @floors.set(beside, is_floor) }
  }
}

// Any floors and walls in the row have to be woken again after this.
pub fn Pins.note_new_target(edit self, y: Size) {
  @off_target[y + 1] = bits_below(@edges.size)
  @awake[y + 1] = @off_target[y + 1]
  @walled[y + 1] = 0
}

// Call this for a block whose floors or walls have changed, or its target.
pub inline fn Pins.wake(edit self, y: Size, block: Size, has_new_target: Bool) {
  @off_target[y + 1] |= u64(has_new_target) << (block & 63)
  @awake[y + 1] |= @off_target[y + 1] & bit_for(block)
  @walled[y + 1] |= bit_for(block)
}

// A bit for each of the rows from `64 * word` on. A row whose bit is clear has no move to make.
pub inline fn Pins.awake_rows(self, word: Size) -> u64 {
  awake = @awake[64 * word + 1..][..64]
  var mask: u64 = 0
  for k in 0..64 {
    mask |= if awake[k] != 0 { u64(1) << k } else { 0 }
  }

  mask
}

// Some rows of a band that are to have their turns in order, until `room` of them have been sent.
pub data Offer { first_row: Size, rows: u64, room: Count }

// Works out the moves of the offered rows for `run_motors`, and returns the mask of those that have
// any. A row can be planned once in a tick.
pub simd fn Pins.plan_rows(edit self, offer: Offer, target: [u8]) -> u64 {
  require target.size == @grid.pin_count() + block_size

  claim every k in 0..64 {
    if has_bit(result, k) { has_bit(offer.rows, k) }
  }

  claim result.count_ones() <= offer.room

  simd512.enable()
  @moves.reserve(offer.rows.count_ones() * @edges.size)

  var rows = offer.rows, sent: u64 = 0, room = offer.room
  while rows != 0 and room > 0 {
    invariant every k in 0..64 {
      if has_bit(rows, k) or has_bit(sent, k) { has_bit(offer.rows, k) }
    }

    invariant every k in 0..64 { not has_bit(rows, k) or not has_bit(sent, k) }
    invariant room >= 0, sent.count_ones() + room == offer.room

    row = rows.trailing_zeros()
    proof lowest_bit(rows)
    rows &= rows - 1
    moves = @plan_row(offer.first_row + row, target)
    proof one_more_bit(sent, row, moves)
    sent |= u64(moves) << row
    room -= Int(moves)
  }

  sent
}

// Masks of the blocks in a row that have been found to move, and to stay off their target.
data Findings { moved: u64, off_target: u64 }

inline fn Pins.plan_row(edit self, y: Size, target: [u8]) -> Bool {
  claim @grid == old @grid

  (awake, walled) = (replace(edit @awake[y + 1], 0), @walled[y + 1])
  var found = Findings { moved: 0, off_target: @off_target[y + 1] & ~awake }
  @plan_blocks(y, 0, awake & walled, true, target, edit found)
  @plan_blocks(y, 0, awake & ~walled, false, target, edit found)
  for first in 64..@edges.size by 64 {
    @plan_blocks(y, first, awake & bits_below(@edges.size - first), true, target, edit found)
  }

  @off_target[y + 1] = found.off_target
  @moved[y] = found.moved
  found.moved != 0
}

inline fn Pins.plan_blocks(
  edit self,
  y: Size,
  first: Size,
  mask: u64,
  has_walls: Bool,
  target: [u8],
  edit found: Findings,
) {
  view = View.new(@bytes, margin_of(@grid), @grid.columns, target)
  var rest = mask
  while rest != 0 {
    bit = rest.trailing_zeros()
    rest &= rest - 1
    block = first + bit
    at = y * @grid.columns + block * block_size
    edges = @edges[block]
    (heights, around, goals) = view.blocks_at(at, edges)
    var next = move_block(heights, goals, around, @limits)
    if has_walls {
      (floors, floors_around) = @floors.masks_at(y, block)
      keep_walls(edit next, around, floors, floors_around)
    }

    next = blend(edges.inside, next, heights)
    @moves.add(at, heights, next)
    found.moved |= u64(differences(next, heights) != 0) << bit
    found.off_target |= u64(differences(next, goals) & edges.inside != 0) << bit
  }
}

// The same position in each of these is a pin, one of its neighbors, or its target.
data View { heights: [u8], left: [u8], right: [u8], above: [u8], below: [u8], target: [u8] }

inline fn View.new(bytes: [u8], margin: Int, columns: Int, target: [u8]) -> View {
  View {
    heights: bytes[margin..][..target.size],
    left: bytes[margin - 1..][..target.size],
    right: bytes[margin + 1..][..target.size],
    above: bytes[margin - columns..][..target.size],
    below: bytes[margin + columns..][..target.size],
    target,
  }
}

inline fn View.blocks_at(self, at: Int, edges: Edges) -> (Block, [Block; 4], Block) {
  heights = load(@heights, at)
  around = [
    blend(edges.has_left, load(@left, at), heights),
    blend(edges.has_right, load(@right, at), heights),
    load(@above, at),
    load(@below, at),
  ]

  (heights, around, load(@target, at))
}

inline fn move_block(heights: Block, goals: Block, around: [Block; 4], limits: Limits) -> Block {
  var next = [u8(0); block_size]
  for k in 0..block_size {
    neighbors = [around[0][k], around[1][k], around[2][k], around[3][k]]
    next[k] = move_pin(heights[k], goals[k], neighbors, limits)
  }

  next
}

// Shortens any move that would open a wall. This works as the step limit does, by where the pins
// stand now, so it too holds whichever other rows move.
inline fn keep_walls(edit next: Block, around: [Block; 4], floors: u64, floors_around: [u64; 4]) {
  var lowest_wall = [u8(255); block_size], highest_floor = [u8(0); block_size], walls: u64 = 0
  for side in 0..4 {
    (is_floor, is_wall) = (floors_around[side], ~floors_around[side])
    walls |= is_floor
    for k in 0..block_size {
      beside = around[side][k]
      lowest_wall[k] = if (is_wall >> k) & 1 != 0 {
        min(lowest_wall[k], beside)
      } else {
        lowest_wall[k]
      }

      highest_floor[k] = if (is_floor >> k) & 1 != 0 {
        max(highest_floor[k], beside)
      } else {
        highest_floor[k]
      }
    }
  }

  (floors_with_walls, only_walls) = (
    floors & ~(floors_around[0] & floors_around[1] & floors_around[2] & floors_around[3]),
    walls & ~floors,
  )
  for k in 0..block_size {
    next[k] = if (floors_with_walls >> k) & 1 != 0 {
      kept_below(next[k], lowest_wall[k])
    } else {
      next[k]
    }

    next[k] = if (only_walls >> k) & 1 != 0 {
      kept_above(next[k], highest_floor[k])
    } else {
      next[k]
    }
  }
}

// Makes the moves that have been planned. They were all worked out before any pin moved, since the
// motors run at once.
pub simd fn Pins.run_motors(edit self, rows: [Int]) {
  simd512.enable()
  @moves.make(edit @bytes[margin_of(@grid)..])
  for y in rows {
    // A block may have further to go, and may have made room for the blocks beside it.
    moved = @moved[y]
    edit awake = @awake[y..][..3]
    off_target = @off_target[y..][..3]
    awake[0] |= off_target[0] & moved
    awake[1] |= off_target[1] & (moved | moved.rotate_left(1) | moved.rotate_right(1))
    awake[2] |= off_target[2] & moved
    if y == 0 or y == @grid.rows - 1 { @repeat_edge_row(y) }
  }
}

fn Pins.repeat_edge_row(edit self, y: Int) {
  columns = @grid.columns
  start = margin_of(@grid) + y * columns
  if y == 0 { @bytes.copy_items(start, start - columns, columns) }
  if y == @grid.rows - 1 { @bytes.copy_items(start, start + columns, columns) }
}
