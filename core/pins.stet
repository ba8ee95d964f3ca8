// The pins' heights, and the moves that take them toward a target, a block at a time.
import cpu/simd512
import ./alarms { Alarms, RowAlarms }
import ./block {
  Block, all_if, bit_for, bits_below, blend, block_size, differences, load, lowest_bit,
  one_more_bit, store,
}
import ./grid { Count, Grid, Place }
import ./hollow { kept_above, kept_below }
import ./motion { Limits, move_pin }
import ./moves { Moves }
import ./pin_set { PinSet }
import ./scene { with_walls }

// Which of a block's pins are on the table, and which of those have a neighbor on each side.
data Edges { inside: u64, has_left: u64, has_right: u64 }

pub type Pins {
  pub readonly grid: Grid,
  pub readonly limits: Limits,

  // The heights, between margins that let a block be read at or beside any pin. At an edge of the
  // table, a pin stands in for its missing neighbor, so the first and last rows are there twice.
  bytes: List<u8>,

  // The pins that must stay below their neighbors, unless those are floors too. A floor at an edge
  // stands in for its missing neighbor here as well.
  floors: PinSet,

  // For each row, the mask of those among its first 64 blocks that have a floor or a wall.
  walled: List<u64>,

  // Whoever changes the target has to tell these.
  pub alarms: Alarms,

  // These are the same in every row.
  edges: List<Edges>,

  moves: Moves = Moves.new(),

  // For each row, the mask of its blocks that have a move planned in this tick.
  moved: List<u64>,
}

pub fn Pins.flat(grid: Grid, height: u8, limits: Limits) -> Pins {
  blocks_per_row = grid.columns.ceil_div(block_size)
  masks = List.filled(grid.rows, u64(0))
  edges = List.filled_by(blocks_per_row, block => {
    left = grid.columns - block * block_size
    Edges { inside: bits_below(left), has_left: ~u64(block == 0), has_right: bits_below(left - 1) }
  })

  Pins {
    grid,
    limits,
    bytes: List.filled(grid.pin_count() + 2 * margin_of(grid), height),
    floors: PinSet.new(grid),
    walled: masks,
    alarms: Alarms.new(grid),
    edges,
    moved: masks,
  }
}

inline fn margin_of(grid: Grid) -> Int { grid.columns.round_up(block_size) + block_size }

// One row after another.
pub inline fn Pins.heights(self) -> [u8] { @bytes[margin_of(@grid)..][..@grid.pin_count()] }

pub inline fn Pins.row(self, y: Int) -> [u8] { @heights()[y * @grid.columns..][..@grid.columns] }

pub inline fn Pins.set_floor(edit self, place: Place, is_floor: Bool) {
  @floors.set(place, is_floor)
  if not ((0 < place.x < @grid.columns - 1) and (0 < place.y < @grid.rows - 1)) {
    for beside in place.neighbors() {
      if not @grid.has(beside) { @floors.set(beside, is_floor) }
    }
  }

  block = place.x >> 6
  for y in max(place.y - 1, 0)..min(place.y + 2, @grid.rows) { @note_new_walls(y, block) }
  if place.x & 63 == 0 and block > 0 { @note_new_walls(place.y, block - 1) }
  if place.x & 63 == 63 and block + 1 < @edges.size { @note_new_walls(place.y, block + 1) }
}

inline fn Pins.note_new_walls(edit self, y: Size, block: Size) {
  @alarms.wake(y, bit_for(block))
  if block >= 64 { return }
  @walled[y] = (@walled[y] & ~bit_for(block)) | (u64(@floors.near_mask(y, block) != 0) << block)
}

// Some rows of a band that are to have their turns in order, until `room` of them have been sent.
pub data Offer { first_row: Size, rows: u64, room: Count }

// Works out the moves of the offered rows for `run_motors`, and returns the mask of those that have
// any. A row can be planned once in a tick.
pub simd fn Pins.plan_rows(edit self, offer: Offer, target: [u8]) -> u64 {
  require target.size == @grid.pin_count() + block_size

  claim every k in 0..64 {
    if has_bit(result, k) { has_bit(offer.rows, k) }
  }

  claim result.count_ones() <= offer.room

  simd512.enable()
  @moves.reserve(offer.rows.count_ones() * @edges.size)

  var rows = offer.rows, sent: u64 = 0, room = offer.room
  while rows != 0 and room > 0 {
    invariant every k in 0..64 {
      if has_bit(rows, k) or has_bit(sent, k) { has_bit(offer.rows, k) }
    }

    invariant every k in 0..64 { not has_bit(rows, k) or not has_bit(sent, k) }
    invariant room >= 0, sent.count_ones() + room == offer.room

    row = rows.trailing_zeros()
    proof lowest_bit(rows)
    rows &= rows - 1
    moves = @plan_row(offer.first_row + row, target)
    proof one_more_bit(sent, row, moves)
    sent |= u64(moves) << row
    room -= Int(moves)
  }

  sent
}

// Masks of the blocks in a row that have been found to move, and to stay off their target.
data Findings { moved: u64, off_target: u64 }

inline fn Pins.plan_row(edit self, y: Size, target: [u8]) -> Bool {
  claim @grid == old @grid

  RowAlarms { off_target, awake } = @alarms.row(y)
  walled = @walled[y]
  var found = Findings { moved: 0, off_target: off_target & ~awake }
  @plan_blocks(y, 0, awake & walled, true, target, edit found)
  @plan_blocks(y, 0, awake & ~walled, false, target, edit found)
  for first in 64..@edges.size by 64 {
    @plan_blocks(y, first, awake & bits_below(@edges.size - first), true, target, edit found)
  }

  @alarms.put_to_sleep(y, found.off_target)
  @moved[y] = found.moved
  found.moved != 0
}

inline fn Pins.plan_blocks(
  edit self,
  y: Size,
  first: Size,
  mask: u64,
  has_walls: Bool,
  target: [u8],
  edit found: Findings,
) {
  view = View.new(@bytes, margin_of(@grid), @grid.columns, target)
  var rest = mask
  while rest != 0 {
    bit = rest.trailing_zeros()
    rest &= rest - 1
    block = first + bit
    at = y * @grid.columns + block * block_size
    edges = @edges[block]
    (heights, around, goals) = view.blocks_at(at, edges)
    var next = move_block(heights, goals, around, @limits)
    if has_walls {
      (floors, floors_around) = @floors.masks_at(y, block)
      keep_walls(edit next, heights, around, floors, floors_around)
    }

    next = blend(edges.inside, next, heights)
    @moves.add(at, heights, next)
    found.moved |= u64(differences(next, heights) != 0) << bit
    found.off_target |= u64(differences(next, goals) & edges.inside != 0) << bit
  }
}

// The same position in each of these is a pin, one of its neighbors, or its target.
data View { heights: [u8], left: [u8], right: [u8], above: [u8], below: [u8], target: [u8] }

inline fn View.new(bytes: [u8], margin: Int, columns: Int, target: [u8]) -> View {
  View {
    heights: bytes[margin..][..target.size],
    left: bytes[margin - 1..][..target.size],
    right: bytes[margin + 1..][..target.size],
    above: bytes[margin - columns..][..target.size],
    below: bytes[margin + columns..][..target.size],
    target,
  }
}

inline fn View.blocks_at(self, at: Int, edges: Edges) -> (Block, [Block; 4], Block) {
  heights = load(@heights, at)
  around = [
    blend(edges.has_left, load(@left, at), heights),
    blend(edges.has_right, load(@right, at), heights),
    load(@above, at),
    load(@below, at),
  ]

  (heights, around, load(@target, at))
}

inline fn move_block(heights: Block, goals: Block, around: [Block; 4], limits: Limits) -> Block {
  claim every k in 0..block_size {
    result[k] == move_pin(heights[k], goals[k], lane(around, k), limits)
  }

  var next = [u8(0); block_size]
  for k in 0..block_size {
    neighbors = [around[0][k], around[1][k], around[2][k], around[3][k]]
    next[k] = move_pin(heights[k], goals[k], neighbors, limits)
  }

  next
}

// Shortens any move that would open a wall. This works as the step limit does, by where the pins
// stand now, so it too holds whichever other rows move.
inline fn keep_walls(
  edit next: Block,
  heights: Block,
  around: [Block; 4],
  floors: u64,
  floors_around: [u64; 4],
) {
  claim every k in 0..block_size {
    next[k] == with_walls(
      (old next)[k],
      heights[k],
      lane(around, k),
      has_bit(floors, k),
      bit_lane(floors_around, k),
    )
  }

  var lowest_wall = [u8(255); block_size], highest_floor = [u8(0); block_size]
  note_side(edit lowest_wall, edit highest_floor, around[0], floors_around[0])
  note_side(edit lowest_wall, edit highest_floor, around[1], floors_around[1])
  note_side(edit lowest_wall, edit highest_floor, around[2], floors_around[2])
  note_side(edit lowest_wall, edit highest_floor, around[3], floors_around[3])

  [left, right, above, below] = floors_around
  floors_with_walls = floors & ~(left & right & above & below)
  only_walls = (left | right | above | below) & ~floors
  keep_apart(edit next, heights, floors_with_walls, lowest_wall, only_walls, highest_floor)
}

inline fn note_side(
  edit lowest_wall: Block,
  edit highest_floor: Block,
  beside: Block,
  floors: u64,
) {
  claim every k in 0..block_size {
    if has_bit(floors, k) {
      lowest_wall[k] == (old lowest_wall)[k]
        and highest_floor[k] == max((old highest_floor)[k], beside[k])
    } else {
      lowest_wall[k] == min((old lowest_wall)[k], beside[k])
        and highest_floor[k] == (old highest_floor)[k]
    }
  }

  walls = ~floors
  for k in 0..block_size {
    lowest_wall[k] = if (walls >> k) & 1 != 0 {
      min(lowest_wall[k], beside[k])
    } else {
      lowest_wall[k]
    }

    highest_floor[k] = if (floors >> k) & 1 != 0 {
      max(highest_floor[k], beside[k])
    } else {
      highest_floor[k]
    }
  }
}

inline fn keep_apart(
  edit next: Block,
  heights: Block,
  floors: u64,
  lowest_wall: Block,
  walls: u64,
  highest_floor: Block,
) {
  proved require floors & walls == 0

  claim every k in 0..block_size {
    next[k]
      == if has_bit(floors, k) {
        kept_below((old next)[k], heights[k], lowest_wall[k])
      } else if has_bit(walls, k) {
        kept_above((old next)[k], heights[k], highest_floor[k])
      } else {
        (old next)[k]
      }
  }

  for k in 0..block_size {
    next[k] = if (floors >> k) & 1 != 0 {
      kept_below(next[k], heights[k], lowest_wall[k])
    } else {
      next[k]
    }

    next[k] = if (walls >> k) & 1 != 0 {
      kept_above(next[k], heights[k], highest_floor[k])
    } else {
      next[k]
    }
  }
}

// One pin's part of what's known about its four neighbors.
spec fn lane(around: [Block; 4], k: Int) -> [u8; 4] {
  require 0 <= k < block_size

  [around[0][k], around[1][k], around[2][k], around[3][k]]
}

spec fn bit_lane(around: [u64; 4], k: Int) -> [Bool; 4] {
  [has_bit(around[0], k), has_bit(around[1], k), has_bit(around[2], k), has_bit(around[3], k)]
}

// Makes the moves that have been planned. They were all worked out before any pin moved, since the
// motors run at once.
pub simd fn Pins.run_motors(edit self, rows: [Int]) {
  simd512.enable()
  @moves.make(edit @bytes[margin_of(@grid)..])
  for y in rows {
    // A block may have further to go, and may have made room for the blocks beside it.
    moved = replace(edit @moved[y], 0)
    @alarms.wake(y - 1, moved)
    @alarms.wake(y, moved | moved.rotate_left(1) | moved.rotate_right(1))
    @alarms.wake(y + 1, moved)
    if y == 0 or y == @grid.rows - 1 { @repeat_edge_row(y) }
  }
}

fn Pins.repeat_edge_row(edit self, y: Int) {
  columns = @grid.columns
  start = margin_of(@grid) + y * columns
  if y == 0 { @bytes.copy_items(start, start - columns, columns) }
  if y == @grid.rows - 1 { @bytes.copy_items(start, start + columns, columns) }
}
