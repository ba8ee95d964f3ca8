// The pins' heights, and the moves that take them toward a target, a block at a time.
import cpu/simd512
import ./alarms { Alarms, RowAlarms, has_block }
import ./block {
  Block, all_if, bit_for, bits_below, blend, block_size, differences, load, lowest_bit,
  one_more_bit, store,
}
import ./grid { Count, Grid, Place }
import ./hollow { kept_above, kept_below }
import ./motion { Limits, move_pin }
import ./flips { Flips, flipped }
import ./pin_set { PinSet }
import ./scene { Scene, heads_for_goal, only_neighbors_matter, step_holds, with_walls }

part proofs/pins

// Which of a block's pins are on the table, and which of those have a neighbor on each side.
data Edges { inside: u64, has_left: u64, has_right: u64 }

pub type Pins {
  pub readonly grid: Grid,
  pub readonly limits: Limits,

  // The heights, between margins that let a block be read at or beside any pin. At an edge of the
  // table, a pin stands in for its missing neighbor, so the first and last rows are there twice.
  bytes: List<u8>,

  // The pins that must stay below their neighbors, unless those are floors too. A floor at an edge
  // stands in for its missing neighbor here as well.
  floors: PinSet,

  // For each row, the mask of those among its first 64 blocks that have a floor or a wall.
  walled: List<u64>,

  // Whoever changes the target has to tell these.
  pub alarms: Alarms,

  // These are the same in every row.
  edges: List<Edges>,

  flips: Flips = Flips.new(),

  // For each row, the mask of its blocks that have a move planned in this tick.
  moved: List<u64>,
}
  claim @bytes.size == @grid.columns * @grid.rows + 2 * margin(@grid), @floors.grid == @grid
  claim @walled.size == @grid.rows, @moved.size == @grid.rows
  claim @edges.size == @grid.columns.ceil_div(block_size)
  claim every block, edges in @edges { are_edges(edges, block, @grid.columns) }
  claim every method { @grid == old @grid and @limits == old @limits }

pub fn Pins.flat(grid: Grid, height: u8, limits: Limits) -> Pins {
  claim result.grid == grid, result.limits == limits, result.is_in_order(), result.is_still()
  claim every place: Place {
    if grid.has(place) { result.scene().height(place) == height }
  }

  claim every place: Place { not result.scene().floors.contains(place) }
  claim every place: Place {
    if grid.has(place) { result.scene().next(place, height) == height }
  }

  blocks_per_row = grid.columns.ceil_div(block_size)
  masks = List.filled(grid.rows, u64(0))
  edges = List.filled_by(blocks_per_row, block => {
    left = grid.columns - block * block_size
    Edges { inside: bits_below(left), has_left: ~u64(block == 0), has_right: bits_below(left - 1) }
  })

  Pins {
    grid,
    limits,
    bytes: List.filled(grid.pin_count() + 2 * margin_of(grid), height),
    floors: PinSet.new(grid),
    walled: masks,
    alarms: Alarms.new(grid),
    edges,
    moved: masks,
  }
}

inline fn margin_of(grid: Grid) -> Int {
  claim result == margin(grid)

  grid.columns.round_up(block_size) + block_size
}

// One row after another.
pub inline fn Pins.heights(self) -> [u8] {
  claim result == @scene().heights

  @bytes[margin_of(@grid)..][..@grid.pin_count()]
}

pub inline fn Pins.row(self, y: Int) -> [u8] { @heights()[y * @grid.columns..][..@grid.columns] }

// Whether every pin stands at its target. The alarms only say which rows may not, since they aren't
// cleared until a row has had its turn.
pub fn Pins.is_at(self, target: [u8]) -> Bool {
  proved require @is_ready(target)

  claim result == @scene().is_at(target)

  for y in 0..@grid.rows {
    invariant every place: Place {
      if @grid.has(place) and place.y < y { @scene().height(place) == @grid.height(target, place) }
    }

    if @alarms.row(y).off_target == 0 { continue }
    goals = target[y * @grid.columns..][..@grid.columns]
    prove every x in 0..@grid.columns {
      @row(y)[x] == @scene().height(Place { x, y })
        and goals[x] == @grid.height(target, Place { x, y })
    }

    if @row(y) != goals { return false }
  }

  true
}

pub inline fn Pins.set_floor(edit self, place: Place, is_floor: Bool, target: ProofOnly<[u8]>) {
  proved require @is_ready(target), @grid.has(place)

  claim @is_ready(target),
    @scene().heights == (old self).scene().heights,
    @alarms.grid == old @alarms.grid
  claim every other: Place {
    if @grid.has(other) {
      @floors.contains(other)
        == if other == place { is_floor } else { (old @floors).contains(other) }
    }
  }

  set_with_stand_ins(edit @floors, place, is_floor)
  block = place.x >> 6
  @note_new_walls(place.y, block)
  if place.y > 0 { @note_new_walls(place.y - 1, block) }
  if place.y + 1 < @grid.rows { @note_new_walls(place.y + 1, block) }
  if place.x & 63 == 0 and block > 0 { @note_new_walls(place.y, block - 1) }
  if place.x & 63 == 63 and block + 1 < @edges.size { @note_new_walls(place.y, block + 1) }
  prove @is_in_order()
  prove every other: Place {
    if @grid.has(other) { @is_watched(other, target) }
  } by {
    heads_for_goal(@scene(), other, @grid.height(target, other))
    only_neighbors_matter(@scene(), (old self).scene(), other, @grid.height(target, other))
  }
}

inline fn set_with_stand_ins(edit floors: PinSet, place: Place, is_floor: Bool) {
  proved require has_stand_ins(floors), floors.grid.has(place)

  claim has_stand_ins(floors), floors.grid == old floors.grid
  claim every other: Place {
    if floors.grid.has(other) {
      floors.contains(other) == if other == place { is_floor } else { (old floors).contains(other) }
    }
  }

  [left, right, above, below] = place.neighbors()
  floors.set(place, is_floor)
  if left.x < 0 { floors.set(left, is_floor) }
  if right.x == floors.grid.columns { floors.set(right, is_floor) }
  if above.y < 0 { floors.set(above, is_floor) }
  if below.y == floors.grid.rows { floors.set(below, is_floor) }
}

inline fn Pins.note_new_walls(edit self, y: Size, block: Size) {
  claim identical(self, Pins { ..old self, alarms: @alarms, walled: @walled })
  claim @alarms.includes(old @alarms)
  claim every place: Place {
    if place.y == y and is_in_block(place, block) and (old @alarms).is_off_target(place) {
      @alarms.is_awake(place)
    }
  }

  claim every place: Place {
    if @grid.has(place) {
      if place.y == y and is_in_block(place, block) {
        place.x >= 64 * block_size or @is_walled(place) or is_clear(@floors, place)
      } else {
        place.x >= 64 * block_size or @is_walled(place) == (old self).is_walled(place)
      }
    }
  }

  @alarms.wake(y, bit_for(block))
  if block >= 64 { return }
  @walled[y] = (@walled[y] & ~bit_for(block)) | (u64(@floors.near_mask(y, block) != 0) << block)
}

// Some rows of a band that are to have their turns in order, until `room` of them have been sent.
pub data Offer { first_row: Size, rows: u64, room: Count }

// Works out the moves of the offered rows for `run_motors`, and returns the mask of those that have
// any. A row can be planned once in a tick.
pub simd fn Pins.plan_rows(edit self, offer: Offer, target: [u8]) -> u64 {
  require target.size == @grid.pin_count() + block_size
  proved require @is_planning(target)
  proved require every y: Int {
    not (has_bit(offer.rows, y - offer.first_row) and @is_sending(y))
  }

  // It stays within the offer.
  claim every k in 0..64 {
    if has_bit(result, k) { has_bit(offer.rows, k) }
  }

  claim result.count_ones() <= offer.room

  // A row is sent just if it can move, up to the one that fills the room.
  claim every y: Int {
    k = y - offer.first_row
    if has_bit(offer.rows, k) and (result.count_ones() < offer.room or k < result.bit_width()) {
      has_bit(result, k) == @scene().can_move(y, target)
    }
  }

  claim @is_planning(target), @stands_as(old self)
  claim every y: Int {
    @is_sending(y) == ((old self).is_sending(y) or has_bit(result, y - offer.first_row))
  }

  simd512.enable()
  @flips.reserve(offer.rows.count_ones() * @edges.size)
  var rows = offer.rows, sent: u64 = 0, room = offer.room
  while rows != 0 and room > 0 {
    invariant room >= 0, sent.count_ones() + room == offer.room
    invariant every k in 0..64 {
      if has_bit(rows, k) or has_bit(sent, k) { has_bit(offer.rows, k) }
    }

    invariant every k in 0..64, j in 0..64 {
      if has_bit(sent, k) and has_bit(rows, j) { k < j }
    }

    invariant every y: Int {
      k = y - offer.first_row
      if has_bit(offer.rows, k) and not has_bit(rows, k) {
        has_bit(sent, k) == (old self).scene().can_move(y, target)
      }
    }

    invariant every y: Int {
      @is_sending(y) == ((old self).is_sending(y) or has_bit(sent, y - offer.first_row))
    }

    row = rows.trailing_zeros()
    proof lowest_bit(rows)
    rows &= rows - 1
    moves = @plan_row(offer.first_row + row, target)
    proof one_more_bit(sent, row, moves)
    sent |= u64(moves) << row
    room -= Int(moves)
  }

  prove sent == 0 or has_bit(sent, sent.bit_width() - 1)
  sent
}

// Masks of the blocks in a row that have been found to move, and to stay off their target.
data Findings { moved: u64, off_target: u64 }

// Plans a row's awake blocks, and returns true if any of its pins will move.
inline fn Pins.plan_row(edit self, y: Size, target: [u8]) -> Bool {
  require y < @grid.rows
  proved require @is_planning(target), not @is_sending(y)

  claim result == @scene().can_move(y, target)
  claim @is_planning(target), @stands_as(old self)
  claim every row: Int {
    @is_sending(row) == if row == y { result } else { (old self).is_sending(row) }
  }

  RowAlarms { off_target, awake } = @alarms.row(y)
  walled = @walled[y]
  var found = Findings { moved: 0, off_target: off_target & ~awake }
  spec start = found
  @plan_blocks(y, 0, awake & walled, true, target, edit found)
  @plan_blocks(y, 0, awake & ~walled, false, target, edit found)
  var first: Size = 64
  while first < @edges.size {
    invariant @is_planned_up_to(old self, y, first, awake, target, found, start)

    @plan_blocks(y, first, awake & bits_below(@edges.size - first), true, target, edit found)
    first += 64
  }

  @alarms.put_to_sleep(y, found.off_target)
  @moved[y] = found.moved
  found.moved != 0
}

// Plans the blocks in a mask, whose first bit is for block `first`.
inline fn Pins.plan_blocks(
  edit self,
  y: Size,
  first: Size,
  mask: u64,
  has_walls: Bool,
  target: [u8],
  edit found: Findings,
) {
  proved require @is_in_order(), y < @grid.rows, first % 64 == 0
  proved require has_walls or (first == 0 and mask & @walled[y] == 0)

  claim @is_planned_since(old self, y, first, mask, target, found, old found)

  var rest = mask
  while rest != 0 {
    invariant rest & ~mask == 0
    invariant @is_planned_since(old self, y, first, mask & ~rest, target, found, old found)

    proof lowest_bit(rest)
    block = first + rest.trailing_zeros()
    rest &= rest - 1
    @plan_block(y, block, has_walls, target, edit found)
  }
}

inline fn Pins.plan_block(
  edit self,
  y: Size,
  block: Size,
  has_walls: Bool,
  target: [u8],
  edit found: Findings,
) {
  proved require @is_in_order(), y < @grid.rows
  proved require has_walls or (block < 64 and not has_bit(@walled[y], block))

  claim @is_planned_since(old self, y, block, 1, target, found, old found)

  (heights, next, goals) = @next_block(y, block, has_walls, target)
  @flips.add(y * @grid.columns + block * block_size, heights, next)
  moves = differences(next, heights) != 0
  stays_off = differences(next, goals) & @edges[block].inside != 0
  prove if moves { (old self).scene().can_move(y, target) } by {
    place = Place { x: block * block_size + differences(next, heights).trailing_zeros(), y }
    prove @grid.has(place), (old self).next(place, target) != (old self).scene().height(place)
  }

  prove every k in 0..block_size {
    stays_off or not has_bit(@edges[block].inside, k) or next[k] == goals[k]
  }

  proof {
    one_more_bit(found.moved, block & 63, moves)
    one_more_bit(found.off_target, block & 63, stays_off)
  }

  found.moved |= u64(moves) << (block & 63)
  found.off_target |= u64(stays_off) << (block & 63)
}

// A block's heights, where they go in this tick, and their target. Past the row's end, none moves.
inline fn Pins.next_block(
  self,
  y: Size,
  block: Size,
  has_walls: Bool,
  target: [u8],
) -> (Block, Block, Block) {
  proved require @is_in_order(), y < @grid.rows
  proved require has_walls or (block < 64 and not has_bit(@walled[y], block))

  claim block < @edges.size
  claim every place: Place {
    if @grid.has(place) and place.y == y and is_in_block(place, block) {
      k = place.x - block * block_size
      result.0[k] == @scene().height(place)
        and result.1[k] == @next(place, target)
        and result.2[k] == @grid.height(target, place)
    }
  }

  claim every k in 0..block_size {
    block * block_size + k < @grid.columns or result.1[k] == result.0[k]
  }

  edges = @edges[block]
  view = View.new(@bytes, margin_of(@grid), @grid.columns, target)
  (heights, around, goals) = view.blocks_at(y * @grid.columns + block * block_size, edges)
  prove every place: Place {
    if @grid.has(place) and place.y == y and is_in_block(place, block) {
      k = place.x - block * block_size
      heights[k] == @scene().height(place)
        and goals[k] == @grid.height(target, place)
        and lane(around, k) == @scene().pin(place, 0).around
    }
  }

  var next = move_block(heights, goals, around, @limits)
  if has_walls {
    (floors, floors_around) = @floors.masks_at(y, block)
    prove every place: Place {
      if @grid.has(place) and place.y == y and is_in_block(place, block) {
        k = place.x - block * block_size
        has_bit(floors, k) == @floors.contains(place)
          and bit_lane(floors_around, k) == @scene().floors_around(place)
      }
    } by {
      stand_ins_match(@scene(), place)
    }

    keep_walls(edit next, heights, around, floors, floors_around)
  }

  prove every place: Place {
    if @grid.has(place) and place.y == y and is_in_block(place, block) {
      next[place.x - block * block_size] == @next(place, target)
    }
  } by {
    unfold @scene().next(place, @grid.height(target, place))
  }

  (heights, blend(edges.inside, next, heights), goals)
}

// The same position in each of these is a pin, one of its neighbors, or its target.
data View { heights: [u8], left: [u8], right: [u8], above: [u8], below: [u8], target: [u8] }

inline fn View.new(bytes: [u8], margin: Int, columns: Int, target: [u8]) -> View {
  View {
    heights: bytes[margin..][..target.size],
    left: bytes[margin - 1..][..target.size],
    right: bytes[margin + 1..][..target.size],
    above: bytes[margin - columns..][..target.size],
    below: bytes[margin + columns..][..target.size],
    target,
  }
}

inline fn View.blocks_at(self, at: Int, edges: Edges) -> (Block, [Block; 4], Block) {
  heights = load(@heights, at)
  around = [
    blend(edges.has_left, load(@left, at), heights),
    blend(edges.has_right, load(@right, at), heights),
    load(@above, at),
    load(@below, at),
  ]

  (heights, around, load(@target, at))
}

inline fn move_block(heights: Block, goals: Block, around: [Block; 4], limits: Limits) -> Block {
  claim every k in 0..block_size {
    result[k] == move_pin(heights[k], goals[k], lane(around, k), limits)
  }

  var next = [u8(0); block_size]
  for k in 0..block_size {
    neighbors = [around[0][k], around[1][k], around[2][k], around[3][k]]
    next[k] = move_pin(heights[k], goals[k], neighbors, limits)
  }

  next
}

// Shortens any move that would open a wall. This works as the step limit does, by where the pins
// stand now, so it too holds whichever other rows move.
inline fn keep_walls(
  edit next: Block,
  heights: Block,
  around: [Block; 4],
  floors: u64,
  floors_around: [u64; 4],
) {
  claim every k in 0..block_size {
    next[k] == with_walls(
      (old next)[k],
      heights[k],
      lane(around, k),
      has_bit(floors, k),
      bit_lane(floors_around, k),
    )
  }

  var lowest_wall = [u8(255); block_size], highest_floor = [u8(0); block_size]
  note_side(edit lowest_wall, edit highest_floor, around[0], floors_around[0])
  note_side(edit lowest_wall, edit highest_floor, around[1], floors_around[1])
  note_side(edit lowest_wall, edit highest_floor, around[2], floors_around[2])
  note_side(edit lowest_wall, edit highest_floor, around[3], floors_around[3])

  [left, right, above, below] = floors_around
  floors_with_walls = floors & ~(left & right & above & below)
  only_walls = (left | right | above | below) & ~floors
  keep_apart(edit next, heights, floors_with_walls, lowest_wall, only_walls, highest_floor)
}

inline fn note_side(
  edit lowest_wall: Block,
  edit highest_floor: Block,
  beside: Block,
  floors: u64,
) {
  claim every k in 0..block_size {
    if has_bit(floors, k) {
      lowest_wall[k] == (old lowest_wall)[k]
        and highest_floor[k] == max((old highest_floor)[k], beside[k])
    } else {
      lowest_wall[k] == min((old lowest_wall)[k], beside[k])
        and highest_floor[k] == (old highest_floor)[k]
    }
  }

  walls = ~floors
  for k in 0..block_size {
    lowest_wall[k] = if (walls >> k) & 1 != 0 {
      min(lowest_wall[k], beside[k])
    } else {
      lowest_wall[k]
    }

    highest_floor[k] = if (floors >> k) & 1 != 0 {
      max(highest_floor[k], beside[k])
    } else {
      highest_floor[k]
    }
  }
}

inline fn keep_apart(
  edit next: Block,
  heights: Block,
  floors: u64,
  lowest_wall: Block,
  walls: u64,
  highest_floor: Block,
) {
  proved require floors & walls == 0

  claim every k in 0..block_size {
    next[k]
      == if has_bit(floors, k) {
        kept_below((old next)[k], heights[k], lowest_wall[k])
      } else if has_bit(walls, k) {
        kept_above((old next)[k], heights[k], highest_floor[k])
      } else {
        (old next)[k]
      }
  }

  for k in 0..block_size {
    next[k] = if (floors >> k) & 1 != 0 {
      kept_below(next[k], heights[k], lowest_wall[k])
    } else {
      next[k]
    }

    next[k] = if (walls >> k) & 1 != 0 {
      kept_above(next[k], heights[k], highest_floor[k])
    } else {
      next[k]
    }
  }
}

// Makes the moves that have been planned. They were all worked out before any pin moved, since the
// motors run at once.
pub simd fn Pins.run_motors(edit self, rows: [Int], target: ProofOnly<[u8]>) {
  proved require @is_planning(target), @grid.keeps_step(target, @limits.max_step)
  proved require every y: Int { @is_sending(y) == rows.has(y) }

  claim @is_ready(target), identical(@floors, old @floors), @alarms.grid == old @alarms.grid

  // Each pin of those rows goes where the rule says, and no other moves.
  claim every place: Place {
    if @grid.has(place) {
      @scene().height(place)
        == if rows.has(place.y) {
          (old self).next(place, target)
        } else {
          (old self).scene().height(place)
        }
    }
  }

  simd512.enable()
  @make_moves(target)
  spec moved = self
  for position, y in rows {
    invariant every row in 0..@grid.rows {
      (@moved[row] == 0 and @has_woken(moved, row))
        or (@moved[row] == moved.moved[row] and any i in position..rows.size { rows[i] == row })
    }

    @wake_around(y)
  }

  proof motors_leave_ready(self, old self, target)
}

// A block that has moved may have further to go, and may have made room for the blocks beside it.
inline fn Pins.wake_around(edit self, y: Int) {
  claim identical(self, Pins { ..old self, alarms: @alarms, moved: @moved })
  claim @moved == (old @moved).with_item_at(y, 0)
  claim @alarms.includes(old @alarms), @has_woken(old self, y)

  moved = replace(edit @moved[y], 0)
  @alarms.wake(y - 1, moved)
  @alarms.wake(y, with_sides(moved))
  @alarms.wake(y + 1, moved)
}

// Adds the blocks on either side. These are rotations, since bit 0 follows bit 63 in a long row.
inline fn with_sides(blocks: u64) -> u64 {
  claim every place: Place, near: Place {
    if has_block(blocks, place) and near.x >= 0 and place.x - 1 <= near.x <= place.x + 1 {
      has_block(result, near)
    }
  }

  blocks | blocks.rotate_left(1) | blocks.rotate_right(1)
}

inline fn Pins.make_moves(edit self, target: ProofOnly<[u8]>) {
  proved require @is_planning(target)

  claim identical(self, Pins { ..old self, bytes: @bytes, flips: @flips })
  claim @flips.is_empty(), @repeats_row(0, -1), @repeats_row(@grid.rows - 1, @grid.rows)
  claim @has_moved(old self, target)

  (columns, first) = (@grid.columns, margin_of(@grid))
  last = first + (@grid.rows - 1) * columns
  @flips.make(edit @bytes[first..])
  prove @has_moved(old self, target)
  spec heights = @scene().heights
  if @moved[0] != 0 { @bytes.copy_items(first, first - columns, columns) }
  if @moved[@grid.rows - 1] != 0 { @bytes.copy_items(last, last + columns, columns) }
  prove @scene().heights == heights
}
