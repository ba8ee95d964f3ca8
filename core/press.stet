// Presses hollows into a relief, and presses again only those that change.
import ./alarms { Alarms }
import ./block { Block, all_if, bit_for, bits_below, blend, block_size, differences, load, store }
import ./cover { Cover, Span }
import ./dent { Dent, Funnel, Patch, dent_has_walls, dent_keeps_step }
import ./grid { Grid, HeightMap, Place }
import ./hollow { Hollow }
import ./patches { Patches, lists_near }

part proofs/press

// At this distance from its center, even the gentlest funnel is above every pin.
const max_reach = 128
const middle = max_reach + block_size

type Pressed {
  dent: Dent,
  lowered_rows: Span,
  is_queued: Bool = false,

  // Whether it has forced another hollow deeper, since it was last pressed afresh.
  has_sunk_another: Bool = false,
}

// A relief, and the same with its hollows, which is the shape that the pins head for. Each map has
// a spare block at its end, so that a block can be read at any pin.
pub type Press {
  pub readonly max_step: u8 where it >= 2,
  depth: u8,
  relief: HeightMap,
  pub readonly target: HeightMap,

  // The rows in which the target differs from the relief.
  pub readonly dented: Cover,

  // How far a funnel has risen at each offset from its center, which is at `middle`.
  rises: [u8; 2 * middle],

  // These two are by the hollow's number.
  pressed: List<Pressed> = [],
  patches: Patches = Patches.new(),

  // The hollows that have to be pressed again.
  queue: List<Size> = [],

  // Room to list the hollows that are near one.
  near: List<Size> = [],
}
  claim @target.grid == @relief.grid, @patches.all.size == @pressed.size
  claim @relief.bytes.size == @relief.grid.columns * @relief.grid.rows + block_size
  claim @target.bytes.size == @relief.bytes.size
  claim @relief.keeps_step(@max_step)
  claim every i in 0..2 * middle {
    @rises[i] == min(max(i - middle, middle - i) * @max_step, 255)
  }
  claim every patch in @patches.all { patch.is_on(@relief.grid) }
  claim every y: Int {
    @dented.count(y) == @pressed.count(pressed => pressed.lowered_rows.has(y))
  }
  claim every method {
    @max_step == old @max_step and @target.grid == old @target.grid
  }

pub fn Press.flat(grid: Grid, height: u8, max_step: u8, depth: u8) -> Press {
  claim result.knows([]), result.is_sound(), result.max_step == max_step, result.target.grid == grid
  claim every place: Place { not result.is_dented(place) }
  claim every place: Place {
    if grid.has(place) { result.target.height(place) == height }
  }

  relief = HeightMap { grid, bytes: List.filled(grid.pin_count() + block_size, height) }
  var rises = [u8(0); 2 * middle]
  for i, edit rise in rises { rise = u8(min((i - middle).abs() * max_step, 255)) }
  Press { max_step, depth, relief, target: relief, dented: Cover.new(grid.rows), rises }
}

// Changes the relief, which must have been fitted to max_step, and returns the rows that differ.
// The target has no hollows in those rows until `update` is called.
pub fn Press.set_relief(edit self, relief: HeightMap) -> List<Size> {
  proved require relief.grid == @target.grid, relief.keeps_step(@max_step), @is_sound()

  claim @is_sound(), @has_queued_since(old self)
  claim every place: Place {
    if @is_dented(place) { (old self).is_dented(place) }
  }

  claim every place: Place {
    if relief.grid.has(place) and not result.has(place.y) {
      @target.height(place) == (old @target).height(place)
    }
  }

  for number in 0..@pressed.size {
    invariant every earlier in 0..number { @pressed[earlier].is_queued }

    @note_change(number)
  }

  spec before = self
  grid = relief.grid
  var changed = List<Size>()
  for y in 0..grid.rows {
    invariant @relief.grid == grid, @target.grid == grid
    invariant @relief.bytes.size == before.relief.bytes.size,
      @target.bytes.size == before.relief.bytes.size
    invariant every place: Place {
      if grid.has(place) {
        @relief.height(place) == (if place.y < y { relief } else { before.relief }).height(place)
          and (@target.height(place) == @relief.height(place)
            or before.target.height(place) != before.relief.height(place))
      }
    }

    if @relief.row(y) == relief.row(y) { continue }
    @relief.row(y).copy_from(relief.row(y))
    @target.row(y).copy_from(relief.row(y))
    changed.push(y)
  }

  changed
}

// Adds the next hollow, which the next `update` presses.
pub fn Press.add(edit self, place: Place) {
  require @target.grid.has(place)
  proved require @is_sound()

  claim @is_sound(), @target == old @target, @relief == old @relief
  claim @pressed.size == (old @pressed).size + 1, @is_queued((old @pressed).size)
  claim @pressed[..(old @pressed).size] == old @pressed

  funnel = Funnel { center: place, level: 255 }
  dent = Dent { bottom: funnel, shelf: funnel }
  lowered_rows = Span { start: place.y, end: place.y }
  @patches.push(dent.patch(lowered_rows, @relief.grid, @max_step))
  @queue.push(@pressed.size)
  @pressed.push(Pressed { dent, lowered_rows, is_queued: true })
}

// Has the next `update` press a hollow again.
pub inline fn Press.note_change(edit self, number: Size) {
  claim if (old self).is_sound() { @is_sound() }
  claim @target == old @target, @relief == old @relief
  claim @has_queued_since(old self), @is_queued(number)

  if not replace(edit @pressed[number].is_queued, true) { @queue.push(number) }
}

// Makes the target the highest shape under the relief that has the hollows and keeps to the step.
// It wakes the blocks in which the target changes.
//
// No pin of one hollow may be beside a pin of another. A wall is then at least a step above any
// other hollow's bottom, which leaves room for two levels below it.
pub inline fn Press.update(edit self, hollows: [Hollow], edit alarms: Alarms) {
  proved require @is_sound(), alarms.grid == @target.grid
  proved require @knows(hollows), every hollow in hollows { hollow.is_on(@target.grid) }

  claim @is_sound(), @knows(hollows), @target.keeps_step(@max_step)
  claim every hollow in hollows { hollow.has_walls(@target.grid, @target.bytes) }
  claim alarms.follows(old alarms, @target.bytes, old @target.bytes)
  claim @relief == old @relief
  claim every place: Place {
    if @is_dented(place) { @dented.count(place.y) > 0 }
  }

  // The queue grows as this goes.
  var position = 0
  while position < @queue.size {
    invariant @is_sound(),
      @knows(hollows),
      @max_step == old @max_step,
      @target == old @target,
      @relief == old @relief
    invariant every number in 0..@pressed.size {
      (@is_measured(number) and @pressed[number].dent.is_for(hollows[number]))
        or any i in position..@queue.size { @queue[i] == number }
    }

    number = @queue[position]
    if @pressed[number].has_sunk_another { @queue_held_down(number) }
    @reshape(number, Dent.alone(hollows[number], @relief, @depth))
    position += 1
  }

  // From here on dents only get deeper, and each is painted again after it does.
  while @queue.pop() is some(number) {
    invariant @is_painting(-1), @max_step == old @max_step, @relief == old @relief
    invariant @pressed.size == hollows.size
    invariant every each in 0..hollows.size { @pressed[each].dent.is_for(hollows[each]) }
    invariant alarms.follows(old alarms, @target.bytes, old @target.bytes)

    @pressed[number].is_queued = false
    @patches.find_near(number, edit @near)
    if not @near.is_empty() { @sink_with_near(number) }
    if not @pressed[number].is_queued { @paint(number, edit alarms) }
  }

  proof painted_keeps_step(self)
  proof painted_has_walls(self, hollows)
}

// Queues the hollows that may rise once one's dent has gone. Any other was forced to its depth by
// dents that are still there, or is queued in turn along with one of those.
simd fn Press.queue_held_down(edit self, number: Size) {
  proved require @is_sound()

  claim @is_sound(), @has_queued_since(old self), @target == old @target, @relief == old @relief
  claim @patches.all == (old @patches).all
  claim every each in 0..@pressed.size {
    @pressed[each].lowered_rows == (old @pressed)[each].lowered_rows
  }

  claim @queue.size >= (old @queue).size,
    every i in 0..(old @queue).size { @queue[i] == (old @queue)[i] }

  @pressed[number].has_sunk_another = false
  @patches.find_near(number, edit @near)
  for position in 0..@near.size {
    other = @near[position]
    if @pressed[other].dent.is_held_down_by(@pressed[number].dent, @max_step) {
      @note_change(other)
    }
  }
}

// Gives a hollow a new dent, and queues it. Until it's painted, its patch covers its old dent too.
inline fn Press.reshape(edit self, number: Size, dent: Dent) {
  proved require dent.is_dug_into(@relief)

  claim @is_measured(number), @pressed[number].is_queued, @pressed[number].dent == dent
  claim identical(self, Press {
    ..old self,
    pressed: @pressed,
    patches: @patches,
    queue: @queue,
    dented: @dented,
  })

  claim @pressed.size == (old @pressed).size
  claim every other in 0..@pressed.size {
    other == number
      or (@pressed[other] == (old @pressed)[other]
        and @patches.all[other] == (old @patches).all[other])
  }

  claim @queue == if (old @pressed)[number].is_queued { old @queue } else { old @queue + [number] }
  claim every current: Int {
    if (old self).is_painted_except(current) { @is_painted_except(current) }
  }

  @note_change(number)
  rows = dent.lowered_rows(@relief, @max_step)
  edit pressed = @pressed[number]
  pressed.dent = dent
  @dented.move(replace(edit pressed.lowered_rows, rows), rows)
  patch = dent.patch(rows, @relief.grid, @max_step)
  @patches.set(number, patch.joined(@patches.all[number]))
}

// In another hollow's side, a hollow may not be below its walls. Going deeper can lower other
// hollows' walls in turn.
simd fn Press.sink_with_near(edit self, number: Size) {
  proved require @is_painting(number), @knows_near(number)

  claim @is_painting(number), @knows_near(number), @target == old @target, @has_ground_of(old self)
  claim @has_sunk(number, @near.size)

  for position in 0..@near.size {
    invariant @has_sunk(number, position)

    @sink(number, @near[position], proof_only(number))
    @sink(@near[position], number, proof_only(number))
  }
}

inline fn Press.sink(edit self, sinking: Size, other: Size, current: ProofOnly<Size>) {
  proved require @is_painting(current),
    @knows_near(current),
    sinking == current or @near.has(sinking)

  claim @is_painting(current),
    @knows_near(current),
    @near == old @near,
    @target == old @target,
    @has_ground_of(old self)
  claim @is_queued(sinking) or @is_clear(sinking, other)
  claim every number in 0..@pressed.size {
    @pressed[number].is_queued
      or (not (old @pressed)[number].is_queued
        and @pressed[number].dent == (old @pressed)[number].dent)
  }

  var dent = copy @pressed[sinking].dent
  if not dent.sink_beside(@pressed[other].dent, @max_step) { return }
  @reshape(sinking, dent)
  @pressed[other].has_sunk_another = true
}

// Works out the target afresh in a hollow's patch, from the relief and the dents that reach it.
inline fn Press.paint(edit self, number: Size, edit alarms: Alarms) {
  proved require @is_painting(number), lists_near(@near, @patches.all, number, @pressed.size)
  proved require not @pressed[number].is_queued,
    @has_sunk(number, @near.size),
    alarms.grid == @target.grid

  claim @has_ground_of(old self)
  claim @is_painting(-1), alarms.follows(old alarms, @target.bytes, old @target.bytes)

  proof far_dents_are_clear(self, number)
  Patch { columns, rows } = @patches.all[number]
  Pressed { dent, lowered_rows, .. } = @pressed[number]
  for column in columns.start / block_size..(columns.end - 1) / block_size + 1 {
    x = column * block_size
    inside = bits_below(columns.end - x) & ~bits_below(columns.start - x)
    (bottom, shelf) = (@section(dent.bottom, x), @section(dent.shelf, x))
    for y in rows.start..rows.end {
      invariant @has_painted(old self, number, column, y)
      invariant alarms.follows(old alarms, @target.bytes, old @target.bytes)

      heights = @pressed_block(number, x, y, bottom, shelf)
      has_changed = replace_pins(edit @target, x, y, inside, heights)
      alarms.note_new_target(y, all_if(has_changed) & bit_for(column))
    }
  }

  proof patch_is_painted(self, old self, number)
  spec painted = self
  @patches.set(number, dent.patch(lowered_rows, @relief.grid, @max_step))
  prove every place: Place {
    if @relief.grid.has(place) and painted.is_painted(place) { @is_painted(place) }
  }
}

// Writes the pins in a mask, of the block that starts at (x, y). Returns true if any has changed.
inline fn replace_pins(edit map: HeightMap, x: Int, y: Int, mask: u64, heights: Block) -> Bool {
  proved require x >= 0,
    every k in 0..block_size {
      if has_bit(mask, k) { x + k < map.grid.columns }
    }

  claim map.grid == old map.grid, map.bytes.size == (old map.bytes).size
  claim every place: Place {
    if map.grid.has(place) {
      map.height(place)
        == if place.y == y and has_bit(mask, place.x - x) {
          heights[place.x - x]
        } else {
          (old map).height(place)
        }
    }
  }

  claim result or map.bytes == old map.bytes

  at = y * map.grid.columns + x
  before = load(map.bytes, at)
  after = blend(mask, heights, before)
  store(edit map.bytes, at, after)
  differences(after, before) != 0
}

// The block that starts at (x, y), with the dents of a hollow and those near it. `bottom` and
// `shelf` are the sections of its own.
inline fn Press.pressed_block(
  self,
  number: Size,
  x: Int,
  y: Int,
  bottom: Block,
  shelf: Block,
) -> Block {
  proved require number < @pressed.size
  proved require is_section(bottom, @pressed[number].dent.bottom, x, @max_step)
  proved require is_section(shelf, @pressed[number].dent.shelf, x, @max_step)

  claim @is_pressed_block(result, x, y, number, @near.size)

  var heights = load(@relief.bytes, y * @relief.grid.columns + x)
  @lower_to_dent(edit heights, @pressed[number].dent, x, y, bottom, shelf)
  for position, other in @near {
    // Each pin is the lowest of the relief and the dents so far.
    invariant @is_pressed_block(heights, x, y, number, position)

    beside = @pressed[other].dent
    @lower_to_dent(
      edit heights,
      beside,
      x,
      y,
      @section(beside.bottom, x),
      @section(beside.shelf, x),
    )
  }

  heights
}

inline fn Press.lower_to_dent(
  self,
  edit heights: Block,
  dent: Dent,
  x: Int,
  y: Int,
  bottom: Block,
  shelf: Block,
) {
  proved require is_section(bottom, dent.bottom, x, @max_step),
    is_section(shelf, dent.shelf, x, @max_step)

  claim every place: Place {
    if place.y == y and x <= place.x < x + block_size {
      heights[place.x - x] == min(Int((old heights)[place.x - x]), dent.height(place, @max_step))
    }
  }

  @lower(edit heights, bottom, y - dent.bottom.center.y)
  @lower(edit heights, shelf, y - dent.shelf.center.y)
}

// A funnel's heights along its own row, in the block that starts at column x.
inline fn Press.section(self, funnel: Funnel, x: Int) -> Block {
  claim is_section(result, funnel, x, @max_step)

  var heights = load(@rises, middle + (x - funnel.center.x).clamp(-middle, max_reach))
  for k in 0..block_size { heights[k] = heights[k].saturating_add(funnel.level) }
  heights
}

// Lowers a block onto a funnel whose center is some rows away.
inline fn Press.lower(self, edit heights: Block, section: Block, rows_away: Int) {
  claim every k in 0..block_size {
    heights[k] == min(Int((old heights)[k]), section[k] + max(rows_away, -rows_away) * @max_step)
  }

  rise = @rises[middle + rows_away.clamp(-max_reach, max_reach)]
  for k in 0..block_size {
    heights[k] = min(heights[k], section[k].saturating_add(rise))
  }
}
