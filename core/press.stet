// Presses hollows into a relief, and presses again only those that change.
import ./block { Block, bits_below, blend, block_size, differences, load, store }
import ./cover { Cover, Span }
import ./dent { Dent, Funnel, Patch }
import ./grid { Grid, HeightMap, Place }
import ./hollow { Hollow }
import ./patches { Patches }

// At this distance from its center, even the gentlest funnel is above every pin.
const max_reach = 128
const middle = max_reach + block_size

type Pressed { dent: Dent, lowered_rows: Span, is_queued: Bool = false, is_crowded: Bool = false }

// A relief, and the same with its hollows, which is the shape that the pins head for. Each map has
// a spare block at its end, so that a block can be read at any pin.
pub type Press {
  max_step: u8 where it >= 2,
  depth: u8,
  relief: HeightMap,
  pub readonly target: HeightMap,

  // The rows in which the target differs from the relief.
  pub readonly dented: Cover,

  // How far a funnel has risen at each offset from its center, which is at `middle`.
  rises: [u8; 2 * middle],

  // These two are by the hollow's number.
  pressed: List<Pressed> = [],
  patches: Patches = Patches.new(),

  // The hollows that have to be pressed again, and those that others have forced deeper.
  queue: List<Size> = [],
  crowded: List<Size> = [],

  // Room to list the hollows that are near one.
  near: List<Size> = [],
}

pub fn Press.flat(grid: Grid, height: u8, max_step: u8, depth: u8) -> Press {
  relief = HeightMap { grid, bytes: List.filled(grid.pin_count() + block_size, height) }
  var rises = [u8(0); 2 * middle]
  for i, edit rise in rises { rise = u8(min((i - middle).abs() * max_step, 255)) }
  Press { max_step, depth, relief, target: relief, dented: Cover.new(grid.rows), rises }
}

// Changes the relief, which must have been fitted to max_step, and reports each row that differs.
// The target has no hollows in those rows until `update` is called.
pub fn Press.set_relief(edit self, relief: HeightMap, on_change: fn(Size)) {
  for y in 0..relief.grid.rows {
    if @relief.row(y) == relief.row(y) { continue }
    @relief.row(y).copy_from(relief.row(y))
    @target.row(y).copy_from(relief.row(y))
    on_change(y)
  }

  for number in 0..@pressed.size { @note_change(number) }
}

// Adds the next hollow, which the next `update` presses.
pub fn Press.add(edit self, place: Place) {
  funnel = Funnel { center: place, level: 255 }
  dent = Dent { bottom: funnel, shelf: funnel }
  lowered_rows = Span { start: place.y, end: place.y }
  @pressed.push(Pressed { dent, lowered_rows })
  @patches.push(dent.patch(lowered_rows, @relief.grid, @max_step))
  @note_change(@pressed.size - 1)
}

// Has the next `update` press a hollow again.
pub inline fn Press.note_change(edit self, number: Size) {
  if not replace(edit @pressed[number].is_queued, true) { @queue.push(number) }
}

// Makes the target the highest shape under the relief that has the hollows and keeps to the step.
// For each block around a changed hollow, it reports the row, the block's number in that row, and
// whether any of its pins changed.
//
// No pin of one hollow may be beside a pin of another. A wall is then at least a step above any
// other hollow's bottom, which leaves room for two levels below it.
pub inline fn Press.update(edit self, hollows: [Hollow], on_block: fn(Size, Size, Bool)) {
  // What forced a hollow deeper may have gone.
  while @crowded.pop() is some(number) {
    @pressed[number].is_crowded = false
    @note_change(number)
  }

  for position in 0..@queue.size {
    number = @queue[position]
    @pressed[number].dent = Dent.alone(hollows[number], @relief, @depth)
    @measure(number)
  }

  // From here on dents only get deeper, and each is painted again after it does.
  while @queue.pop() is some(number) {
    @pressed[number].is_queued = false
    @patches.find_near(number, edit @near)
    if not @near.is_empty() { @sink_with_near(number) }
    if not @pressed[number].is_queued { @paint(number, on_block) }
  }
}

// Until it's painted, a hollow's patch covers its old dent as well as its new one.
inline fn Press.measure(edit self, number: Size) {
  edit pressed = @pressed[number]
  rows = pressed.dent.lowered_rows(@relief, @max_step)
  @dented.move(replace(edit pressed.lowered_rows, rows), rows)
  patch = pressed.dent.patch(rows, @relief.grid, @max_step)
  @patches.set(number, patch.joined(@patches.all[number]))
}

// In another hollow's side, a hollow may not be below its walls. Going deeper can lower other
// hollows' walls in turn.
simd fn Press.sink_with_near(edit self, number: Size) {
  for position in 0..@near.size {
    for (sinking, other) in [(number, @near[position]), (@near[position], number)] {
      beside = @pressed[other].dent
      if not @pressed[sinking].dent.sink_beside(beside, @max_step) { continue }
      @measure(sinking)
      @note_change(sinking)
      if not replace(edit @pressed[sinking].is_crowded, true) { @crowded.push(sinking) }
    }
  }
}

// Works out the target afresh in a hollow's patch, from the relief and the dents that reach it.
inline fn Press.paint(edit self, number: Size, on_block: fn(Size, Size, Bool)) {
  Patch { columns, rows } = @patches.all[number]
  Pressed { dent, lowered_rows, .. } = @pressed[number]
  for column in columns.start / block_size..=(columns.end - 1) / block_size {
    x = column * block_size
    inside = bits_below(columns.end - x) & ~bits_below(columns.start - x)
    (bottom, shelf) = (@section(dent.bottom, x), @section(dent.shelf, x))
    for y in rows.start..rows.end {
      at = y * @relief.grid.columns + x
      var heights = load(@relief.bytes, at)
      @lower(edit heights, bottom, y - dent.bottom.center.y)
      @lower(edit heights, shelf, y - dent.shelf.center.y)
      for other in @near {
        beside = @pressed[other].dent
        @lower(edit heights, @section(beside.bottom, x), y - beside.bottom.center.y)
        @lower(edit heights, @section(beside.shelf, x), y - beside.shelf.center.y)
      }

      before = load(@target.bytes, at)
      heights = blend(inside, heights, before)
      store(edit @target.bytes, at, heights)
      on_block(y, column, differences(heights, before) != 0)
    }
  }

  @patches.set(number, dent.patch(lowered_rows, @relief.grid, @max_step))
}

// A funnel's heights along its own row, in the block that starts at column x.
inline fn Press.section(self, funnel: Funnel, x: Int) -> Block {
  var heights = load(@rises, middle + (x - funnel.center.x).clamp(-middle, max_reach))
  for k in 0..block_size { heights[k] = heights[k].saturating_add(funnel.level) }
  heights
}

// Lowers a block onto a funnel whose center is some rows away.
inline fn Press.lower(self, edit heights: Block, section: Block, rows_away: Int) {
  rise = @rises[middle + rows_away.clamp(-max_reach, max_reach)]
  for k in 0..block_size {
    heights[k] = min(heights[k], section[k].saturating_add(rise))
  }
}
