// The pins, the shape that they're heading for, and the bus that gets them there.
import bitset { BitSet }
import pintable { Command }
import ./bus { Bus }
import /core/grid { Count, Grid, HeightMap, Place }
import ./hollow { Hollow }
import ./motion { Limits }
import ./press { Press }

// The pins start halfway up.
pub const rest_height: u8 = 128

pub type Surface {
  pub readonly pins: HeightMap,
  pub readonly bus: Bus,
  pub readonly hollows: List<Hollow> = [],
  limits: Limits,
  shape: Press,
  holding_rows: BitSet = BitSet.new(),

  // Whether the relief or a hollow has changed since the hollows were last pressed.
  is_stale: Bool = false,

  // Room to work out one row's command.
  next_row: List<u8>,
}

pub fn Surface.new(grid: Grid, limits: Limits, rows_per_tick: Count, hollow_depth: u8) -> Surface {
  flat = HeightMap.flat(grid, rest_height)
  Surface {
    pins: flat,
    bus: Bus.new(grid.columns, rows_per_tick),
    limits,
    shape: Press.new(flat, limits.max_step, hollow_depth),
    next_row: List.filled(grid.columns, u8(0)),
  }
}

// Starts the pins toward a relief, which must have been fitted to the step.
pub fn Surface.show(edit self, relief: HeightMap) {
  @shape.set_relief(relief, y => @bus.mark_dirty(y))
  @bus.start_sweep()
  @is_stale = true
}

// Whether to take a new relief. If one came before every row had had a turn at the last, a busy
// animation could keep the bus on the holding rows for good.
pub fn Surface.is_ready_for_relief(self) -> Bool { not @bus.is_sweeping() }

pub fn Surface.is_at_target(self) -> Bool { @pins.bytes == @shape.target.bytes }

pub fn Surface.is_below_target(self, y: Int) -> Bool {
  for x, height in @pins.row(y) {
    if height < @shape.target.row(y)[x] { return true }
  }

  false
}

pub fn Surface.was_passed_over(self, y: Int) -> Bool {
  @bus.sent.size == @bus.allowance and not @bus.sent.has(y) and not @holding_rows.has(y)
}

// Whether the holding rows left any of the last tick's allowance.
pub fn Surface.had_spare_room(self) -> Bool {
  @bus.sent.count(y => @holding_rows.has(y)) < @bus.allowance
}

// The place mustn't be on or beside a pin of another hollow.
pub fn Surface.add_hollow(edit self, place: Place) {
  @hollows.push(Hollow { ball: place })
  @is_stale = true
}

// Starts passing a ball to the pin beside it, which mustn't be beside a pin of another hollow.
pub fn Surface.start_hop(edit self, ball: Int, to: Place) {
  require @hollows[ball].stage is :resting, @hollows[ball].ball.distance_to(to) == 1

  @hollows[ball].stage = :digging(to)
  @is_stale = true
}

pub fn Surface.tick(edit self) {
  if @is_stale { @reshape() }
  @fill_bus()
  @run_motors()
  for edit each in @hollows {
    stage = each.stage
    each.settle(@pins)
    if each.stage != stage { @is_stale = true }
  }
}

fn Surface.reshape(edit self) {
  // A pin that was held up as a wall may be free to move now.
  for y in @holding_rows.iter() { @bus.mark_dirty(y) }
  @holding_rows.clear()
  for each in @hollows {
    (first, last) = each.row_span(@pins.grid)
    for y in first..=last { @holding_rows.add(y) }
  }

  @shape.set_hollows(@hollows, y => @bus.mark_dirty(y))
  @is_stale = false
}

// Every command is worked out before any pin moves, since the motors all run at once.
fn Surface.fill_bus(edit self) {
  @bus.start_tick()
  while @bus.take_turn(@holding_rows) is some(y) {
    motion.next_row(@pins, @shape.target, y, @limits, edit @next_row)
    if @holding_rows.has(y) {
      for each in @hollows { each.keep_walls(@pins, y, edit @next_row) }
    }

    if @next_row != @pins.row(y) { @bus.send(Command { row: y, heights: @next_row }) }
  }
}

fn Surface.run_motors(edit self) {
  for position in 0..@bus.sent.size {
    command = @bus.command(position)
    y = command.row
    @pins.row(y).copy_from(command.heights)

    // The row may have further to go, and may have made room for the rows beside it.
    for near in max(y - 1, 0)..min(y + 2, @pins.grid.rows) { @bus.mark_dirty(near) }
  }
}
