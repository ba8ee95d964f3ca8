// The pins, the shape that they're heading for, and the bus that gets them there.
import bitset { BitSet }
import ./bus { Bus, Command }
import ./grid { Count, Grid, HeightMap }
import ./motion { Limits }

// The pins start halfway up.
pub const rest_height: u8 = 128

pub type Surface {
  pub readonly pins: HeightMap,
  pub readonly bus: Bus,
  limits: Limits,
  target: HeightMap,

  // Room to work out one row's command.
  next_row: List<u8>,
}

pub fn Surface.new(grid: Grid, limits: Limits, rows_per_tick: Count) -> Surface {
  Surface {
    pins: HeightMap.flat(grid, rest_height),
    bus: Bus.new(grid.columns, rows_per_tick),
    limits,
    target: HeightMap.flat(grid, rest_height),
    next_row: List.filled(grid.columns, u8(0)),
  }
}

// Starts the pins toward a relief, which must have been fitted to the step.
pub fn Surface.show(edit self, relief: HeightMap) {
  for y in 0..@pins.grid.rows {
    if @target.row(y) == relief.row(y) { continue }
    @target.row(y).copy_from(relief.row(y))
    @bus.mark_dirty(y)
  }

  @bus.start_sweep()
}

// Whether to take a new relief. If one came before every row had had a turn at the last, a busy
// animation could keep the bus on a few rows for good.
pub fn Surface.is_ready_for_relief(self) -> Bool { not @bus.is_sweeping() }

pub fn Surface.tick(edit self) {
  claim @bus.sent.size <= @bus.allowance

  // Every command is worked out before any pin moves, since the motors all run at once.
  @bus.start_tick()
  while @bus.take_turn(BitSet.new()) is some(y) {
    motion.next_row(@pins, @target, y, @limits, edit @next_row)
    if @next_row != @pins.row(y) { @bus.send(Command { row: y, heights: @next_row }) }
  }

  for position in 0..@bus.sent.size {
    command = @bus.command(position)
    y = command.row
    @pins.row(y).copy_from(command.heights)

    // The row may have further to go, and may have made room for the rows beside it.
    for near in max(y - 1, 0)..min(y + 2, @pins.grid.rows) { @bus.mark_dirty(near) }
  }
}
