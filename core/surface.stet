// The pins, the shape that they're heading for, and the bus that gets them there.
import ./block { bit_for, each_bit, widened }
import ./bus { Bus, Command }
import ./grid { Count, Grid, HeightMap, Place }
import ./hollow { Hollow }
import ./motion { Limits }
import ./pins { Pins }
import ./press { Press }
import ./scene { step_holds }

// The pins start halfway up.
pub const rest_height: u8 = 128

pub type Surface {
  pub readonly pins: Pins,
  pub readonly bus: Bus,
  pub readonly hollows: List<Hollow> = [],

  // The balls that came to rest in the last tick, in order.
  pub readonly newly_resting: List<Size> = [],
  pub readonly shape: Press,

  // How many of the hollows' pins each row has, and masks of the rows that have any.
  hollow_pins: List<Int>,
  hollow_rows: List<u64>,

  // Masks of the rows that the hollows dented when they were last pressed.
  dented_rows: List<u64>,

  // Masks of the rows in which a hollow may be ready for its next stage. That takes a move in the
  // row or beside it, unless the hollow has only just started.
  stirred_rows: List<u64>,

  // Whether the relief or a hollow has changed since the hollows were last pressed.
  is_stale: Bool = false,
}
  claim @shape.is_sound(),
    @shape.target.grid == @pins.grid,
    @shape.max_step == @pins.limits.max_step
  claim @pins.alarms.grid == @pins.grid
  claim @pins.is_ready(@shape.target.bytes)
  claim @is_stale or @shape.target.keeps_step(@shape.max_step)
  claim every method {
    @pins.grid == old @pins.grid and @pins.limits == old @pins.limits
  }

pub fn Surface.new(grid: Grid, limits: Limits, rows_per_tick: Count, hollow_depth: u8) -> Surface {
  no_rows = List.filled(grid.rows.ceil_div(64), u64(0))
  Surface {
    pins: Pins.flat(grid, rest_height, limits),
    bus: Bus.new(grid.rows, rows_per_tick),
    shape: Press.flat(grid, rest_height, limits.max_step, hollow_depth),
    hollow_pins: List.filled(grid.rows, 0),
    hollow_rows: no_rows,
    dented_rows: no_rows,
    stirred_rows: no_rows,
  }
}

// Starts the pins toward a relief, which must have been fitted to the step.
pub fn Surface.show(edit self, relief: HeightMap) {
  proved require relief.grid == @pins.grid, relief.keeps_step(@pins.limits.max_step)

  changed = @shape.set_relief(relief)
  for position, y in changed {
    invariant identical(@pins, (old @pins).with_alarms(@pins.alarms)),
      @pins.alarms.includes(old @pins.alarms)
    invariant every i in 0..position, place: Place {
      if @pins.grid.has(place) and place.y == changed[i] {
        @pins.alarms.is_off_target(place) and @pins.alarms.is_awake(place)
      }
    }

    @bus.mark_dirty(y)
    @pins.alarms.note_new_row(y)
  }

  @bus.start_sweep()
  @is_stale = true
}

// Whether to take a new relief. If one came before every row had had a turn at the last, a busy
// animation could keep the bus on the holding rows for good.
pub fn Surface.is_ready_for_relief(self) -> Bool { not @bus.is_sweeping() }

// The place mustn't be on or beside a pin of another hollow.
pub fn Surface.add_hollow(edit self, place: Place) {
  @hollows.push(Hollow.at(place, :forming))
  @shape.add(place)
  @count_pins(place.y, 1)
  @stirred_rows[place.y >> 6] |= bit_for(place.y)
  @is_stale = true
}

// Starts passing a ball to the pin beside it, which mustn't be beside a pin of another hollow.
pub inline fn Surface.start_hop(edit self, ball: Int, to: Place) {
  require @hollows[ball].stage is :resting, @hollows[ball].ball.distance_to(to) == 1

  @change_hollow(ball, Hollow { ball: @hollows[ball].ball, next: to, stage: :digging })
  @count_pins(to.y, 1)
  @stirred_rows[to.y >> 6] |= bit_for(to.y)
}

inline fn Surface.change_hollow(edit self, ball: Int, hollow: Hollow) {
  @hollows[ball] = hollow
  @shape.note_change(ball)
  @is_stale = true
}

inline fn Surface.count_pins(edit self, y: Int, added: Int) {
  @hollow_pins[y] += added
  edit mask = @hollow_rows[y >> 6]
  mask = (mask & ~bit_for(y)) | (u64(@hollow_pins[y] > 0) << (y & 63))
}

pub fn Surface.tick(edit self) {
  claim @has_moved_from(old @pins)

  if @is_stale { @reshape() }
  @move_pins()
  @settle_hollows()
}

// Whether the pins have kept to the step all the way, and only those in the commands' rows have
// moved.
pub spec fn Surface.has_moved_from(self, before: Pins) -> Bool {
  (from, to) = (before.scene(), @pins.scene())
  @pins.grid.keeps_step_between(from.heights, to.heights, @pins.limits.max_step)
    and every place: Place {
      if @pins.grid.has(place) {
        travel = if @bus.sent.has(place.y) { @pins.limits.max_travel } else { 0 }
        from.height(place) - travel <= to.height(place) <= from.height(place) + travel
      }
    }
}

simd fn Surface.reshape(edit self) {
  claim not @is_stale, identical(@pins.scene(), (old @pins).scene())

  @shape.update(@hollows, edit @pins.alarms)

  // The dented rows may have changed, and a pin that was held up as a wall may be free to move now.
  for position, edit band in @bus.bands {
    dented = @shape.dented.mask(position)
    band.dirty |= band.holding | dented | replace(edit @dented_rows[position], dented)
    band.holding = widened(@hollow_rows.size, position, at => @hollow_rows[at]) & band.rows
  }

  @is_stale = false
}

// This isn't a `simd fn`, or the pins' loops would be inlined here and lose their AVX-512 versions.
fn Surface.move_pins(edit self) {
  proved require not @is_stale

  claim @has_moved_from(old @pins)

  spec (scene, target) = (@pins.scene(), @shape.target.bytes)
  @bus.mark_awake_rows(@pins.alarms)
  @bus.fill(edit @pins, @shape.target.bytes)
  @pins.run_motors(@bus.sent, proof_only(target))
  proof step_holds(scene, @pins.scene().heights, target)

  // A row may have further to go, and may have made room for the rows beside it.
  for position in 0..@bus.bands.size {
    near = @bus.near_sent(position)
    @bus.bands[position].dirty |= near
    @stirred_rows[position] |= near
  }
}

simd fn Surface.settle_hollows(edit self) {
  claim @pins.scene().heights == (old @pins).scene().heights, @bus == old @bus

  @newly_resting.clear()
  for first in 0..@hollows.size by 64 {
    var stirred: u64 = 0
    for bit, hollow in @hollows[first..].first_items(64) {
      (a, b) = (hollow.ball.y, hollow.next.y)
      stirred |= (((@stirred_rows[a >> 6] >> (a & 63)) | (@stirred_rows[b >> 6] >> (b & 63))) & 1)
        << bit
    }

    each_bit(stirred, bit => @settle(first + bit))
  }

  @stirred_rows.fill(0)
}

inline fn Surface.settle(edit self, ball: Int) {
  claim @pins.scene().heights == (old @pins).scene().heights, @bus == old @bus

  before = @hollows[ball]
  after = before.settled(@pins.grid, @pins.heights()) else return
  if after.ball == before.ball {
    @pins.set_floor(after.next, true, proof_only(@shape.target.bytes))
  } else {
    @pins.set_floor(before.ball, false, proof_only(@shape.target.bytes))
    @count_pins(before.ball.y, -1)
  }

  if after.stage is :resting { @newly_resting.push(ball) }
  @change_hollow(ball, after)
}

// The command at a position among this tick's. The motors have finished it, so it's the row as it
// stands.
pub inline fn Surface.command(self, position: Int) -> Command {
  row = @bus.sent[position]
  Command { row, heights: @pins.row(row) }
}
