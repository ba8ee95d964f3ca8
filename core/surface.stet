// The pins, the shape that they're heading for, and the bus that gets them there.
import ./block { bit_for, has_row, lowest_bit }
import ./bus { Bus, Command }
import ./grid { Count, Grid, HeightMap, Place }
import ./hollow { Hollow }
import ./motion { Limits }
import ./pins { Pins }
import ./press { Press }
import ./row_counts { RowCounts }
import ./scene { Scene, step_holds, still_rows_stay, wall_holds }

part proofs/surface

// The pins start halfway up.
pub const rest_height: u8 = 128

pub type Surface {
  pub readonly pins: Pins,
  pub readonly bus: Bus,
  pub readonly hollows: List<Hollow> = [],

  // The balls that came to rest in the last tick, in order.
  pub readonly newly_resting: List<Size> = [],
  pub readonly shape: Press,

  // How many of the hollows' pins each row has.
  hollow_pins: RowCounts,

  // Masks of the rows that the hollows dented when they were last pressed.
  dented_rows: List<u64>,

  // Masks of the rows in which a hollow may be ready for its next stage. That takes a move in the
  // row or beside it, unless the hollow has only just started.
  stirred_rows: List<u64>,

  // Whether the relief or a hollow has changed since the hollows were last pressed.
  is_stale: Bool = false,
}
  claim @shape.is_sound(),
    @shape.target.grid == @pins.grid,
    @shape.max_step == @pins.limits.max_step
  claim @pins.alarms.grid == @pins.grid
  claim @pins.is_ready(@shape.target.bytes)
  claim @is_stale or @shape.target.keeps_step(@shape.max_step)
  claim every hollow in @hollows { hollow.is_on(@pins.grid) }
  claim are_apart(@hollows), are_floors_of(@pins.scene(), @hollows)
  claim every hollow in @hollows { hollow.has_walls(@pins.grid, @pins.scene().heights) }
  claim @shape.knows(@hollows)
  claim @is_stale or every hollow in @hollows { hollow.has_walls(@pins.grid, @shape.target.bytes) }
  claim @hollow_pins.counts.size == @pins.grid.rows, @bus.row_count == @pins.grid.rows
  claim every y in 0..@pins.grid.rows { @hollow_pins.counts[y] == pins_in_row(@hollows, y) }

  // The bus's holding rows are the balls' rows.
  claim @is_stale
    or every y in 0..@pins.grid.rows { @bus.marks(y).is_holding == is_holding(@hollows, y) }

  // No row that can move is left out of the queue. Those beside a new floor or wall are still
  // marked as holding, so they join it when the hollows are next pressed.
  claim every y: Int {
    if @can_move(y) {
      @bus.marks(y).is_dirty or (@is_stale and @bus.marks(y).is_holding)
    }
  }
  claim @dented_rows.size == @bus.bands.size
  claim every place: Place {
    if @shape.is_dented(place) { has_row(@dented_rows, place.y) }
  }
  claim every method {
    @pins.grid == old @pins.grid and @pins.limits == old @pins.limits
  }

pub fn Surface.new(grid: Grid, limits: Limits, rows_per_tick: Count, hollow_depth: u8) -> Surface {
  claim result.pins.grid == grid, result.pins.limits == limits
  claim result.bus.allowance == rows_per_tick, result.hollows.size == 0

  no_rows = List.filled(grid.rows.ceil_div(64), u64(0))
  Surface {
    pins: Pins.flat(grid, rest_height, limits),
    bus: Bus.new(grid.rows, rows_per_tick),
    shape: Press.flat(grid, rest_height, limits.max_step, hollow_depth),
    hollow_pins: RowCounts.new(grid.rows),
    dented_rows: no_rows,
    stirred_rows: no_rows,
  }
}

// Starts the pins toward a relief, which must have been fitted to the step.
pub fn Surface.show(edit self, relief: HeightMap) {
  proved require relief.grid == @pins.grid, relief.keeps_step(@pins.limits.max_step)

  claim @hollows == old @hollows, identical(@pins.scene(), (old @pins).scene())

  changed = @shape.set_relief(relief)
  for position, y in changed {
    invariant identical(@pins, (old @pins).with_alarms(@pins.alarms)),
      @pins.alarms.includes(old @pins.alarms)
    invariant every i in 0..position, place: Place {
      if @pins.grid.has(place) and place.y == changed[i] {
        @pins.alarms.is_off_target(place) and @pins.alarms.is_awake(place)
      }
    }

    invariant every row: Int {
      @bus.marks(row)
        == (old @bus).marks(row).dirtied_if(any i in 0..position { changed[i] == row })
    }

    @bus.mark_dirty(y)
    @pins.alarms.note_new_row(y)
  }

  @bus.start_sweep()
  @is_stale = true
}

// Whether to take a new relief. If one came before every row had had a turn at the last, a busy
// animation could keep the bus on the holding rows for good.
pub fn Surface.is_ready_for_relief(self) -> Bool { not @bus.is_sweeping() }

// Whether the last tick ended with every pin where the relief and that tick's hollows put it.
pub fn Surface.has_formed(self) -> Bool { @pins.is_at(@shape.target.bytes) }

// Whether the last tick ended with any of a row's pins lower than that.
pub simd fn Surface.has_low_pin(self, y: Size) -> Bool {
  if @pins.alarms.row(y).off_target == 0 { return false }
  (heights, goals) = (@pins.row(y), @shape.target.row(y))
  var deepest: u8 = 0
  for x in 0..heights.size {
    deepest = max(deepest, max(goals[x], heights[x]) - heights[x])
  }

  deepest > 0
}

pub fn Surface.add_hollow(edit self, place: Place) {
  require @pins.grid.has(place)
  proved require every hollow in @hollows { not hollow.touches(place) }

  claim @hollows == old @hollows + [Hollow { ball: place, next: place, stage: :forming }]

  @hollows.push(Hollow.at(place, :forming))
  @shape.add(place)
  @hollow_pins.add(place.y, 1)
  @stirred_rows[place.y >> 6] |= bit_for(place.y)
  @is_stale = true
}

// Starts passing a ball to the pin beside it.
pub inline fn Surface.start_hop(edit self, ball: Int, to: Place) {
  require @hollows[ball].stage is :resting, @hollows[ball].ball.distance_to(to) == 1
  require @pins.grid.has(to)
  proved require every other in 0..@hollows.size {
    other == ball or not @hollows[other].touches(to)
  }

  claim @hollows == (old @hollows).with_item_at(ball, Hollow {
    ball: (old @hollows)[ball].ball,
    next: to,
    stage: :digging,
  })

  claim identical(@pins, old @pins)

  @hollows[ball] = Hollow { ball: @hollows[ball].ball, next: to, stage: :digging }
  @shape.note_change(ball)
  @hollow_pins.add(to.y, 1)
  @stirred_rows[to.y >> 6] |= bit_for(to.y)
  @is_stale = true
}

pub fn Surface.tick(edit self) {
  claim @has_followed_rule((old @pins).scene())
  claim @has_moved_from(old @pins), @has_advanced_from(old @hollows)
  claim @has_shared_bus((old @pins).scene(), old @hollows)
  claim @has_kept_walls((old @pins).scene(), old @hollows)

  if @is_stale { @reshape() }
  @move_pins()
  @settle_hollows()
}

simd fn Surface.reshape(edit self) {
  claim not @is_stale, identical(@pins.scene(), (old @pins).scene()), @hollows == old @hollows

  @shape.update(@hollows, edit @pins.alarms)
  prove every y: Int {
    if @pins.scene().can_move(y, @shape.target.bytes) {
      (old self).can_move(y) or has_row(old @dented_rows, y) or @shape.dented.count(y) > 0
    }
  }

  proof counts_find_holding(@hollows, @hollow_pins, @pins.grid)
  for position in 0..@bus.bands.size {
    invariant every y in 0..min(64 * position, @pins.grid.rows) {
      @bus.marks(y).is_holding == is_holding(@hollows, y)
    }

    invariant every y: Int {
      before = (old @bus).marks(y)
      if 0 <= y < 64 * position {
        has_row(@dented_rows, y) == (@shape.dented.count(y) != 0)
          and (@bus.marks(y).is_dirty
            or not (before.is_dirty
              or before.is_holding
              or has_row(old @dented_rows, y)
              or has_row(@dented_rows, y)))
      } else {
        @bus.marks(y) == before and has_row(@dented_rows, y) == has_row(old @dented_rows, y)
      }
    }

    // The target may have changed in the rows that are dented, and those that were.
    dented = @shape.dented.mask(position)
    @bus.mark_band_dirty(position, dented | replace(edit @dented_rows[position], dented))
    @bus.set_holding(position, @hollow_pins.near_mask(position))
  }

  prove every y: Int {
    if @can_move(y) { @bus.marks(y).is_dirty }
  }

  @is_stale = false
}

// This isn't a `simd fn`, or the pins' loops would be inlined here and lose their AVX-512 versions.
fn Surface.move_pins(edit self) {
  proved require not @is_stale

  claim @has_followed_rule((old @pins).scene())
  claim @has_moved_from(old @pins), @hollows == old @hollows, not @is_stale
  claim @has_shared_bus((old @pins).scene(), @hollows),
    @has_kept_walls((old @pins).scene(), @hollows)

  spec (scene, target) = (@pins.scene(), @shape.target.bytes)
  @bus.mark_awake_rows(@pins.alarms)
  @bus.fill(edit @pins, @shape.target.bytes)
  @pins.run_motors(@bus.sent, proof_only(target))
  proof step_holds(scene, @pins.scene().heights, target)
  proof walls_hold(scene, @pins.scene().heights, target, @hollows)

  spec filled = @bus

  // A row may have further to go, and may have made room for the rows beside it.
  for position in 0..@bus.bands.size {
    invariant every y: Int {
      @bus.marks(y) == filled.marks(y).dirtied_if(@bus.marks(y).is_dirty)
    }

    invariant every y in 0..min(64 * position, @pins.grid.rows) {
      @bus.marks(y).is_dirty
        or not (filled.marks(y - 1).is_sent
          or filled.marks(y).is_sent
          or filled.marks(y + 1).is_sent)
    }

    near = @bus.near_sent(position)
    @bus.mark_band_dirty(position, near)
    @stirred_rows[position] |= near
  }

  proof still_rows_stay(@pins.scene(), scene, target, target)
}

simd fn Surface.settle_hollows(edit self) {
  proved require not @is_stale

  claim @is_settling(old self, @hollows.size)

  @newly_resting.clear()
  var first: Size = 0
  while first < @hollows.size {
    var rest = @stirred_hollows(first)
    spec var done = first
    while rest != 0 {
      invariant @is_settling(old self, done), done <= first + 64
      invariant every k in 0..64 {
        if has_bit(rest, k) { first + k >= done }
      }

      proof lowest_bit(rest)
      ball = first + rest.trailing_zeros()
      rest &= rest - 1
      @settle(ball)
      spec done = ball + 1
    }

    first += 64
  }

  @stirred_rows.fill(0)
}

// A bit for each of 64 hollows, which is set if it has a pin in a stirred row.
inline fn Surface.stirred_hollows(self, first: Size) -> u64 {
  var stirred: u64 = 0
  for bit, hollow in @hollows[first..].first_items(64) {
    (a, b) = (hollow.ball.y, hollow.next.y)
    stirred |= (((@stirred_rows[a >> 6] >> (a & 63)) | (@stirred_rows[b >> 6] >> (b & 63))) & 1)
      << bit
  }

  stirred
}

inline fn Surface.settle(edit self, ball: Int) {
  proved require every y in 0..@pins.grid.rows {
    if 0 <= ball < @hollows.size and @hollows[ball].is_held_by(y) { @bus.marks(y).is_holding }
  }

  claim @stands_as(old self), 0 <= ball < @hollows.size
  claim @hollows == old @hollows
    or @hollows == (old @hollows).with_item_at(ball, (old @hollows)[ball].advanced())
  claim @newly_resting
    == old @newly_resting
      + if @hollows[ball] != (old @hollows)[ball] and @hollows[ball].stage is :resting {
        [ball]
      } else {
        []
      }

  before = @hollows[ball]
  after = before.settled(@pins.grid, @pins.heights()) else return
  if after.ball == before.ball {
    @pins.set_floor(after.next, true, proof_only(@shape.target.bytes))
  } else {
    @pins.set_floor(before.ball, false, proof_only(@shape.target.bytes))
    @hollow_pins.add(before.ball.y, -1)
  }

  proof still_rows_stay(
    @pins.scene(),
    (old @pins).scene(),
    @shape.target.bytes,
    @shape.target.bytes,
  )
  if after.stage is :resting { @newly_resting.push(ball) }
  @hollows[ball] = after
  @shape.note_change(ball)
  @is_stale = true
}

// The command at a position among this tick's. The motors have finished it, so it's the row as it
// stands.
pub inline fn Surface.command(self, position: Int) -> Command {
  row = @bus.sent[position]
  Command { row, heights: @pins.row(row) }
}
