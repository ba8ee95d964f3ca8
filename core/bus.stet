// The bus to the pins' motors, and the order in which rows get to use it.
import cpu/simd512
import ./alarms { Alarms }
import ./block { bit_for, bits_below, block_size, lowest_bit, widened }
import ./grid { Count, Place }
import ./pins { Offer, Pins }
import ./scene { Scene }

// Tells the motors of one row where to go. It has a height for each column.
pub data Command { row: Int, heights: [u8] }

// Masks with a bit for each of 64 rows.
pub data Band {
  // The rows that are on the table.
  rows: u64,

  // The rows that are waiting for a turn. No other row has a move to make.
  dirty: u64 = 0,

  // The rows that were dirty when the sweep began, and haven't had a turn since.
  unswept: u64 = 0,
  holding: u64 = 0,

  // A dirty row that isn't awake is known to have no move. Its turn passes without a look at it.
  awake: u64 = 0,

  // The rows of this tick's commands.
  sent: u64 = 0,
}

pub type Bus {
  pub readonly allowance: Count,
  pub readonly row_count: Count,
  pub readonly bands: List<Band>,

  // Each kind of row takes turns, starting after the last of its kind that had one.
  next_holding: Size = 0,
  next_decorative: Size = 0,

  // The rows of this tick's commands, in order.
  pub readonly sent: List<Int> = [],
}
  claim @sent.size <= @allowance, @bands.size == @row_count.ceil_div(64)
  claim every position, band in @bands { has_rows_below(band.rows, @row_count - 64 * position) }
  claim every method {
    @row_count == old @row_count and @allowance == old @allowance
  }

spec fn has_rows_below(mask: u64, end: Int) -> Bool {
  every k in 0..64 { has_bit(mask, k) == (k < end) }
}

pub fn Bus.new(rows: Count, allowance: Count) -> Bus {
  claim result.row_count == rows, result.allowance == allowance, result.sent.size == 0
  claim every row: Int { not result.marks(row).is_holding }

  bands = List.filled_by(rows.ceil_div(64), band => Band { rows: bits_below(rows - 64 * band) })
  Bus { allowance, row_count: rows, bands }
}

pub fn Bus.mark_dirty(edit self, row: Size) {
  claim @sent == old @sent
  claim every other: Int {
    @marks(other) == (old self).marks(other).dirtied_if(other == row)
  }

  @mark_band_dirty(row / 64, bit_for(row))
}

pub inline fn Bus.mark_band_dirty(edit self, position: Size, rows: u64) {
  claim @sent == old @sent
  claim every row: Int {
    @marks(row) == (old self).marks(row).dirtied_if(has_bit(rows, row - 64 * position))
  }

  @bands[position].dirty |= rows
}

// Changes which rows of a band are holding. The old ones become dirty, since a pin that was held up
// as a wall may be free to move now.
pub inline fn Bus.set_holding(edit self, position: Size, rows: u64) {
  claim @sent == old @sent
  claim every row: Int {
    before = (old self).marks(row)
    @marks(row)
      == if 64 * position <= row < 64 * position + 64 {
        Marks {
          ..before.dirtied_if(before.is_holding),
          is_holding: row < @row_count and has_bit(rows, row - 64 * position),
        }
      } else {
        before
      }
  }

  edit band = @bands[position]
  band.dirty |= replace(edit band.holding, rows & band.rows)
}

// A sweep lasts until each row that's dirty now has had a turn.
pub fn Bus.start_sweep(edit self) {
  claim @sent == old @sent
  claim every row: Int {
    @marks(row) == Marks { ..(old self).marks(row), is_unswept: @marks(row).is_unswept }
  }

  for edit band in @bands { band.unswept |= band.dirty }
}

pub fn Bus.is_sweeping(self) -> Bool { @bands.any(band => band.unswept != 0) }

// Whether holding rows took all of the last tick's allowance.
pub fn Bus.is_full_of_holding(self) -> Bool {
  last = @sent.get(@allowance - 1) else return false
  @bands[last / 64].holding & bit_for(last) != 0
}

// Whether a row is decorative, and the last tick's allowance all went to others.
pub inline fn Bus.has_passed_over(self, row: Size) -> Bool {
  Band { holding, sent, .. } = @bands[row / 64]
  @sent.size == @allowance and (holding | sent) & bit_for(row) == 0
}

// A row's bits in its band's masks.
pub spec data Marks {
  is_dirty: Bool,
  is_unswept: Bool,
  is_holding: Bool,
  is_awake: Bool,
  is_sent: Bool,
}

pub spec fn Bus.marks(self, row: Int) -> Marks { marks_of(@bands, row) }

spec fn marks_of(bands: [Band], row: Int) -> Marks {
  opaque

  band = if 0 <= row < 64 * bands.size { bands[row / 64] } else { Band { rows: 0 } }
  Marks {
    is_dirty: has_bit(band.dirty, row % 64),
    is_unswept: has_bit(band.unswept, row % 64),
    is_holding: has_bit(band.holding, row % 64),
    is_awake: has_bit(band.awake, row % 64),
    is_sent: has_bit(band.sent, row % 64),
  }
}

pub spec fn Marks.dirtied_if(self, condition: Bool) -> Marks {
  Marks { ..self, is_dirty: @is_dirty or condition }
}

spec fn Marks.waits(self, is_holding: Bool) -> Bool { @is_dirty and @is_holding == is_holding }

// Whether all that has happened to a row is that it may have had a turn, as a row of one kind.
spec fn Marks.follows(self, before: Marks, is_holding: Bool, can_move: Bool) -> Bool {
  self == before or (before.waits(is_holding) and self == before.after_turn(can_move))
}

// A row is sent in its turn if it can move. Either way, it leaves the queue.
pub spec fn Marks.after_turn(self, can_move: Bool) -> Marks {
  Marks { ..self, is_dirty: false, is_unswept: false, is_sent: can_move }
}

// Whether the commands are the rows that are marked as sent, each of them once.
pub spec fn Bus.lists_sent_rows(self) -> Bool {
  (every row: Int { @marks(row).is_sent == @sent.has(row) })
    and every j in 0..@sent.size, i in 0..j { @sent[i] != @sent[j] }
}

// Whether no dirty row is wrongly asleep.
pub spec fn Bus.is_awake_to(self, scene: Scene, target: [u8]) -> Bool {
  every row: Int {
    if @marks(row).is_dirty and scene.can_move(row, target) { @marks(row).is_awake }
  }
}

spec fn Bus.is_filling(self, pins: Pins, target: [u8]) -> Bool {
  @lists_sent_rows()
    and pins.is_planning(target)
    and @is_awake_to(pins.scene(), target)
    and every row: Int {
      @marks(row).is_sent == pins.is_sending(row)
        and not (@marks(row).is_sent and @marks(row).is_dirty)
    }
}

// Whether rows of one kind have had turns since `before`, and nothing else has happened.
spec fn Bus.follows(self, before: Bus, is_holding: Bool, scene: Scene, target: [u8]) -> Bool {
  @bands.size == before.bands.size
    and (every row: Int {
      @marks(row).follows(before.marks(row), is_holding, scene.can_move(row, target))
    })
    and @sent.size >= before.sent.size
    and (every i in 0..before.sent.size { @sent[i] == before.sent[i] })
    and every i in before.sent.size..@sent.size { @marks(@sent[i]).is_holding == is_holding }
}

// Call this before each `fill`.
pub simd fn Bus.mark_awake_rows(edit self, alarms: Alarms) {
  claim @bands.size == (old @bands).size
  claim every row: Int {
    @marks(row) == Marks { ..(old self).marks(row), is_awake: @marks(row).is_awake }
  }

  claim every place: Place {
    if @marks(place.y).is_dirty and alarms.is_awake(place) { @marks(place.y).is_awake }
  }

  simd512.enable()
  for position in 0..@bands.size {
    invariant every place: Place {
      if place.y < 64 * position and @marks(place.y).is_dirty and alarms.is_awake(place) {
        @marks(place.y).is_awake
      }
    }

    edit band = @bands[position]
    if band.dirty != 0 { band.awake = alarms.awake_rows(position) }
  }
}

// Gives the dirty rows their turns for a tick, and marks them clean. Those that can move toward
// the target are sent, and their moves are planned.
pub inline fn Bus.fill(edit self, edit pins: Pins, target: [u8]) {
  require target.size == pins.grid.pin_count() + block_size
  proved require pins.is_ready(target), @is_awake_to(pins.scene(), target)

  claim @bands.size == (old @bands).size, pins.stands_as(old pins), pins.is_planning(target)
  claim @lists_sent_rows(), every row: Int { pins.is_sending(row) == @sent.has(row) }

  // A row keeps its place in the queue and in the sweep, unless it's sent or has no move to make.
  claim every row: Int {
    before = Marks { ..(old self).marks(row), is_sent: false }
    @marks(row) == before
      or (before.is_dirty
        and @marks(row) == before.after_turn((old pins).scene().can_move(row, target)))
  }

  // None of the allowance is left while a row waits.
  claim if @sent.size < @allowance {
    every row: Int { not @marks(row).is_dirty }
  }

  // The holding rows come first.
  claim every j in 0..@sent.size, i in 0..j {
    if @marks(@sent[j]).is_holding { @marks(@sent[i]).is_holding }
  }

  // While a holding row is left waiting, no decorative row has had a turn.
  claim every waiting: Int, row: Int {
    if @marks(waiting).waits(true) and not @marks(row).is_holding {
      @marks(row) == Marks { ..(old self).marks(row), is_sent: false }
    }
  }

  // Only dirty rows are sent.
  claim every row in @sent { (old self).marks(row).is_dirty }

  @start_tick()
  @next_holding = @take_turns(true, @next_holding, edit pins, target)
  if @sent.size < @allowance {
    @next_decorative = @take_turns(false, @next_decorative, edit pins, target)
  }
}

inline fn Bus.start_tick(edit self) {
  claim @bands.size == (old @bands).size, @sent.size == 0
  claim every row: Int {
    @marks(row) == Marks { ..(old self).marks(row), is_sent: false }
  }

  @sent.clear()
  for edit band in @bands { band.sent = 0 }
}

// Goes once around the rows of one kind, or until the bus is full, and returns where to start next.
inline fn Bus.take_turns(
  edit self,
  is_holding: Bool,
  start: Size,
  edit pins: Pins,
  target: [u8],
) -> Size {
  proved require @is_filling(pins, target)

  claim @is_filling(pins, target), pins.stands_as(old pins)
  claim @follows(old self, is_holding, (old pins).scene(), target)
  claim every row: Int {
    @sent.size == @allowance or not @marks(row).waits(is_holding)
  }

  var next = start
  for position in start / 64..@bands.size {
    next = @take_band(position, start - 64 * position, is_holding, edit pins, target) else next
  }

  for position in 0..@bands.size {
    invariant @follows(old self, is_holding, (old pins).scene(), target)
    invariant every row in 0..64 * position {
      @sent.size == @allowance or not @marks(row).waits(is_holding)
    }

    next = @take_band(position, 0, is_holding, edit pins, target) else next
  }

  next
}

// Gives turns to a band's rows, apart from its first few, and returns the row after the last that
// had one.
inline fn Bus.take_band(
  edit self,
  position: Size,
  skipped: Int,
  is_holding: Bool,
  edit pins: Pins,
  target: [u8],
) -> Size? {
  proved require @is_filling(pins, target)

  claim @is_filling(pins, target), pins.stands_as(old pins)
  claim @follows(old self, is_holding, (old pins).scene(), target)
  claim every row in 64 * position + max(skipped, 0)..64 * position + 64 {
    @sent.size == @allowance or not @marks(row).waits(is_holding)
  }

  // The rows after the one that fills the bus have no turn, even if they have no move to make.
  claim every row: Int {
    if @sent.size == @allowance
        and (@sent.size == (old @sent).size or row > @sent[@sent.size - 1]) {
      @marks(row) == (old self).marks(row)
    }
  }

  room = @allowance - @sent.size
  Band { dirty, holding, awake, .. } = @bands[position]
  var turns = dirty & ~bits_below(skipped) & (if is_holding { holding } else { ~holding })
  first_row = 64 * position
  prove every row: Int {
    has_bit(turns, row - first_row)
      == (first_row + max(skipped, 0) <= row < first_row + 64 and @marks(row).waits(is_holding))
  }

  if room == 0 or turns == 0 { return none }
  rows = turns & awake
  sent = if rows == 0 { 0 } else { pins.plan_rows(Offer { first_row, rows, room }, target) }
  if sent.count_ones() == room { turns &= bits_below(sent.bit_width()) }
  prove every k in 0..64 {
    if has_bit(sent, k) { has_bit(turns, k) }
  }

  prove every row: Int {
    if has_bit(turns, row - first_row) {
      has_bit(sent, row - first_row) == (old pins).scene().can_move(row, target)
    }
  }

  @end_turns(position, turns, sent)
  prove sent == 0 or has_bit(sent, sent.bit_width() - 1)
  prove sent == 0 or @sent[@sent.size - 1] >= first_row + sent.bit_width() - 1
  first_row + turns.bit_width()
}

// Marks the rows of a band that have had turns as clean, and lists those that are sent.
inline fn Bus.end_turns(edit self, position: Size, turns: u64, sent: u64) {
  proved require @sent.size + sent.count_ones() <= @allowance

  claim @bands.size == (old @bands).size
  claim lists_bits(@sent, old @sent, 64 * position, sent)
  claim every row: Int {
    @marks(row) == Marks {
      ..(old self).marks(row),
      is_dirty: (old self).marks(row).is_dirty and not has_bit(turns, row - 64 * position),
      is_unswept: (old self).marks(row).is_unswept and not has_bit(turns, row - 64 * position),
      is_sent: (old self).marks(row).is_sent or has_bit(sent, row - 64 * position),
    }
  }

  push_bits(edit @sent, 64 * position, sent)
  edit band = @bands[position]
  band.sent |= sent
  band.dirty &= ~turns
  band.unswept &= ~turns
}

// Whether a list is an earlier one followed by a mask's rows, in order.
spec fn lists_bits(rows: [Int], before: [Int], first_row: Int, mask: u64) -> Bool {
  rows.size == before.size + mask.count_ones()
    and (every i in 0..before.size { rows[i] == before[i] })
    and (every i in before.size..rows.size { has_bit(mask, rows[i] - first_row) })
    and (every j in before.size..rows.size, i in before.size..j { rows[i] < rows[j] })
    and every row: Int {
      rows.has(row) == (before.has(row) or has_bit(mask, row - first_row))
    }
}

inline fn push_bits(edit rows: List<Int>, first_row: Int, mask: u64) {
  claim lists_bits(rows, old rows, first_row, mask)

  var rest = mask
  while rest != 0 {
    invariant rows.size >= (old rows).size,
      rows.size + rest.count_ones() == (old rows).size + mask.count_ones()
    invariant every k in 0..64 {
      if has_bit(rest, k) { has_bit(mask, k) }
    }

    invariant every i in (old rows).size..rows.size { has_bit(mask, rows[i] - first_row) }
    invariant every i in (old rows).size..rows.size, k in 0..64 {
      if has_bit(rest, k) { rows[i] < first_row + k }
    }

    invariant every row: Int {
      rows.has(row)
        == ((old rows).has(row)
          or (has_bit(mask, row - first_row) and not has_bit(rest, row - first_row)))
    }

    proof lowest_bit(rest)
    rows.push(first_row + rest.trailing_zeros())
    rest &= rest - 1
  }
}

// The rows of a band that were sent in this tick, or are beside one that was.
pub inline fn Bus.near_sent(self, position: Size) -> u64 {
  claim every row in 64 * position..min(64 * position + 64, @row_count) {
    has_bit(result, row - 64 * position)
      == (@marks(row - 1).is_sent or @marks(row).is_sent or @marks(row + 1).is_sent)
  }

  widened(@bands.size, position, at => @bands[at].sent) & @bands[position].rows
}
