// The bus to the pins' motors, and the order in which rows get to use it.
import ./block { bit_for, bits_below, widened }
import ./grid { Count }

// Tells the motors of one row where to go. It has a height for each column.
pub data Command { row: Int, heights: [u8] }

// Masks with a bit for each of 64 rows.
pub data Band {
  // The rows that are on the table.
  rows: u64,

  // The rows that are waiting for a turn. No other row has a move to make.
  dirty: u64 = 0,

  // The rows that were dirty when the sweep began, and haven't had a turn since.
  unswept: u64 = 0,
  holding: u64 = 0,

  // A dirty row that isn't awake is known to have no move. Its turn passes without a look at it.
  awake: u64 = 0,

  // The rows of this tick's commands.
  sent: u64 = 0,
}

pub type Bus {
  pub readonly allowance: Count,
  pub bands: List<Band>,

  // Each kind of row takes turns, starting after the last of its kind that had one.
  next_holding: Size = 0,
  next_decorative: Size = 0,

  // The rows of this tick's commands, in order.
  pub readonly sent: List<Int> = [],
}
  claim @sent.size <= @allowance

pub fn Bus.new(rows: Count, allowance: Count) -> Bus {
  bands = List.filled_by(rows.ceil_div(64), band => Band { rows: bits_below(rows - 64 * band) })
  Bus { allowance, bands }
}

pub fn Bus.mark_dirty(edit self, row: Size) { @bands[row / 64].dirty |= bit_for(row) }

// A sweep lasts until each row that's dirty now has had a turn.
pub fn Bus.start_sweep(edit self) {
  for edit band in @bands { band.unswept |= band.dirty }
}

pub fn Bus.is_sweeping(self) -> Bool { @bands.any(band => band.unswept != 0) }

// Some rows of a band that are to have their turns in order, until `room` of them have been sent.
pub data Offer { first_row: Size, rows: u64, room: Count }

// The dirty rows of one kind.
spec fn Band.waiting(self, is_holding: Bool) -> u64 {
  @dirty & (if is_holding { @holding } else { ~@holding })
}

// Whether all that has happened to a band is that dirty rows of one kind have had turns.
spec fn Band.follows(self, before: Band, is_holding: Bool) -> Bool {
  @holding == before.holding
    and @dirty & ~before.dirty == 0
    and @waiting(not is_holding) == before.waiting(not is_holding)
    and @sent & ~(before.sent | before.waiting(is_holding)) == 0
}

proof fn turns_add_up(first: Band, second: Band, third: Band, is_holding: Bool) {
  require second.follows(first, is_holding), third.follows(second, is_holding)

  claim third.follows(first, is_holding)
}

// Gives the dirty rows their turns for a tick, and marks them clean. `accept` returns the mask of
// the offered rows that are to be sent.
pub inline fn Bus.fill(edit self, accept: fn(Offer) -> u64) {
  claim @bands.size == (old @bands).size

  // None of the allowance is left while a row waits.
  claim if @sent.size < @allowance {
    every i in 0..@bands.size {
      @bands[i].waiting(true) == 0 and @bands[i].waiting(false) == 0
    }
  }

  // While a holding row is left waiting, no decorative row has had a turn.
  claim every i in 0..@bands.size, j in 0..@bands.size {
    @bands[i].waiting(true) == 0
      or (@bands[j].waiting(false) == (old @bands)[j].waiting(false)
        and @bands[j].sent & ~@bands[j].holding == 0)
  }

  // Only dirty rows are sent.
  claim every i in 0..@bands.size { @bands[i].sent & ~(old @bands)[i].dirty == 0 }

  @sent.clear()
  for position in 0..@bands.size {
    invariant every i in 0..@bands.size {
      @bands[i] == if i < position { Band { ..(old @bands)[i], sent: 0 } } else { (old @bands)[i] }
    }

    @bands[position].sent = 0
  }

  @next_holding = @take_turns(true, @next_holding, accept)
  if @sent.size < @allowance {
    @next_decorative = @take_turns(false, @next_decorative, accept)
  }
}

// Goes once around the rows of one kind, or until the bus is full, and returns where to start next.
inline fn Bus.take_turns(
  edit self,
  is_holding: Bool,
  start: Size,
  accept: fn(Offer) -> u64,
) -> Size {
  claim @bands.size == (old @bands).size
  claim every i in 0..@bands.size { @bands[i].follows((old @bands)[i], is_holding) }
  claim every i in 0..@bands.size {
    @sent.size == @allowance or @bands[i].waiting(is_holding) == 0
  }

  var next = start
  for position in start / 64..@bands.size {
    reached = ~bits_below(start - 64 * position)
    spec before = @bands[position]
    next = @take_band(position, reached, is_holding, accept) else next
    proof {
      turns_add_up((old @bands)[position], before, @bands[position], is_holding)
    }
  }

  for position in 0..@bands.size {
    invariant every i in 0..position {
      @sent.size == @allowance or @bands[i].waiting(is_holding) == 0
    }

    next = @take_band(position, u64.max_value(), is_holding, accept) else next
  }

  next
}

// Gives turns to some rows of one band, and returns the row after the last that had one.
inline fn Bus.take_band(
  edit self,
  position: Size,
  reached: u64,
  is_holding: Bool,
  accept: fn(Offer) -> u64,
) -> Size? {
  claim @bands.size == (old @bands).size, @sent.size >= (old @sent).size
  claim every i in 0..@bands.size { i == position or @bands[i] == (old @bands)[i] }
  claim @bands[position].follows((old @bands)[position], is_holding)
  claim @sent.size == @allowance or @bands[position].waiting(is_holding) & reached == 0

  room = @allowance - @sent.size
  Band { dirty, holding, awake, .. } = @bands[position]
  var turns = dirty & reached & (if is_holding { holding } else { ~holding })
  if room == 0 or turns == 0 { return none }
  first_row = 64 * position
  rows = turns & awake
  sent = if rows == 0 { 0 } else { accept(Offer { first_row, rows, room }) }
  if sent & ~rows != 0 { panic("only the offered rows are sent") }
  var rest = sent
  while rest != 0 {
    if @sent.size == @allowance { panic("no more rows are sent than the offer had room for") }
    @sent.push(first_row + rest.trailing_zeros())
    rest &= rest - 1
  }

  if @sent.size == @allowance { turns &= bits_below(sent.bit_width()) }
  edit band = @bands[position]
  band.sent |= sent
  band.dirty &= ~turns
  band.unswept &= ~turns
  first_row + turns.bit_width()
}

// The rows of a band that were sent in this tick, or are beside one that was.
pub inline fn Bus.near_sent(self, position: Size) -> u64 {
  widened(@bands.size, position, at => @bands[at].sent) & @bands[position].rows
}
