// The bus to the pins' motors, and the order in which rows get to use it.
import ./block { bit_for, bits_below, each_bit, widened }
import ./grid { Count }

// Tells the motors of one row where to go. It has a height for each column.
pub data Command { row: Int, heights: [u8] }

// Masks with a bit for each of 64 rows.
pub data Band {
  // The rows that are on the table.
  rows: u64,

  // The rows that are waiting for a turn. No other row has a move to make.
  dirty: u64 = 0,

  // The rows that were dirty when the sweep began, and haven't had a turn since.
  unswept: u64 = 0,
  holding: u64 = 0,

  // A dirty row that isn't awake is known to have no move. Its turn passes without a look at it.
  awake: u64 = 0,

  // The rows of this tick's commands.
  sent: u64 = 0,
}

pub type Bus {
  pub readonly allowance: Count,
  pub bands: List<Band>,

  // Each kind of row takes turns, starting after the last of its kind that had one.
  next_holding: Size = 0,
  next_decorative: Size = 0,

  // The rows of this tick's commands, in order.
  pub readonly sent: List<Int> = [],
}
  tested claim @sent.size <= @allowance

pub fn Bus.new(rows: Count, allowance: Count) -> Bus {
  bands = List.filled_by(rows.ceil_div(64), band => Band { rows: bits_below(rows - 64 * band) })
  Bus { allowance, bands }
}

pub fn Bus.mark_dirty(edit self, row: Size) { @bands[row / 64].dirty |= bit_for(row) }

// A sweep lasts until each row that's dirty now has had a turn.
pub fn Bus.start_sweep(edit self) {
  for edit band in @bands { band.unswept |= band.dirty }
}

pub fn Bus.is_sweeping(self) -> Bool { @bands.any(band => band.unswept != 0) }

// Some rows of a band that are to have their turns in order, until `room` of them have been sent.
pub data Offer { first_row: Size, rows: u64, room: Count }

// Gives the dirty rows their turns for a tick, and marks them clean. `accept` returns the mask of
// the offered rows that are to be sent.
pub inline fn Bus.fill(edit self, accept: fn(Offer) -> u64) {
  @sent.clear()
  for edit band in @bands { band.sent = 0 }
  @next_holding = @take_turns(true, @next_holding, accept)
  @next_decorative = @take_turns(false, @next_decorative, accept)
}

// Goes once around the rows of one kind, or until the bus is full, and returns where to start next.
inline fn Bus.take_turns(
  edit self,
  is_holding: Bool,
  start: Size,
  accept: fn(Offer) -> u64,
) -> Size {
  var next = start, position = start / 64, reached = ~bits_below(start % 64)
  for _ in 0..=@bands.size {
    room = @allowance - @sent.size
    if room == 0 { break }
    if position == @bands.size { position = 0 }
    edit band = @bands[position]
    first_row = 64 * position
    var turns = band.dirty & reached & (if is_holding { band.holding } else { ~band.holding })
    rows = turns & band.awake
    sent = if rows == 0 { 0 } else { accept(Offer { first_row, rows, room }) }
    if sent.count_ones() > room { panic("an offer's room was exceeded") }
    if sent.count_ones() == room { turns &= bits_below(sent.bit_width()) }
    each_bit(sent, bit => @sent.push(first_row + bit))
    band.sent |= sent
    band.dirty &= ~turns
    band.unswept &= ~turns
    if turns != 0 { next = first_row + turns.bit_width() }
    position += 1
    reached = u64.max_value()
  }

  next
}

// The rows of a band that were sent in this tick, or are beside one that was.
pub inline fn Bus.near_sent(self, position: Size) -> u64 {
  widened(@bands.size, position, at => @bands[at].sent) & @bands[position].rows
}
