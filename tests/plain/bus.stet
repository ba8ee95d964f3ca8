// The bus to the pins' motors, and the order in which rows get to use it.
import bitset { BitSet }
import pintable { Command, Count }

pub type Bus {
  columns: Count,
  pub readonly allowance: Count,

  // The rows that may have a move to make. No other row has one.
  dirty: BitSet = BitSet.new(),

  // The rows that were dirty when the sweep began, and haven't had a turn since.
  unswept: BitSet = BitSet.new(),

  // Each kind of row takes turns, starting after the last of its kind that had one.
  next_holding: Size = 0,
  next_decorative: Size = 0,

  // The rows of this tick's commands, and their heights end to end.
  pub readonly sent: List<Int> = [],
  payload: List<u8> = [],
}

pub fn Bus.new(columns: Count, allowance: Count) -> Bus { Bus { columns, allowance } }

pub fn Bus.mark_dirty(edit self, row: Size) { @dirty.add(row) }

// A sweep lasts until each row that's dirty now has had a turn.
pub fn Bus.start_sweep(edit self) { @unswept.add_all(@dirty) }

pub fn Bus.is_sweeping(self) -> Bool { not @unswept.is_empty() }

pub fn Bus.start_tick(edit self) {
  @sent.clear()
  @payload.clear()
}

// Returns the dirty row whose turn it is, and marks it clean. The caller sends it if it can move.
pub fn Bus.take_turn(edit self, holding: BitSet) -> Size? {
  if @sent.size == @allowance { return none }
  var row: Size = 0
  if holding.has_any(@dirty) {
    row = first_in_both(holding, @dirty, @next_holding)
      else first_in_both(holding, @dirty, 0)
      else panic("the masks have a row in common")
    @next_holding = row + 1
  } else {
    row = try (@dirty.first_from(@next_decorative) else @dirty.first_from(0))
    @next_decorative = row + 1
  }

  @dirty.remove(row)
  @unswept.remove(row)
  row
}

fn first_in_both(a: BitSet, b: BitSet, from: Size) -> Size? {
  for row in a.iter_from(from) {
    if b.has(row) { return row }
  }

  none
}

pub fn Bus.send(edit self, command: Command) {
  require @sent.size < @allowance
  require command.heights.size == @columns

  @sent.push(command.row)
  @payload.extend(command.heights)
}

// The command at a position among this tick's.
pub fn Bus.command(self, position: Int) -> Command {
  Command {
    row: @sent[position],
    heights: @payload[position * @columns..(position + 1) * @columns],
  }
}
