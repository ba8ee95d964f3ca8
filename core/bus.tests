import ./grid { Grid }
import ./motion { Limits }

// Fills the bus from 256 rows of one pin each, which can all move but the still ones.
fn Bus.fill_except(edit self, still: [Int]) {
  var pins = Pins.flat(Grid { columns: 1, rows: 256 }, 10, Limits { max_step: 2, max_travel: 2 })
  for y in 0..256 { pins.alarms.note_new_row(y) }
  @fill(edit pins, List.filled_by(256 + 64, y => u8(if still.has(y) { 10 } else { 11 })))
}

// Runs a tick in which each of the given rows has become dirty, and every dirty row can move.
fn Bus.run_tick(edit self, dirty: [Size], holding: [Size]) -> List<Int> {
  for row in dirty { @mark_dirty(row) }
  for edit band in @bands { (band.holding, band.awake) = (0, band.rows) }
  for row in holding { @bands[row / 64].holding |= bit_for(row) }
  @fill_except([])
  @sent
}

test "holding rows go first, and the rest wait for a later tick" {
  var bus = Bus.new(256, 3)
  expect bus.run_tick([0, 1, 2, 70, 200], [5, 70, 200]) == [70, 200, 0]
  expect bus.run_tick([70], [5, 70, 200]) == [70, 1, 2]
  expect bus.run_tick([], [5, 70, 200]) == []
}

test "rows of either kind take turns when they're all dirty in every tick" {
  rows: List<Size> = [0, 1, 2, 3, 4]
  holding = rows[..each(0, 5)]
  var bus = Bus.new(256, 2)
  expect bus.run_tick(rows, holding) == [0, 1]
  expect bus.run_tick(rows, holding) == [2, 3]
  expect bus.run_tick(rows, holding) == [4, 0]
}

test "a sweep ends when the rows that were dirty at its start have had their turns" {
  var bus = Bus.new(256, 1)
  for row in 0..2 { bus.mark_dirty(row) }
  bus.start_sweep()
  expect bus.run_tick([2], []) == [0] and bus.is_sweeping()
  expect bus.run_tick([0], []) == [1] and not bus.is_sweeping()
}

test "a row that isn't awake has its turn, but isn't looked at" {
  var bus = Bus.new(256, 1)
  for row in 0..4 { bus.mark_dirty(row) }
  bus.bands[0].awake = 0b1110
  bus.fill_except([1])
  expect bus.sent == [2] and bus.bands[0].dirty == 0b1000
}
