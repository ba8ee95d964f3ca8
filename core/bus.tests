// Runs a tick in which each of the given rows has become dirty, and every dirty row can move.
fn Bus.run_tick(edit self, dirty: [Size], holding: [Size]) -> List<Int> {
  for row in dirty { @mark_dirty(row) }
  @start_tick()
  while @take_turn(BitSet.of(holding)) is some(row) { @send(Command { row, heights: [0] }) }
  @sent
}

test "holding rows go first, and the rest wait for a later tick" {
  var bus = Bus.new(1, 3)
  expect bus.run_tick([0, 1, 2, 70, 200], [5, 70, 200]) == [70, 200, 0]
  expect bus.run_tick([70], [5, 70, 200]) == [70, 1, 2]
  expect bus.run_tick([], [5, 70, 200]) == []
}

test "rows of either kind take turns when they're all dirty in every tick" {
  rows: List<Size> = [0, 1, 2, 3, 4]
  holding = rows[..each(0, 5)]
  var bus = Bus.new(1, 2)
  expect bus.run_tick(rows, holding) == [0, 1]
  expect bus.run_tick(rows, holding) == [2, 3]
  expect bus.run_tick(rows, holding) == [4, 0]
}

test "a sweep ends when the rows that were dirty at its start have had their turns" {
  var bus = Bus.new(1, 1)
  for row in 0..2 { bus.mark_dirty(row) }
  bus.start_sweep()
  expect bus.run_tick([2], []) == [0] and bus.is_sweeping()
  expect bus.run_tick([0], []) == [1] and not bus.is_sweeping()
}

test "each command keeps its own heights" {
  var bus = Bus.new(2, 2)
  bus.send(Command { row: 7, heights: [1, 2] })
  bus.send(Command { row: 3, heights: [3, 4] })
  expect bus.command(0) == Command { row: 7, heights: [1, 2] }
  expect bus.command(1) == Command { row: 3, heights: [3, 4] }
}
