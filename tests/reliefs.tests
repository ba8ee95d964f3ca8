import pintable { MaxStep, Place, Settings, Table }
import ./inspector { checked_tick, checked_run }

fn small_table(rows_per_tick: Int) -> Table {
  Table.new(Settings { columns: 2, rows: 3, max_step: 10, rows_per_tick })
}

fn level(height: u8) -> List<u8> { List.filled(6, height) }

fn rows_sent(table: Table) -> List<Int> { table.commands().map(command => command.row) }

test "a table with nothing to show stays flat and sends nothing" {
  var table = small_table(3)
  checked_tick(edit table)
  expect table.now == 1 and table.heights() == level(128) and rows_sent(table) == []
}

test "a relief is shown a few rows at a time, and then the bus is quiet" {
  var table = small_table(2)
  table.show([130, 131, 132, 133, 134, 135])
  checked_tick(edit table)
  expect rows_sent(table) == [0, 1] and table.heights() == [130, 131, 132, 133, 128, 128]
  checked_tick(edit table)
  expect rows_sent(table) == [2] and table.height_at(Place { x: 0, y: 2 }) == 134
  checked_tick(edit table)
  expect rows_sent(table) == [] and table.height_at(Place { x: 2, y: 0 }) is none
}

test "the pins rise by one step a tick, even if they all rise together" {
  var table = Table.new(Settings { columns: 4, rows: 4, max_step: 24, rows_per_tick: 4 })
  table.show(List.filled(16, u8(255)))
  for height in [152, 176, 200, 224, 248, 255] {
    checked_tick(edit table)
    expect table.heights() == List.filled(16, u8(height)) and table.commands().size == 4
  }

  checked_tick(edit table)
  expect table.commands() == []
}

test "the lowest relief leaves room for a hollow" {
  var table = Table.new(Settings { columns: 5, rows: 5, max_step: 24, rows_per_tick: 5 })
  table.show(List.filled(25, u8(0)))
  ball = table.add_ball(Place { x: 2, y: 2 })
  checked_run(edit table, 30)
  expect table.balls()[ball].status is :idle
  expect table.heights() == List.filled_by(25, i => u8(if i == 12 { 0 } else { 2 }))
}

test "frames keep time from when they were given" {
  repeats = each(true, false)
  var table = small_table(3), seen = List<u8>()
  checked_run(edit table, 5)
  table.play([level(130), level(132), level(134)], 2, repeats)
  for _ in 0..8 {
    checked_tick(edit table)
    seen.push(table.heights()[0])
  }

  last: u8 = if repeats { 130 } else { 134 }
  expect seen == [130, 130, 132, 132, 134, 134, last, last]
}

test "a slow bus skips frames, and doesn't fall behind" {
  var table = small_table(1)
  table.play(List.filled_by(6, i => level(u8(129 + i))), 1)
  checked_run(edit table, 3)
  expect table.heights() == level(129)
  checked_run(edit table, 3)
  expect table.heights() == level(132)
}

test "a refused animation leaves the last one playing" {
  var table = small_table(3)
  table.show(level(130))
  expect table.play([], 1) fails :no_frames
  expect table.play([level(1), [1, 2]], 1) fails :wrong_frame_size(1)
  checked_tick(edit table)
  expect table.heights() == level(130)
}

test "a table that no list could hold is refused" {
  side = each(1 << 30, 1 << 40)
  settings = Settings { columns: side, rows: side, max_step: 2, rows_per_tick: 1 }
  expect Table.new(settings) fails :too_many_pins
}

test "after any animation, a still relief is shown exactly" (
  frames: List<[u8; 6]>,
  max_step: MaxStep,
  is_narrow: Bool,
) {
  rows_per_tick = if is_narrow { 1 } else { 3 }
  var table = Table.new(Settings { columns: 2, rows: 3, max_step, rows_per_tick })
  for frame in frames {
    table.show(copy frame[..])
    checked_run(edit table, 4)
  }

  ramp = List.filled_by(6, i => u8(min(2 + (i % 2 + i / 2) * max_step, 255)))
  table.show(ramp)
  checked_run(edit table, 4)
  while not table.commands().is_empty() { checked_tick(edit table) }
  expect table.heights() == ramp
}
