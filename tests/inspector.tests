// Checks NOTES.md's rules from outside, with only what a caller can see.
import pintable { Table }

// Runs one tick, and checks it.
pub fn checked_tick(edit table: Table) {
  before = copy table.heights()
  table.tick()
  check_bus(table, before)
  check_steps(table, before)
}

pub fn run(edit table: Table, ticks: Int) {
  for _ in 0..ticks { checked_tick(edit table) }
}

// Motors that know only the commands end up at the height map.
fn check_bus(table: Table, before: [u8]) {
  settings = table.settings
  commands = table.commands()
  expect commands.size <= settings.rows_per_tick
  expect Set.of(commands.map(command => command.row)).size == commands.size

  var motors = copy before
  for command in commands {
    start = command.row * settings.columns
    expect command.heights != motors[start..start + settings.columns]
    for x, height in command.heights {
      expect (Int(height) - motors[start + x]).abs() <= settings.max_travel
      motors[start + x] = height
    }
  }

  expect motors == table.heights()
}

// Either of two neighbors may be at the start or the end of its move when the other is.
fn check_steps(table: Table, before: [u8]) {
  after = table.heights()
  columns = table.settings.columns
  var steepest = 0
  for i in 0..after.size {
    if i % columns > 0 {
      steepest = max(steepest, widest_gap(before, after, i, i - 1))
    }

    if i >= columns {
      steepest = max(steepest, widest_gap(before, after, i, i - columns))
    }
  }

  expect steepest <= table.settings.max_step
}

fn widest_gap(before: [u8], after: [u8], a: Int, b: Int) -> Int {
  max(
    Int(max(before[a], after[a])) - min(before[b], after[b]),
    Int(max(before[b], after[b])) - min(before[a], after[a]),
  )
}
