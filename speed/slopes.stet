// Hollows that force each other deeper, as a tight figure's do on a slope, mustn't slow a ball that
// leaves them as they are.
import pintable { Settings, Table }
import random
import /tests/tables { at }
import ./stopwatch { check_show, frame_time }

const side = 256

fn settle(edit table: Table, height_at: fn(Int, Int) -> Int) {
  table.show(List.filled_by(side * side, i => u8(height_at(i % side, i / side).clamp(0, 255))))
  while table.picture()?.formed_at is none or table.is_carrying() { table.tick() }
}

// Sends the last ball to the right end of its row, and returns the tick of its delivery.
fn check_trip(title: Str, start: Table, tick_limit: Duration) -> ignorable Int {
  var table = copy start
  ball = start.balls().size - 1
  check_show(title, 1s, 0, tick_limit: tick_limit, show: (edit watch) => {
    table = start
    table.send(ball, at(side - 1, start.balls()[ball].place.y))
    while table.is_carrying() { watch.tick(edit table) }
  })

  :delivered(tick) = table.balls()[ball].status else panic("the ball was left")
  tick
}

fn check_block(title: Str, sent_at: Int, delivered_at: Int, height_at: fn(Int, Int) -> Int) {
  var table = Table.new(Settings { columns: side, rows: side, max_step: 8, rows_per_tick: 32 })
  for i in 0..256 {
    _ = table.add_ball(at(112 + 2 * (i % 16), 112 + 2 * (i / 16)))
  }

  _ = table.add_ball(at(0, 0))
  settle(edit table, height_at)
  if (table.now, check_trip(title, table, frame_time)) != (sent_at, delivered_at) {
    panic("the ball took another number of ticks")
  }
}

// A ragged figure rests on a slope that faces any way, and the ball passes just above it or far
// off.
fn check_any_figure(seed: Int) {
  var rng = random.new(seed)
  max_step = 6 + rng.below(8)
  var table =
    Table.new(Settings { columns: side, rows: side, max_step: u8(max_step), rows_per_tick: 32 })
  (left, top, width) = (rng.below(200), 100 + rng.below(100), 14 + rng.below(8))
  for i in 0..width * width {
    (x, y) = (i % width, i / width)
    if (x + y) % 2 == 0 and rng.chance(0.8) { _ = table.add_ball(at(left + x, top + y)) }
  }

  // A ball that's close may force the whole figure deeper, in a few slow ticks.
  (distance, tick_limit) = if seed % 2 == 0 { (3, 1s) } else { (90, frame_time) }
  _ = table.add_ball(at(0, top - distance))
  (across, down) = ([-max_step, max_step][rng.below(2)], rng.between(-max_step, max_step))
  settle(edit table, (x, y) => 128 + across * (x - left - width / 2) + down * (y - top - width / 2))
  check_trip("The figure from seed {seed}", table, tick_limit)
}

fn main() {
  for seed in 0..6 { check_any_figure(seed) }
  check_block("A block on a ramp", 129, 2166, (x, y) => 128 + 8 * (256 - x - y))
  check_block("A block on a cliff", 96, 2141, (x, _) => if x < 128 { 60 } else { 220 })
}
