// With a limit, the pins that a hollow has left go back to the frame on show.
import pintable { Count, Picture, Place, Settings, Table }
import random
import ./shows { Show, new_show }
import ./tables { at }

// The first few balls go back and forth along their rows, and keep the bus full.
fn busy_show(settings: Settings, limit: Count?, rows: [Int]) -> Show<Table> {
  var show = new_show(settings)
  show.table.set_wait_limit(limit)
  for y in rows { show.add_shuttle(at(0, y), at(settings.columns - 1, y)) }
  show
}

fn run_until(edit show: Show<Table>, last_tick: Int) { show.run(last_tick - show.table.now) }

// A fifth ball rolls up from the bottom edge of a flat frame.
fn five_balls(limit: Count?) -> Show<Table> {
  settings = Settings { columns: 32, rows: 32, max_step: 40, rows_per_tick: 4, hollow_depth: 70 }
  var show = busy_show(settings, limit, [1, 5, 9, 13])
  show.table.show(List.filled(32 * 32, u8(140)))
  show.table.send(show.table.add_ball(at(20, 31)), at(20, 19))
  show
}

fn expect_only_a_hollow(table: Table) {
  for y in 16..32 {
    for x in 0..32 {
      distance = (x - 20).abs() + (y - 19).abs()
      expect table.height_at(at(x, y)) == u8(min(70 + 40 * distance, 140))
    }
  }
}

test "a ball leaves no trench in a still or paused relief, and the others keep going" {
  var show = five_balls(32)
  run_until(edit show, 60)
  if each(false, true) { show.table.pause() }
  for tick in [1000, 5000] {
    run_until(edit show, tick)
    expect_only_a_hollow(show.table)
  }

  expect show.table.picture() == Picture { frame: 0, taken_at: 1, formed_at: 44 }
  expect show.deliveries().sum() >= 50
}

test "a ball leaves no trench with a limit of 1, and the others keep going" {
  var show = five_balls(1)
  run_until(edit show, 1000)
  expect_only_a_hollow(show.table)
  run_until(edit show, 2000)
  for _, edit shuttle in show.shuttles { shuttle.deliveries = 0 }
  run_until(edit show, 5000)
  expect_only_a_hollow(show.table)
  expect show.deliveries().all(count => count > 0)
}

test "with no limit, no ball waits for the pins behind it" {
  var show = five_balls(none)
  run_until(edit show, 5000)
  expect show.table.balls()[4].status == :delivered(135) and show.deliveries().sum() == 72
  expect show.table.picture() == Picture { frame: 0, taken_at: 1 }
}

fn any_settings(edit rng: random.Rng) -> Settings {
  Settings {
    columns: 6,
    rows: 24,
    max_step: u8(20 + rng.below(40)),
    rows_per_tick: 1 + rng.below(3),
    max_travel: u8([12, 255][rng.below(2)]),
    hollow_depth: u8(20 + rng.below(50)),
    ticks_per_pin: 1 + rng.below(8),
  }
}

// Leaves a flat frame of 140 on show, as a still, a paused, a long or a last one.
fn stay_on_frame(edit show: Show<Table>, kind: Int) {
  size = show.table.heights().size
  (frame, other) = (List.filled(size, u8(140)), List.filled(size, u8(130)))
  match kind {
    0 => show.table.show(frame)
    1 => {
      show.table.play([frame, other], 1)
      show.table.pause()
    }
    2 => show.table.play([frame, other], 1_000_000)
    else => show.table.play([other, frame], 5, repeats: false)
  }

  while show.table.picture()?.formed_at is none or show.table.picture()?.frame != Int(kind == 3) {
    show.tick()
  }
}

// Whether no hollow could lower a pin, whichever way its ball is being passed.
fn is_clear_of_hollows(table: Table, place: Place) -> Bool {
  reach = Int(table.settings.hollow_depth).ceil_div(table.settings.max_step)
  table.balls().all(ball => ball.place.distance_to(place) > reach)
}

// How long the bus takes to move every pin through a hollow's depth.
fn depth_ticks(settings: Settings) -> Int {
  Int(settings.hollow_depth).ceil_div(min(settings.max_step, settings.max_travel))
    * settings.rows.ceil_div(settings.rows_per_tick)
}

// A hop under way may need that time twice, and then the pins behind it need it once.
test "with any limit, each pin that a hollow has left is soon back, and the ball arrives" (
  seed: u16,
) {
  var rng = random.new(seed)
  (settings, limit) = (any_settings(edit rng), 1 + rng.below([2, 60][rng.below(2)]))
  var show = busy_show(settings, limit, [0, 3, 6].first_items(1 + rng.below(3)))
  ball = show.table.add_ball(at(rng.below(6), 23))
  stay_on_frame(edit show, rng.below(4))
  show.table.send(ball, at(rng.below(6), 12))

  var late_ticks = List.filled(6 * 24, 0), last_tick = Int.max_value()
  allowed = limit + 3 * depth_ticks(settings)
  while show.table.now < last_tick {
    show.run(4)
    for i, height in show.table.heights() {
      is_late = height != 140 and is_clear_of_hollows(show.table, at(i % 6, i / 6))
      late_ticks[i] = if is_late { late_ticks[i] + 4 } else { 0 }
    }

    expect late_ticks.all(ticks => ticks <= allowed) and show.table.now < 20_000
    if show.table.balls()[ball].status is :delivered(tick) { last_tick = tick + allowed + 8 }
  }
}

test "if the bus has room for every row, a frame that has formed holds no ball back" (seed: u16) {
  var rng = random.new(seed)
  settings = Settings { ..any_settings(edit rng), rows_per_tick: 24 }
  var show = busy_show(settings, 1, [0, 3])
  ball = show.table.add_ball(at(0, 23))
  stay_on_frame(edit show, rng.below(4))
  show.table.send(ball, at(5, 12))
  var free = copy show
  free.table.set_wait_limit(none)
  for tick in show.table.now..show.table.now + 100 {
    run_until(edit show, tick)
    run_until(edit free, tick)
    expect show.table.heights() == free.table.heights()
  }
}
