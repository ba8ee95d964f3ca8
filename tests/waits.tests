// The limit on the picture's wait.
import pintable { Ball, Count, Picture, Place, Settings, Table }
import ./inspector { checked_tick, checked_run }
import ./tables { at }

// A ball crosses a table whose last row takes 100 ticks to rise.
fn slow_rise(limit: Count?) -> Table {
  var table = Table.new(Settings {
    columns: 16,
    rows: 8,
    max_step: 100,
    rows_per_tick: 8,
    max_travel: 1,
    hollow_depth: 2,
  })

  table.set_wait_limit(limit)
  table.show(rising_frame())
  table.send(table.add_ball(at(1, 2)), at(11, 2))
  table
}

fn rising_frame() -> List<u8> {
  List.filled_by(16 * 8, i => if i / 16 == 7 { 228 } else { 128 })
}

// Runs up to a tick, and returns those in which the first ball rolled.
fn rolls_until(edit table: Table, last_tick: Int) -> List<Int> {
  var rolls = List<Int>()
  while table.now < last_tick {
    before = table.balls()[0].place
    checked_tick(edit table)
    if table.balls()[0].place != before { rolls.push(table.now) }
  }

  rolls
}

fn delivery_tick(edit table: Table) -> Int? {
  for _ in 0..200 {
    if checked_tick(edit table).first() is some(delivery) { return delivery.delivered_at }
  }

  none
}

test "with no limit, or one that's never reached, a ball doesn't wait for the picture" {
  var table = slow_rise(if each(true, false) { Int.max_value() } else { none })
  expect delivery_tick(edit table) == 82
}

test "a ball is held back from when the limit is reached until the frame forms" {
  var table = slow_rise(20)
  expect rolls_until(edit table, 101) == [10, 18]
  expect table.balls() == [Ball { place: at(3, 2), status: :traveling }] and table.is_carrying()
  expect table.picture()?.formed_at == 100
  expect rolls_until(edit table, 102) == [102]
  expect delivery_tick(edit table) == 158
}

test "with a limit of 1, the ball doesn't set off until the frame has formed" {
  var table = slow_rise(1)
  expect rolls_until(edit table, 102) == [102]
  expect delivery_tick(edit table) == 174
}

// The picture waits from tick 2, and the ball's third hop would start in tick 25.
test "the limit counts whole ticks, and a hop that has started finishes" {
  var held = slow_rise(23), free = slow_rise(24)
  expect rolls_until(edit held, 100) == [10, 18]
  expect rolls_until(edit free, 100) == [10, 18, 26]
}

test "clearing the limit frees the ball at once" {
  var table = slow_rise(20)
  checked_run(edit table, 50)
  table.set_wait_limit(none)
  expect rolls_until(edit table, 52) == [52]
  expect delivery_tick(edit table) == 108
}

test "the ticks before a limit was set count toward it" {
  var table = slow_rise(none)
  checked_run(edit table, 45)
  table.set_wait_limit(20)
  expect table.balls()[0].place == at(6, 2)
  expect rolls_until(edit table, 102) == [102]
  expect delivery_tick(edit table) == 134
}

test "a new animation doesn't restart the count, but taking its frame does" {
  var table = slow_rise(20)
  checked_run(edit table, 50)
  table.show(rising_frame())
  expect rolls_until(edit table, 100) == [53, 61, 69]
}

test "a new ball is placed while the others are held back" {
  var table = slow_rise(1)
  checked_run(edit table, 30)
  ball = table.add_ball(at(14, 4))
  checked_run(edit table, 1)
  expect table.balls()[ball].status is :idle
}

test "with nothing to show, a limit holds no ball back" {
  var table = Table.new(Settings { columns: 16, rows: 8, max_step: 24, rows_per_tick: 8 })
  table.set_wait_limit(1)
  table.send(table.add_ball(at(1, 2)), at(11, 2))
  expect delivery_tick(edit table) == 82
}

// Twelve balls cross a table whose bus they could fill, while flat frames take turns.
type Crossing { table: Table, taken_at: Int = 0, longest_gap: Int = 0, delivered: Int = 0 }

fn Crossing.new(limit: Count?) -> Crossing {
  settings = Settings { columns: 200, rows: 48, max_step: 24, rows_per_tick: 4, ticks_per_pin: 2 }
  var table = Table.new(settings)
  table.set_wait_limit(limit)
  for i in 0..12 {
    table.send(table.add_ball(at(0, 2 + 4 * i)), at(199, 2 + 4 * i))
  }

  Crossing { table }
}

fn flat(height: Int) -> List<u8> { List.filled(200 * 48, u8(height)) }

fn eight_frames() -> List<List<u8>> { List.filled_by(8, i => flat(128 + 4 * i)) }

// A gap that hasn't ended counts too.
fn Crossing.tick(edit self) {
  @delivered += @table.tick().size
  @longest_gap = max(@longest_gap, @table.now - @taken_at)
  @taken_at = @table.picture()?.taken_at else @taken_at
}

test "with no limit, busy balls freeze the picture" {
  var crossing = Crossing.new(none)
  crossing.table.play(eight_frames(), 4)
  while crossing.table.is_carrying() { crossing.tick() }
  expect crossing.delivered == 12 and crossing.table.now == 1209 and crossing.longest_gap > 1200
}

test "a limit keeps the picture moving, even if a frame is given before every tick" {
  (limit, most_gap, last_tick) = each((32, 50, 2400), (1, 30, 4500))
  is_played = each(true, false)
  var crossing = Crossing.new(limit)
  frames = eight_frames()
  if is_played { crossing.table.play(frames, 4) }
  for now in 0..last_tick {
    if not is_played { crossing.table.show(frames[now / 4 % 8]) }
    crossing.tick()
  }

  expect crossing.delivered == 12 and crossing.longest_gap <= most_gap
}

fn still_forms_by(limit: Count?, last_tick: Int) -> Bool {
  var crossing = Crossing.new(limit)
  for _ in 0..100 { crossing.tick() }
  crossing.table.show(flat(150))
  for _ in 100..last_tick { crossing.tick() }
  crossing.table.picture()?.formed_at is not none
}

test "a limit lets a still frame form among busy balls" {
  expect still_forms_by(32, 160) and not still_forms_by(none, 1200)
}

test "with a limit, every frame is played in order among busy balls" {
  var crossing = Crossing.new(32), taken = 0
  crossing.table.play(eight_frames(), 4, plays_every_frame: true)
  for _ in 0..2400 {
    before = crossing.table.picture()
    crossing.tick()
    if crossing.taken_at < crossing.table.now { continue }
    expect crossing.table.picture()?.frame == taken % 8
    expect taken == 0 or (before?.formed_at is some(tick) and tick + 4 <= crossing.taken_at)
    taken += 1
  }

  expect crossing.delivered == 12 and taken > 16
}

test "with no limit, a frame that's played waits for as long as the balls keep it from forming" {
  var crossing = Crossing.new(none)
  crossing.table.play(eight_frames(), 4, plays_every_frame: true)
  while crossing.delivered == 0 { crossing.tick() }
  expect crossing.table.picture() == Picture { frame: 0, taken_at: 1 }
  for _ in 0..100 { crossing.tick() }
  expect crossing.taken_at > 1
}
