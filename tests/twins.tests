type Side = Int where 1 <= it <= 9

test "a small, crowded table gives the plain version's answers" (
  columns: Side,
  rows: Side,
  seed: u16,
) {
  var rng = random.new(seed)
  var twins = Twins.new(random_settings(columns, rows, edit rng), seed)
  twins.run(ticks: 60, most_balls: 5, calm: 8)
}

test "so does one that favors the picture" (columns: Side, rows: Side, seed: u16) {
  var rng = random.new(seed)
  var twins = Twins.new(random_settings(columns, rows, edit rng), seed, favors_picture: true)
  twins.run(ticks: 100, most_balls: 5, calm: 12)
}

test "so does one that's paused and resumed" (columns: Side, rows: Side, seed: u16) {
  var rng = random.new(seed)
  settings = random_settings(columns, rows, edit rng)
  var twins = Twins.new(settings, seed, favors_picture: true, pauses: true)
  twins.run(ticks: 100, most_balls: 5, calm: 12)
}

// A longer search found this run, in which a ball once took another of two equally cheap routes.
test "a tall table gives the plain version's answers" {
  settings = Settings {
    columns: 12,
    rows: 129,
    max_step: 7,
    rows_per_tick: 45,
    max_travel: 15,
    hollow_depth: 1,
    ticks_per_pin: 2,
  }

  var twins = Twins.new(settings, 20)
  twins.run(ticks: 130, most_balls: 12, calm: 10)
}

// The picture waits in three ticks of four, and never for 21 in a row.
fn short_loop() -> Twins {
  settings = Settings {
    columns: 5,
    rows: 12,
    max_step: 24,
    rows_per_tick: 2,
    max_travel: 3,
    hollow_depth: 2,
    ticks_per_pin: 3,
  }

  var twins = Twins.new(settings, 0)
  frames = List.filled_by(4, i => List.filled(5 * 12, u8(128 + 4 * i)))
  twins.table.play(frames, 5)
  twins.plain.play(frames, 5)
  twins.table.set_wait_limit(21)
  twins.plain.set_wait_limit(21)
  for ball in 0..2 {
    _ = twins.table.add_ball(Place { x: 0, y: 2 * ball })
    _ = twins.plain.add_ball(Place { x: 0, y: 2 * ball })
    twins.send(ball, Place { x: 4, y: 2 * ball })
  }

  twins
}

// Runs a tick, sends back the balls that were delivered, and returns how many were.
fn Twins.shuttle(edit self) -> ignorable Int {
  deliveries = @table.tick()
  expect deliveries == @plain.tick()
  for delivery in deliveries {
    @send(delivery.ball, Place { x: 4 - delivery.place.x, y: delivery.place.y })
  }

  @compare()
  deliveries.size
}

test "a short loop keeps moving under a limit, and gives the plain version's answers" {
  var twins = short_loop(), longest_gap = 0, delivered = 0
  for _ in 0..3500 {
    delivered += twins.shuttle()
    longest_gap = max(longest_gap, twins.table.now - (twins.table.picture()?.taken_at else 0))
  }

  expect longest_gap <= 40 and delivered >= 400
}

// Random calls seldom pause a picture that has formed and is overdue, as this is by tick 280.
test "a short loop that's paused under a limit gives the plain version's answers" {
  var twins = short_loop()
  for _ in 0..each(274..284) { twins.shuttle() }
  for ticks in [each(1, 10), 20, 20] {
    twins.set_paused(true)
    for _ in 0..ticks { twins.shuttle() }
    twins.set_paused(false)
    twins.shuttle()
  }
}

// Random calls seldom make a figure so tight that its balls have to be parked.
test "a tight figure that's sent in two goes gives the plain version's answers" {
  settings = Settings { columns: 20, rows: 20, max_step: 24, rows_per_tick: 20, ticks_per_pin: 2 }
  var twins = Twins.new(settings, each(0..4))
  var figure = List.filled_by(13, i => Place { x: 2 * i % 5, y: 2 * i / 5 })
  twins.rng.shuffle(edit figure)
  for place in figure {
    _ = twins.table.add_ball(place)
    _ = twins.plain.add_ball(place)
  }

  first_count = each(0, 4, 9)
  for ball in 0..13 {
    if ball == first_count { twins.tick() }
    twins.send(ball, figure[(ball + 1) % 13])
  }

  while twins.table.is_carrying() { twins.tick() }
}

fn Twins.tick(edit self) {
  expect @table.tick() == @plain.tick()
  @compare()
}
