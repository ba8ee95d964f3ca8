import ./shows { Show, short_loop }

type Side = Int where 1 <= it <= 9

test "a small, crowded table gives the plain version's answers" (
  columns: Side,
  rows: Side,
  seed: u16,
) {
  var rng = random.new(seed)
  var twins = Twins.new(random_settings(columns, rows, edit rng), seed)
  twins.run(ticks: 60, most_balls: 5, calm: 8)
}

test "a table that favors the picture gives the plain version's answers" (
  columns: Side,
  rows: Side,
  seed: u16,
) {
  var rng = random.new(seed)
  var twins = Twins.new(random_settings(columns, rows, edit rng), seed, favors_picture: true)
  twins.run(ticks: 100, most_balls: 5, calm: 12)
}

test "a table that's paused and resumed gives the plain version's answers" (
  columns: Side,
  rows: Side,
  seed: u16,
) {
  var rng = random.new(seed)
  settings = random_settings(columns, rows, edit rng)
  var twins = Twins.new(settings, seed, favors_picture: true, pauses: true)
  twins.run(ticks: 100, most_balls: 5, calm: 12)
}

// A longer search found this run, in which a ball once took another of two equally cheap routes.
test "a tall table gives the plain version's answers" {
  settings = Settings {
    columns: 12,
    rows: 129,
    max_step: 7,
    rows_per_tick: 45,
    max_travel: 15,
    hollow_depth: 1,
    ticks_per_pin: 2,
  }

  var twins = Twins.new(settings, 20)
  twins.run(ticks: 130, most_balls: 12, calm: 10)
}

fn twin_short_loop() -> Show<Twins> { short_loop.start_on(Twins.new(short_loop.settings, 0)) }

test "a short loop keeps moving under a limit, and gives the plain version's answers" {
  var show = twin_short_loop(), longest_gap = 0
  for _ in 0..3500 {
    show.tick()
    table = show.table.table
    longest_gap = max(longest_gap, table.now - (table.picture()?.taken_at else 0))
  }

  expect longest_gap <= 40 and show.deliveries().sum() >= 400
}

// Random calls seldom pause a picture that has formed and is overdue, as this is by tick 280.
test "a short loop that's paused under a limit gives the plain version's answers" {
  var show = twin_short_loop()
  show.run(each(274..284))
  for ticks in [each(1, 10), 20, 20] {
    show.table.set_paused(true)
    show.run(ticks)
    expect show.table.table.is_paused()
    show.table.set_paused(false)
    show.tick()
  }
}

// Random calls seldom make a figure so tight that its balls have to be parked.
test "a tight figure that's sent in two goes gives the plain version's answers" {
  settings = Settings { columns: 20, rows: 20, max_step: 24, rows_per_tick: 20, ticks_per_pin: 2 }
  var twins = Twins.new(settings, each(0..4))
  var figure = List.filled_by(13, i => Place { x: 2 * i % 5, y: 2 * i / 5 })
  twins.rng.shuffle(edit figure)
  for place in figure { expect twins.add_ball(place) is not none }

  first_count = each(0, 4, 9)
  for ball in 0..13 {
    if ball == first_count { twins.tick() }
    twins.send(ball, figure[(ball + 1) % 13])
  }

  while twins.table.is_carrying() { twins.tick() }
}
