type Side = Int where 1 <= it <= 9

test "a small, crowded table gives the plain version's answers" (
  columns: Side,
  rows: Side,
  seed: u16,
) {
  var rng = random.new(seed)
  var twins = Twins.new(random_settings(columns, rows, edit rng), seed)
  twins.run(ticks: 60, most_balls: 5, calm: 8)
}

test "so does one that favors the picture" (columns: Side, rows: Side, seed: u16) {
  var rng = random.new(seed)
  var twins = Twins.new(random_settings(columns, rows, edit rng), seed, favors_picture: true)
  twins.run(ticks: 100, most_balls: 5, calm: 12)
}

// A longer search found this run, in which a ball once took another of two equally cheap routes.
test "a tall table gives the plain version's answers" {
  settings = Settings {
    columns: 12,
    rows: 129,
    max_step: 7,
    rows_per_tick: 45,
    max_travel: 15,
    hollow_depth: 1,
    ticks_per_pin: 2,
  }

  var twins = Twins.new(settings, 20)
  twins.run(ticks: 130, most_balls: 12, calm: 10)
}
