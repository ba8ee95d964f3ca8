type Side = Int where 1 <= it <= 9

test "a small, crowded table gives the plain version's answers" (
  columns: Side,
  rows: Side,
  seed: u16,
) {
  var rng = random.new(seed)
  var twins = Twins.new(random_settings(columns, rows, edit rng), seed)
  twins.run(ticks: 60, most_balls: 5, calm: 8)
}
