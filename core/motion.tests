import random
import ./grid { Grid, Place }
import ./relief
import ./samples { Columns, Rows, rough_picture, steepest_step }

type Positive = u8 where it >= 1

// Moves one pin a unit at a time, until the next unit would break a limit.
fn plain_next_height(pins: HeightMap, place: Place, target: Int, limits: Limits) -> u8 {
  start = Int(pins.at(place))
  around =
    place.neighbors().map(other => if pins.grid.has(other) { Int(pins.at(other)) } else { start })
  var height = start
  while height != target {
    next = height + (target - height).sign()
    if (next - start).abs() > limits.max_travel { break }
    if around.any(other => (next - other).abs() > limits.max_step) { break }
    height = next
  }

  u8(height)
}

test "a row moves as the plain version's does" (
  columns: Columns,
  rows: Rows,
  limits: Limits,
  seed: u16,
) {
  var rng = random.new(seed), next = List.filled(columns, u8(0))
  grid = Grid { columns, rows }
  pins = relief.fit(rough_picture(grid, edit rng), limits.max_step)
  target = relief.fit(rough_picture(grid, edit rng), limits.max_step)
  y = rng.below(rows)
  next_row(pins, target, y, limits, edit next)
  for x, height in next {
    place = Place { x, y }
    expect height == plain_next_height(pins, place, target.at(place), limits)
  }
}

test "rows that move in any order reach the target" (
  max_step: Positive,
  max_travel: Positive,
  seed: u16,
) {
  grid = Grid { columns: 5, rows: 4 }
  var rng = random.new(seed), order: List<Int> = [0, 1, 2, 3], next = [u8(0); 5]
  var pins = relief.fit(rough_picture(grid, edit rng), max_step)
  target = relief.fit(rough_picture(grid, edit rng), max_step)
  while pins != target {
    before = pins
    rng.shuffle(edit order)
    for y in order {
      next_row(pins, target, y, Limits { max_step, max_travel }, edit next)
      pins.row(y).copy_from(next)
      expect steepest_step(pins) <= max_step
    }

    expect pins != before
  }
}
