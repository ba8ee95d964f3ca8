import random
import ./grid { HeightMap, Place }
import ./samples { fitted, Columns, Rows, rough_picture, steepest_step }

type Positive = u8 where it >= 1

fn pins_at(map: HeightMap, limits: Limits) -> Pins {
  var pins = Pins.flat(map.grid, 0, limits)
  pins.bytes[margin_of(map.grid)..][..map.bytes.size].copy_from(map.bytes)
  (first, columns) = (margin_of(map.grid), map.grid.columns)
  pins.bytes[first - columns..first].copy_from(map.row(0))
  pins.bytes[first + map.bytes.size..][..columns].copy_from(map.row(map.grid.rows - 1))
  for y in 0..map.grid.rows { pins.alarms.note_new_row(y) }
  pins
}

fn Pins.move_row(edit self, y: Int, target: HeightMap) {
  offer = Offer { first_row: 0, rows: u64(1) << y, room: 1 }
  _ = @plan_rows(offer, target.bytes + List.filled(block_size, u8(0)))
  @run_motors([y], proof_only(target.bytes))
}

fn Pins.map(self) -> HeightMap { HeightMap { grid: @grid, bytes: copy @heights() } }

// Moves one pin a unit at a time, until the next unit would break a limit.
fn plain_next_height(pins: HeightMap, place: Place, target: Int, limits: Limits) -> u8 {
  start = Int(pins.at(place))
  around =
    place.neighbors().map(other => if pins.grid.has(other) { Int(pins.at(other)) } else { start })
  var height = start
  while height != target {
    next = height + (target - height).sign()
    if (next - start).abs() > limits.max_travel { break }
    if around.any(other => (next - other).abs() > limits.max_step) { break }
    height = next
  }

  u8(height)
}

test "a row moves as the plain version's does" (
  columns: Columns,
  rows: Rows,
  limits: Limits,
  seed: u16,
) {
  var rng = random.new(seed)
  grid = Grid { columns, rows }
  pins = fitted(rough_picture(grid, edit rng), limits.max_step)
  target = fitted(rough_picture(grid, edit rng), limits.max_step)
  y = rng.below(rows)
  var moved = pins_at(pins, limits)
  moved.move_row(y, target)
  for x, height in moved.row(y) {
    place = Place { x, y }
    expect height == plain_next_height(pins, place, target.at(place), limits)
  }
}

test "rows that move in any order reach the target" (
  max_step: Positive,
  max_travel: Positive,
  seed: u16,
) {
  grid = Grid { columns: 5, rows: 4 }
  var rng = random.new(seed), order: List<Int> = [0, 1, 2, 3]
  start = fitted(rough_picture(grid, edit rng), max_step)
  var pins = pins_at(start, Limits { max_step, max_travel })
  target = fitted(rough_picture(grid, edit rng), max_step)
  while pins.map() != target {
    before = pins.map()
    rng.shuffle(edit order)
    for y in order {
      pins.move_row(y, target)
      expect steepest_step(pins.map()) <= max_step
    }

    expect pins.map() != before
  }
}

// Where a row of pins goes if nothing but its floors holds it back.
fn kept(floors: [Int], take heights: List<u8>, take goals: List<u8>) -> List<u8> {
  grid = Grid { columns: heights.size, rows: 1 }
  var pins = pins_at(HeightMap { grid, bytes: heights }, Limits { max_step: 99, max_travel: 99 })
  for x in floors { pins.set_floor(Place { x, y: 0 }, true, proof_only(goals)) }
  pins.move_row(0, HeightMap { grid, bytes: goals })
  copy pins.heights()
}

test "a command can't lift a ball to its walls, or sink the walls to the ball" {
  expect kept([1], [9, 5, 8, 9], [12, 11, 12, 12]) == [12, 7, 12, 12]
  expect kept([1], [9, 5, 8, 9], [3, 1, 2, 3]) == [6, 1, 6, 3]
  expect kept([1, 2], [9, 5, 7, 9], [3, 2, 1, 3]) == [6, 2, 1, 8]
}

// At 4,096 and 8,192, the two blocks have the last bit and the first bit of their row's mask.
test "a pin that waits for one in the next block goes on once that has moved" {
  seam = each(64, 4032, 4096, 4160, 8192)
  (leader, follower) = each((seam - 1, seam), (seam, seam - 1))
  grid = Grid { columns: 8300, rows: 1 }
  var heights = List.filled_by(grid.columns, x => {
    u8(if (x < seam) == (leader < seam) { 100 } else { 104 })
  })

  heights[follower] = 102
  var pins = pins_at(HeightMap { grid, bytes: heights }, Limits { max_step: 2, max_travel: 9 })
  var target = pins.map()
  (target.bytes[leader], target.bytes[follower]) = (102, 104)
  pins.move_row(0, target)
  expect pins.heights()[leader] == 102 and pins.heights()[follower] == 102
  pins.move_row(0, target)
  expect pins.map() == target
}
