import random
import ./grid { Grid }
import ./samples { fitted, Columns, Rows, places, rough_picture, steepest_step }

fn fit_row(take bytes: List<u8>, max_step: u8) -> List<u8> {
  fitted(HeightMap { grid: Grid { columns: bytes.size, rows: 1 }, bytes }, max_step).bytes
}

expect fit_row([10, 10, 10, 50, 50, 50], 10) == [15, 20, 25, 35, 40, 45]
expect fit_row([10, 20, 30, 20], 10) == [10, 20, 30, 20]
expect fit_row([0, 1, 2, 3], 10) == [2, 2, 2, 3]
expect fit_row([255], 2) == [255]

// Compares every pin with every other.
fn plain_fit(picture: HeightMap, max_step: Int) -> List<u8> {
  all = places(picture.grid)
  all.map(place => {
    var cut = 255, filled = 0
    for i, other in all {
      height = max(Int(picture.bytes[i]), 2)
      slack = max_step * place.distance_to(other)
      cut = min(cut, height + slack)
      filled = max(filled, height - slack)
    }

    u8((cut + filled) / 2)
  })
}

test "a fitted picture is the plain version's" (columns: Columns, rows: Rows, step: u8, seed: u16) {
  var rng = random.new(seed)
  picture = rough_picture(Grid { columns, rows }, edit rng)
  relief = fitted(picture, step)
  expect relief.bytes == plain_fit(picture, step)
  expect steepest_step(relief) <= step
  expect fitted(relief, step) == relief
}
