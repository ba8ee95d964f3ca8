// Balls come from far off to form a tight figure in a corner. Its outer pins shut off the inner
// ones, but it can always be filled from the inside out, so no pin of it may be left empty.
import pintable { Place, Settings, Table }
import random
import /core/grid { Grid }
import /core/samples { spaced_places }

const settings = Settings {
  columns: 20,
  rows: 20,
  max_step: 16,
  rows_per_tick: 20,
  ticks_per_pin: 2,
}

fn any_figure(edit rng: random.Rng) -> List<Place> {
  spaced_places(Grid { columns: 4, rows: 4 }, 2 + rng.below(4), edit rng)
}

fn table_with_balls(count: Int, edit rng: random.Rng) -> Table {
  var table = Table.new(settings)
  for place in spaced_places(Grid { columns: 20, rows: 6 }, count, edit rng) {
    _ = table.add_ball(Place { x: place.x, y: place.y + 14 })
  }

  table
}

fn expect_filled(edit table: Table, figure: [Place]) {
  while table.is_carrying() { table.tick() }
  delivered = table.balls().filter(ball => ball.status is :delivered(_))
  expect Set.of(delivered.map(ball => ball.place)) == Set.of(figure)
}

test "a figure is filled, however many balls are sent to each of its pins" (seed: u16) {
  var rng = random.new(seed)
  figure = any_figure(edit rng)
  var destinations = figure.flat_map(place => List.filled(1 + rng.below(2), place))
  rng.shuffle(edit destinations)
  var table = table_with_balls(destinations.size, edit rng)
  for ball, place in destinations { table.send(ball, place) }
  expect_filled(edit table, figure)
}

// No ball gets near the figure before the last has been sent.
test "a figure is filled, whatever order and ticks its balls are sent in" (seed: u16) {
  var rng = random.new(seed)
  figure = any_figure(edit rng)
  var table = table_with_balls(figure.size, edit rng)
  for ball, place in figure {
    table.send(ball, place)
    for _ in 0..rng.below(4) { table.tick() }
  }

  expect_filled(edit table, figure)
}

fn at(x: Int, y: Int) -> Place { Place { x, y } }

test "three balls in a corner take each other's places, in any order of sends" {
  var table = Table.new(Settings { columns: 32, rows: 32, max_step: 24, rows_per_tick: 4 })
  for i in 0..3 { _ = table.add_ball(at(i, i)) }
  destinations = [at(2, 2), at(0, 0), at(1, 1)]
  (first, turn) = (each(0..3), each(1, 2))
  for i in 0..3 {
    ball = (first + turn * i) % 3
    table.send(ball, destinations[ball])
  }

  expect_filled(edit table, destinations)
}
