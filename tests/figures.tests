// Balls that are sent to a tight figure all arrive, though they could shut each other in or out.
import pintable { Place, Settings, Table }
import random
import /core/grid { Grid }
import /core/samples { places, spaced_places }
import ./tables { at, finish }

const settings = Settings {
  columns: 20,
  rows: 20,
  max_step: 16,
  rows_per_tick: 20,
  ticks_per_pin: 2,
}

// A small figure in a corner. Its outer pins shut off the inner ones, but balls that come from far
// off can always fill it from the inside out, so no pin of it may be left empty.
fn any_figure(edit rng: random.Rng) -> List<Place> {
  spaced_places(Grid { columns: 4, rows: 4 }, 2 + rng.below(4), edit rng)
}

fn table_with_balls(count: Int, edit rng: random.Rng) -> Table {
  var table = Table.new(settings)
  for place in spaced_places(Grid { columns: 20, rows: 6 }, count, edit rng) {
    _ = table.add_ball(Place { x: place.x, y: place.y + 14 })
  }

  table
}

fn expect_filled(edit table: Table, figure: [Place]) {
  finish(edit table)
  delivered = table.balls().filter(ball => ball.status is :delivered(_))
  expect Set.of(delivered.map(ball => ball.place)) == Set.of(figure)
}

test "a figure is filled, however many balls are sent to each of its pins" (seed: u16) {
  var rng = random.new(seed)
  figure = any_figure(edit rng)
  var destinations = figure.flat_map(place => List.filled(1 + rng.below(2), place))
  rng.shuffle(edit destinations)
  var table = table_with_balls(destinations.size, edit rng)
  for ball, place in destinations { table.send(ball, place) }
  expect_filled(edit table, figure)
}

// No ball gets near the figure before the last has been sent.
test "a figure is filled, whatever order and ticks its balls are sent in" (seed: u16) {
  var rng = random.new(seed)
  figure = any_figure(edit rng)
  var table = table_with_balls(figure.size, edit rng)
  for ball, place in figure {
    table.send(ball, place)
    for _ in 0..rng.below(4) { table.tick() }
  }

  expect_filled(edit table, figure)
}

test "three balls in a corner take each other's places, in any order of sends" {
  var table = Table.new(Settings { columns: 32, rows: 32, max_step: 24, rows_per_tick: 4 })
  for i in 0..3 { _ = table.add_ball(at(i, i)) }
  destinations = [at(2, 2), at(0, 0), at(1, 1)]
  (first, turn) = (each(0..3), each(1, 2))
  for i in 0..3 {
    ball = (first + turn * i) % 3
    table.send(ball, destinations[ball])
  }

  expect_filled(edit table, destinations)
}

// Places in any order, of which most are as close together as balls can be.
fn any_tight_places(area: Grid, edit rng: random.Rng) -> List<Place> {
  (parity, share) = (rng.below(2), [0.6, 0.9, 1.0][rng.below(3)])
  var tight = places(area).filter(place => (place.x + place.y) % 2 == parity and rng.chance(share))
  rng.shuffle(edit tight)
  tight
}

type Width = Int where 4 <= it <= 9
type Height = Int where 1 <= it <= 5

// The figures reach from edge to edge, and the only room is the least strip that README.md asks
// for. It's above them, below them or through the middle, or the same on its side.
test "with room to set them aside, any balls reach any places in any order of sends" (
  width: Width,
  height: Height,
  seed: u16,
) {
  var rng = random.new(seed)
  area = Grid { columns: width, rows: height }
  (starts, ends) = (any_tight_places(area, edit rng), any_tight_places(area, edit rng))
  trips = List
    .filled_by(min(starts.size, ends.size), i => (starts[i], ends[i]))
    .filter(((from, to)) => from != to)

  strip = 6 + 4 * trips.size.ceil_div(width.ceil_div(4))
  (strip_top, is_turned) = (rng.below(height + 1), rng.chance(0.5))
  (columns, rows) = if is_turned { (height + strip, width) } else { (width, height + strip) }
  var table = Table.new(Settings { ..settings, columns, rows, rows_per_tick: rows })
  var figure = List<Place>()
  for (from, to) in trips {
    ends_of_trip = [from, to].map(place => {
      y = if place.y < strip_top { place.y } else { place.y + strip }
      if is_turned { at(y, place.x) } else { at(place.x, y) }
    })

    table.send(table.add_ball(ends_of_trip[0]), ends_of_trip[1])
    figure.push(ends_of_trip[1])
  }

  expect_filled(edit table, figure)
  expect table.balls().map(ball => ball.place) == figure
}

// Each time that one of the last three is redirected, the legs that were planned after its own are
// canceled. With the last seed, a ball that's being parked is passing over its destination just
// then.
test "a tight figure is rearranged while other balls keep being redirected" {
  var rng = random.new(each(0, 1, 2, 3, 4, 5, 6, 7, 12_277))
  var table = Table.new(Settings { ..settings, columns: 32, rows: 32 })
  starts = any_tight_places(Grid { columns: 6, rows: 6 }, edit rng)
  figure = starts[1..] + starts[..1]
  for place in starts { _ = table.add_ball(place) }
  steered = [22, 26, 30].map(x => table.add_ball(at(x, 30)))
  for i, ball in steered { table.send(ball, at(22 + 4 * i, 24)) }
  table.tick()
  for ball, place in figure { table.send(ball, place) }
  period = 1 + rng.below(12)
  while table.balls()[..figure.size].any(ball => ball.status is not :delivered(_)) {
    if table.now % period == 0 {
      table.send(steered[rng.below(3)], at(22 + rng.below(10), 22 + rng.below(10)))
    }

    table.tick()
    expect table.now < 5000
  }
}

// Two are fenced in, two are sent to one pin, and two are sent to pockets that share a mouth.
test "balls that can't all arrive don't keep a figure from arriving" {
  var rng = random.new(each(0..4))
  var table = Table.new(Settings { ..settings, columns: 40, rows: 40 })
  for place in [at(1, 2), at(3, 1), at(28, 1), at(32, 1)] { _ = table.add_ball(place) }
  for (from, to) in [
    (at(0, 0), at(2, 0)),
    (at(2, 0), at(0, 0)),
    (at(0, 20), at(9, 9)),
    (at(0, 24), at(9, 9)),
    (at(0, 28), at(29, 0)),
    (at(0, 32), at(31, 0)),
  ] {
    table.send(table.add_ball(from), to)
  }

  figure = any_tight_places(Grid { columns: 7, rows: 7 }, edit rng)
    .map(place => at(39 - place.x, 39 - place.y))
  for i, place in figure {
    table.send(table.add_ball(place), figure[(i + 1) % figure.size])
  }

  finish(edit table)
  is_delivered = table.balls().map(ball => ball.status is :delivered(_))
  expect is_delivered[10..].all(is_there => is_there)
  expect is_delivered[6] != is_delivered[7] and is_delivered[8] != is_delivered[9]
}
