// Checks NOTES.md's rules on every tick. Most take only what a caller can see, but priority and the
// walls depend on where the pins and the balls are heading, so core/watch.tests checks those.
import pintable { Ball, Delivery, Picture, Place, Table, surface_of }
import /core/watch

// Runs one tick, and checks it.
pub fn checked_tick(edit table: Table) -> ignorable List<Delivery> {
  start = watch.start_of(surface_of(table))
  before = start.heights
  balls_before = table.balls()
  picture_before = table.picture()
  deliveries = table.tick()
  check_bus(table, before)
  check_steps(table, before)
  check_balls(table, balls_before)
  check_deliveries(table, balls_before, deliveries)
  check_picture(table, picture_before)
  watch.check_tick(start, surface_of(table))
  deliveries
}

pub fn checked_run(edit table: Table, ticks: Int) {
  for _ in 0..ticks { checked_tick(edit table) }
}

// Ticks until nothing is carried.
pub fn checked_finish(edit table: Table) -> ignorable List<Delivery> {
  var deliveries = List<Delivery>()
  while table.is_carrying() { deliveries.append(checked_tick(edit table)) }
  deliveries
}

// Motors that know only the commands end up at the height map.
fn check_bus(table: Table, before: [u8]) {
  settings = table.settings
  commands = table.commands()
  expect commands.size <= settings.rows_per_tick
  expect Set.of(commands.map(command => command.row)).size == commands.size

  var motors = copy before
  for command in commands {
    start = command.row * settings.columns
    expect command.heights != motors[start..start + settings.columns]
    for x, height in command.heights {
      expect (Int(height) - motors[start + x]).abs() <= settings.max_travel
      motors[start + x] = height
    }
  }

  expect motors == table.heights()
}

// Either of two neighbors may be at the start or the end of its move when the other is.
fn check_steps(table: Table, before: [u8]) {
  after = table.heights()
  columns = table.settings.columns
  var steepest = 0
  for i in 0..after.size {
    if i % columns > 0 {
      steepest = max(steepest, widest_gap(before, after, i, i - 1))
    }

    if i >= columns {
      steepest = max(steepest, widest_gap(before, after, i, i - columns))
    }
  }

  expect steepest <= table.settings.max_step
}

fn widest_gap(before: [u8], after: [u8], a: Int, b: Int) -> Int {
  max(
    Int(max(before[a], after[a])) - min(before[b], after[b]),
    Int(max(before[b], after[b])) - min(before[a], after[a]),
  )
}

// A ball moves only by rolling to a lower pin beside it, and is left where it can't roll further.
fn check_balls(table: Table, before: [Ball]) {
  balls = table.balls()
  for number, ball in balls {
    expect balls.count(other => distance(other.place, ball.place) < 2) == 1
    if ball.status is :placing { continue }

    from = before[number].place
    if from != ball.place {
      expect distance(from, ball.place) == 1 and before[number].status is :traveling | :blocked
      expect lower_neighbors(table, from) == [ball.place]
    }

    expect lower_neighbors(table, ball.place) == []
  }
}

fn check_deliveries(table: Table, before: [Ball], deliveries: [Delivery]) {
  for number, ball in table.balls() {
    is_new = ball.status is :delivered(_) and before[number].status is not :delivered(_)
    expect deliveries.count(delivery => delivery.ball == number) == Int(is_new)
  }

  for delivery in deliveries {
    expect delivery.delivered_at == table.now
    expect table.balls()[delivery.ball]
      == Ball { place: delivery.place, status: :delivered(table.now) }
  }
}

// The report only changes when a frame is taken, or the pins first reach its shape.
fn check_picture(table: Table, before: Picture?) {
  picture = table.picture() else {
    expect before is none
    return
  }

  heights = table.heights()
  is_in_shape = heights == surface_of(table).shape.target.bytes[..heights.size]
  start = if picture.taken_at == table.now {
    Picture { frame: picture.frame, taken_at: table.now }
  } else {
    before else panic("a frame is on show, but was never taken")
  }

  forms = is_in_shape and start.formed_at is none
  expect picture == if forms { Picture { ..start, formed_at: table.now } } else { start }
}

fn lower_neighbors(table: Table, place: Place) -> List<Place> {
  height = table.height_at(place) else panic("a ball is off the table")
  [(0, -1), (-1, 0), (1, 0), (0, 1)]
    .map(((dx, dy)) => Place { x: place.x + dx, y: place.y + dy })
    .filter(near => table.height_at(near) is some(other) and other < height)
}

fn distance(a: Place, b: Place) -> Int { (a.x - b.x).abs() + (a.y - b.y).abs() }
