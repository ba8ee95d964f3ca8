import random
import ./dispatcher { Dispatcher }
import ./samples { places }

// Balls whose hops start and finish when the test says.
type Yard { traffic: Traffic, dispatcher: Dispatcher, pins: List<List<Place>> = [] }

fn Yard.new(columns: Int, rows: Int) -> Yard {
  layout = Grid { columns, rows }
  Yard { traffic: Traffic.new(layout), dispatcher: Dispatcher.new(layout) }
}

fn Yard.add(edit self, place: Place) {
  if @traffic.add(place) { @pins.push([place]) }
  @check_spacing()
}

fn Yard.check_spacing(self) {
  for ball, own in @pins {
    for others in @pins[..ball] {
      expect own.all(pin => others.all(other => pin.distance_to(other) >= 2))
    }
  }
}

// Starts or finishes a ball's hop, and returns false if it could do neither.
fn Yard.step(edit self, ball: Int) -> Bool {
  @dispatcher.plan(edit @traffic)
  if @pins[ball].size == 2 {
    @traffic.finish_hop(ball)
    _ = @pins[ball].remove(0)
  } else {
    to = @traffic.next_hop(ball) else return false
    expect to.distance_to(@pins[ball][0]) == 1
    @pins[ball].push(to)
    @check_spacing()
  }

  true
}

// Steps every ball in turn until they've all stopped, and returns how many rounds that took.
fn Yard.finish(edit self) -> Int {
  var rounds = 0
  @dispatcher.plan(edit @traffic)
  while @traffic.is_busy() {
    var has_moved = false
    for ball in 0..@pins.size {
      if @step(ball) { has_moved = true }
    }

    expect has_moved
    rounds += 1
  }

  rounds
}

fn Yard.add_trip(edit self, x: Int, y: Int, to_x: Int, to_y: Int) {
  @add(Place { x, y })
  @traffic.send(@pins.size - 1, Place { x: to_x, y: to_y })
}

test "a later ball crosses ahead of an earlier one that's far off, and neither waits" {
  var yard = Yard.new(30, 30)
  yard.add_trip(0, 3, 29, 3)
  yard.add_trip(25, 0, 25, 29)
  expect yard.finish() == 2 * 29
}

test "balls that meet head on pass in separate lanes" {
  var yard = Yard.new(30, 9)
  yard.add_trip(0, 4, 26, 4)
  yard.add_trip(29, 4, 3, 4)
  expect yard.finish() < 2 * 40
  expect yard.traffic.has_arrived(0) and yard.traffic.has_arrived(1)
}

test "a ball that's put down in the way is driven around" {
  var yard = Yard.new(9, 5)
  yard.add_trip(0, 2, 8, 2)
  expect yard.step(0)
  expect not yard.traffic.add(Place { x: 2, y: 2 })
  yard.add(Place { x: 5, y: 2 })
  _ = yard.finish()
  expect yard.pins == [[Place { x: 8, y: 2 }], [Place { x: 5, y: 2 }]]
}

type Side = Int where 1 <= it <= 9

test "whatever the timing and the changes of plan, balls neither touch nor deadlock" (
  columns: Side,
  rows: Side,
  seed: u16,
) {
  var rng = random.new(seed), yard = Yard.new(columns, rows)
  for _ in 0..200 {
    place = Place { x: rng.below(columns), y: rng.below(rows) }
    choice = rng.below(30)
    if yard.pins.is_empty() or choice == 0 {
      yard.add(place)
    } else if choice < 3 {
      yard.traffic.send(rng.below(yard.pins.size), place)
    } else {
      _ = yard.step(rng.below(yard.pins.size))
    }
  }

  _ = yard.finish()
  traffic = yard.traffic
  expect places(traffic.held.grid).count(place => traffic.held.has(place)) == yard.pins.size
  for ball, journey in traffic.journeys {
    expect yard.pins[ball] == [journey.at]
    expect traffic.has_arrived(ball) != traffic.is_blocked(ball)
  }
}
