import random
import ./samples { places, spaced_places }

// Plays a plan's moves, each of which has to have a way, and returns where the balls end up.
fn played(layout: Grid, trips: [Trip], prospects: [Prospect]) -> List<Place> {
  var balls = trips.map(trip => trip.from), pins = PinSet.new(layout)
  for place in balls { pins.add(place) }
  for move in plan(layout, trips, prospects).moves {
    expect move.from == balls[move.ball] and prospects[move.ball] is not :staying
    pins.remove(move.from)
    expect reach.has_way(pins, move.from, move.to)
    pins.add(move.to)
    balls[move.ball] = move.to
  }

  balls
}

// The ring can only be opened from outside, so a ball that's parked inside has to get out first.
test "a ring can be made by balls that start inside it" {
  layout = Grid { columns: 48, rows: 48 }
  ring = places(layout).filter(place => place.distance_to(Place { x: 24, y: 24 }) == 20)
  inside = places(layout).filter(place => {
    place.x % 4 == 0 and place.y % 4 == 0 and place.distance_to(Place { x: 24, y: 24 }) <= 12
  })

  // They make its top corner. Its other balls are already there, and stay.
  moving = ring[..inside.size]
  trips = List.filled_by(ring.size, i => Trip { from: inside.get(i) else ring[i], to: ring[i] })
  prospects =
    trips.map(trip => if moving.has(trip.to) { Prospect.wanted } else { Prospect.staying })
  expect played(layout, trips, prospects) == ring
}

type Side = Int where 1 <= it <= 14

test "however crowded the table, a plan delivers a wanted ball and all that were arriving" (
  columns: Side,
  rows: Side,
  seed: u16,
) {
  layout = Grid { columns, rows }
  var rng = random.new(seed)
  count = rng.below(12)
  (starts, ends) = (spaced_places(layout, count, edit rng), spaced_places(layout, count, edit rng))
  trips = List.filled_by(min(starts.size, ends.size), i => Trip { from: starts[i], to: ends[i] })
  prospects = trips.map(_ => [Prospect.arriving, Prospect.wanted, Prospect.stranded][rng.below(3)])
  (balls, moved) = (played(layout, trips, prospects), plan(layout, trips, prospects).balls)
  expect moved.all(ball => prospects[ball] is not :arriving or balls[ball] == trips[ball].to)
  expect moved.is_empty()
    or moved.any(ball => prospects[ball] is :wanted and balls[ball] == trips[ball].to)
}
