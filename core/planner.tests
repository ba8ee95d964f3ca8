import random
import /tests/plain/planner as plain_planner
import /tests/plain/route as plain_route
import ./grid { Grid }
import ./samples { spaced_places }

fn trip(x: Int, y: Int, to_x: Int, to_y: Int) -> Trip {
  Trip { from: Place { x, y }, to: Place { x: to_x, y: to_y } }
}

// Plays a plan one move at a time, and returns the balls that it doesn't deliver. None of those
// may have a way through at the end.
fn stranded(columns: Int, rows: Int, trips: [Trip]) -> List<Int> {
  layout = Grid { columns, rows }
  var balls = trips.map(each => each.from)
  var terrain = Terrain.new(layout)
  for leg in plan(edit terrain, PinSet.new(layout), trips).finish(edit terrain) {
    expect trips[leg.ball].from != trips[leg.ball].to
    for place in leg.route {
      expect layout.has(place) and place.distance_to(balls[leg.ball]) == 1
      balls[leg.ball] = place
      expect balls.count(other => other.distance_to(place) < 2) == 1
    }
  }

  left = List.filled_by(trips.size, ball => ball).filter(ball => balls[ball] != trips[ball].to)
  for ball in left {
    terrain.reset(PinSet.new(layout))
    for other in balls.filter(place => place != balls[ball]) { terrain.close_around(other) }
    expect terrain.route_to(balls[ball], trips[ball].to) is none
  }

  left
}

test "balls can swap places, even between corners" {
  expect stranded(9, 9, [trip(2, 4, 6, 4), trip(6, 4, 2, 4)]) == []
  expect stranded(9, 9, [trip(0, 0, 8, 8), trip(8, 8, 0, 0)]) == []
  expect stranded(9, 9, [trip(0, 0, 1, 1), trip(1, 1, 0, 0)]) == []
}

test "a ball isn't shut into a corner, or out of one, by a ball that could have gone later" {
  expect stranded(9, 9, [trip(5, 5, 1, 1), trip(0, 0, 8, 4)]) == []
  expect stranded(9, 9, [trip(5, 5, 1, 1), trip(8, 4, 0, 0)]) == []
}

test "a ball with no way through is left, and the others still go" {
  expect stranded(9, 1, [trip(0, 0, 8, 0), trip(4, 0, 4, 0), trip(6, 0, 7, 0)]) == [0]
  expect stranded(9, 9, [trip(0, 0, 4, 4), trip(8, 8, 4, 5)]) == [1]
}

type Side = Int where 1 <= it <= 8

fn random_trips(layout: Grid, count: Int, edit rng: random.Rng) -> List<Trip> {
  starts = spaced_places(layout, count, edit rng)
  ends = spaced_places(layout, count, edit rng)
  List.filled_by(min(starts.size, ends.size), i => Trip { from: starts[i], to: ends[i] })
}

test "a plan keeps the balls apart, however crowded they are" (
  columns: Side,
  rows: Side,
  seed: u16,
) {
  var rng = random.new(seed)
  _ = stranded(columns, rows, random_trips(Grid { columns, rows }, rng.below(9), edit rng))
}

// Not every such puzzle has an answer, since a ball that stays put can seal a corner.
test "on a roomy table, a sample of trips for four balls are all delivered" {
  layout = Grid { columns: each(8, 11), rows: each(8, 10) }
  for seed in 0..50 {
    var rng = random.new(u16(seed))
    expect stranded(layout.columns, layout.rows, random_trips(layout, 4, edit rng)) == []
  }
}

fn expect_plain_plan(layout: Grid, trips: [Trip]) {
  var terrain = Terrain.new(layout)
  legs = plan(edit terrain, PinSet.new(layout), trips).finish(edit terrain)
  plain_legs = plain_planner.plan(
    plain_route.Terrain.new(layout),
    trips.map(each => plain_planner.Trip { from: each.from, to: each.to }),
    List.filled_by(trips.size, ball => ball),
  )

  expect legs.map(leg => (leg.ball, leg.route)) == plain_legs.map(leg => (leg.ball, leg.route))
}

// Both patches are crowded, so balls are shut in and out, step aside, and need several drafts.
test "a plan from one tight patch to another is the plain version's" (
  shift_x: Side,
  shift_y: Side,
  seed: u16,
) {
  layout = Grid { columns: 14, rows: 14 }
  var rng = random.new(seed)
  trips = random_trips(Grid { columns: 6, rows: 6 }, 4 + rng.below(10), edit rng).map(each => {
    Trip { from: each.from, to: Place { x: each.to.x + shift_x, y: each.to.y + shift_y } }
  })

  expect_plain_plan(layout, trips)
}

// About half of the balls stay put, and fence the others in. Those take each other's places.
fn fenced_trips(layout: Grid, count: Int, edit rng: random.Rng) -> List<Trip> {
  starts = spaced_places(layout, count, edit rng)
  staying = starts.size / 2
  starts.map(from => {
    near = starts[staying..].filter(place => place.distance_to(from) <= 4)
    Trip { from, to: if near.has(from) { near[rng.below(near.size)] } else { from } }
  })
}

test "a plan for balls that are fenced off from each other is the plain version's" (seed: u16) {
  layout = Grid { columns: 16, rows: 6 }
  var rng = random.new(seed)
  expect_plain_plan(layout, fenced_trips(layout, 10 + rng.below(14), edit rng))
}

// Two balls make way for each other, in a pen whose rows are laid out without the others.
test "a plan for a pen in the corner of a large table is the plain version's" {
  layout = Grid { columns: 200, rows: 200 }
  fence = [trip(1, 4, 1, 4), trip(3, 3, 3, 3), trip(5, 2, 5, 2), trip(6, 0, 6, 0)]
  trips = [trip(9, 9, 20, 0), trip(0, 0, 2, 0), trip(2, 0, 0, 0)][..] + fence[..]
  expect stranded(layout.columns, layout.rows, trips) == []
  expect_plain_plan(layout, trips)
}
