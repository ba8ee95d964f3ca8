import random
import /tests/plain/route as plain_route
import /tests/tables { at }
import ./samples { places }

fn terrain_with(layout: Grid, booked: [Place], balls: [Place]) -> Terrain {
  var terrain = Terrain.new(layout), pins = PinSet.new(layout)
  for place in booked { pins.add(place) }
  terrain.reset(pins)
  for place in balls { terrain.close_around(place) }
  terrain
}

// Searches a copy, so that the terrain can be used again.
fn route_on(take terrain: Terrain, from: Place, to: Place) -> List<Place>? {
  terrain.route_to(from, to)
}

test "on an empty table, a route runs along the longer side and then cuts the corner" {
  terrain = terrain_with(Grid { columns: 9, rows: 9 }, [], [])
  expect route_on(terrain, at(4, 4), at(4, 4)) is some([])
  route = route_on(terrain, at(0, 0), at(5, 3)) else panic("the table is empty")
  expect route.size == 8 and route[1] == at(2, 0) and route[3] == at(3, 1) and route[5] == at(4, 2)
}

test "a route keeps a pin's distance from a ball, or there's no route" {
  var terrain = terrain_with(Grid { columns: 7, rows: 3 }, [at(3, 1)], [at(3, 0)])
  expect route_on(terrain, at(0, 0), at(6, 0)) is some(route) and route.has(at(3, 2))
  terrain.close_around(at(3, 2))
  expect route_on(terrain, at(0, 0), at(6, 0)) is none
  expect terrain.route_to_any(at(0, 0), place => place.y == 2) is some([_, _])
}

fn Terrain.cost_of(self, place: Place) -> Int? {
  ground = @cells[@cell_of(place)]
  if ground == closed { none } else { 1 + Int(ground == busy) }
}

// Improves the cost of reaching each pin, until none gets better.
fn Terrain.plain_costs(self, from: Place) -> Map<Place, Int> {
  var costs = Map.of_pairs([(from, 0)])
  loop {
    before = costs
    for place in places(@grid) {
      step = @cost_of(place) else continue
      cheapest = place.neighbors().filter_map(near => before.get(near)).min() else continue
      if place != from { costs[place] = cheapest + step }
    }

    if costs == before { return costs }
  }
}

type Side = Int where 1 <= it <= 7

test "a route is found if there is one, and is the cheapest" (
  columns: Side,
  rows: Side,
  seed: u16,
) {
  layout = Grid { columns, rows }
  var rng = random.new(seed), terrain = terrain_with(layout, [], [])
  for place in places(layout) {
    terrain.cells[terrain.cell_of(place)] = [open, open, busy, busy, closed][rng.below(5)]
  }

  from = at(rng.below(columns), rng.below(rows))
  costs = terrain.plain_costs(from)
  for to in places(layout) {
    route = route_on(terrain, from, to)
    expect (route is not none) == costs.has(to)

    var last = from, total = 0
    for place in route else continue {
      expect place.distance_to(last) == 1
      total += terrain.cost_of(place) else panic("the route crosses a closed pin")
      last = place
    }

    expect last == to and costs.get(to) == total
  }
}

// Whether a search takes the plain version's route, among all that are equally cheap.
fn matches_plain(layout: Grid, seed: Int) -> Bool {
  var rng = random.new(seed), plain = plain_route.Terrain.new(layout)
  spots = places(layout)
  booked = rng.sample(spots, rng.below(1 + spots.size / 8))
  balls = rng.sample(spots, rng.below(1 + spots.size / 20))
  for place in booked { plain.mark_around(place, :busy) }
  for place in balls { plain.mark_around(place, :closed) }
  var terrain = terrain_with(layout, booked, balls)
  from = spots[rng.below(spots.size)]
  goals = rng.sample(spots, min(spots.size, 12))
  goals.all(to => route_on(terrain, from, to) == plain.route_to(from, to))
    and terrain.route_to_any(from, place => goals.has(place))
      == plain.route_to_any(from, place => goals.has(place))
}

test "a route is the plain version's" (columns: Side, rows: Side, seed: u16) {
  expect matches_plain(Grid { columns: columns + 3, rows: rows + 3 }, seed)
}

test "a search that comes level with its goal tries the left before the right" {
  terrain = terrain_with(Grid { columns: 7, rows: 7 }, [], [at(2, 4), at(4, 1), at(0, 1)])
  expect route_on(terrain, at(0, 0), at(2, 6)) is some(route) and route.has(at(0, 4))
}
