import random
import ./grid { Grid }
import ./samples { places }

// Spreads from the start, to every open place beside one that's been reached.
fn plain_reach(from: Place, is_open: fn(Place) -> Bool) -> Set<Place> {
  var reached = Set.of([from]), waiting = List.filled(1, from)
  while waiting.pop() is some(place) {
    for near in place.neighbors() {
      if reached.has(near) or not is_open(near) { continue }
      reached.add(near)
      waiting.push(near)
    }
  }

  reached
}

fn expect_plain_answers(layout: Grid, from: Place, open: Set<Place>) {
  reached = plain_reach(from, place => open.has(place))
  for to in places(layout) {
    expect is_connected(from, to, place => open.has(place)) == reached.has(to)
  }
}

test "every trip has the plain answer, in every maze of 3 by 3 pins" {
  layout = Grid { columns: 3, rows: 3 }
  from = places(layout)[each(0..9)]
  for maze in 0..512 {
    open = places(layout).filter(place => (maze >> layout.index_of(place)) & 1 == 1)
    expect_plain_answers(layout, from, Set.of(open))
  }
}

type Side = Int where 1 <= it <= 24

// With about six pins in ten open, the ways are at their longest and most winding.
test "a way is found through a maze just if there is one" (columns: Side, rows: Side, seed: u16) {
  layout = Grid { columns, rows }
  var rng = random.new(seed)
  tenths = 5 + rng.below(4)
  open = Set.of(places(layout).filter(_ => rng.below(10) < tenths))
  expect_plain_answers(layout, places(layout)[rng.below(layout.pin_count())], open)
}

// The table is wider than a block.
test "a way keeps a pin's distance from every ball" (rows: Side, seed: u16) {
  layout = Grid { columns: 70, rows }
  var rng = random.new(seed), set = PinSet.new(layout)
  spots = places(layout)
  balls = rng.sample(spots, rng.below(spots.size / 7))
  for ball in balls { set.add(ball) }
  from = spots[rng.below(spots.size)]
  closed = Set.of(balls.flat_map(ball => copy ball.with_neighbors()[..]))
  reached = plain_reach(from, place => layout.has(place) and not closed.has(place))
  for to in rng.sample(spots, 50) { expect has_way(set, from, to) == reached.has(to) }
  for to in rng.sample(spots, 3) {
    expect (nearest(set, from, place => place == to) == to) == reached.has(to)
  }
}
