// Balls whose destinations are walled in mustn't make other balls' sends slow.
import pintable { Place, Table }
import random
import /tests/tables { at, blocked_count, finish, square_table }
import ./stopwatch { frame_time, timed_tick }

const side = 1024

// Sends a ball one pin at a time, along the row that it's in, and checks the tick after each send.
fn check_short_sends(edit table: Table, ball: Int, title: Str) {
  (home, blocked) = (table.balls()[ball].place, blocked_count(table))
  var slowest = 0s
  for turn in 0..10 {
    destination = at(home.x - 1 - turn % 2, home.y)
    table.send(ball, destination)
    slowest = max(slowest, timed_tick(edit table))
    while table.balls()[ball].status is :placing | :traveling { table.tick() }
    if table.balls()[ball].place != destination { panic("the ball wasn't delivered") }
    if blocked_count(table) != blocked { panic("the same balls should stay blocked") }
  }

  Console.print("{title}: {blocked} blocked, and {slowest} for the slowest tick after a send")
  if slowest >= frame_time { panic("a send froze the table") }
}

fn sixteen_pockets() {
  var table = square_table(side)
  for j in 0..16 {
    (x, y) = (8 + 12 * (j % 4), 8 + 12 * (j / 4))
    for wall in [at(x - 2, y), at(x + 2, y), at(x, y - 2), at(x, y + 2)] {
      _ = table.add_ball(wall)
    }

    table.send(table.add_ball(at(x + 5, y + 5)), at(x, y))
  }

  last = table.add_ball(at(1022, 1022))
  finish(edit table)
  if blocked_count(table) != 16 { panic("each pocket should block its ball") }
  check_short_sends(edit table, last, "Sixteen pockets")
}

fn is_on_table(place: Place) -> Bool { 0 <= place.x < side and 0 <= place.y < side }

// The pins that a random walk passes.
fn any_pocket(start: Place, edit rng: random.Rng) -> List<Place> {
  var pocket: List<Place> = [start]
  var place = start
  for _ in 0..rng.below(80) {
    next = place.neighbors()[rng.below(4)]
    if is_on_table(next) { place = next }
    pocket.push_unique(place)
  }

  pocket
}

// Puts a ball on every other pin, from two to three pins out. That leaves no gap, whatever the
// shape.
fn wall_in(edit table: Table, pocket: [Place]) {
  var near = Set.of(pocket)
  for distance in 1..=3 {
    for place in near.keys().flat_map(inner => copy inner.neighbors()[..]) {
      if near.has(place) or not is_on_table(place) { continue }
      near.add(place)
      if distance >= 2 and (place.x + place.y) % 2 == 0 { _ = table.add_ball(place) }
    }
  }
}

// There's a pocket in each corner, at each edge and in the middle, with a ball shut out or in.
fn pockets_of_any_shape(seed: Int) {
  var table = square_table(side), rng = random.new(seed)
  lines = [0, 400 + rng.below(200), side - 1]
  for i in 0..9 {
    pocket = any_pocket(at(lines[i % 3], lines[i / 3]), edit rng)
    wall_in(edit table, pocket)
    (inside, outside) = (pocket[rng.below(pocket.size)], at(100 + rng.below(800), 100 + 10 * i))
    (from, to) = if rng.below(4) == 0 { (inside, outside) } else { (outside, inside) }
    table.send(table.add_ball(from), to)
  }

  last = table.add_ball(at(800, 800))
  finish(edit table)
  if blocked_count(table) != 9 { panic("each pocket should block its ball") }
  check_short_sends(edit table, last, "Pockets from seed {seed}")
}

// Two pockets at the top edge share a mouth, which a ball in either of them closes. The ball that's
// blocked would have a way if it went first, so each send has the whole plan drafted again, with
// the routes of a crowd that's still on its way.
fn pockets_with_one_mouth() {
  var table = square_table(side)
  for wall in [at(898, 1), at(902, 1)] { _ = table.add_ball(wall) }
  table.send(table.add_ball(at(0, 900)), at(899, 0))
  table.send(table.add_ball(at(4, 900)), at(901, 0))
  for i in 0..36 {
    (x, y) = (i % 6, i / 6)
    table.send(table.add_ball(at(4 * x, 4 * y)), at(554 - 6 * x, 554 - 6 * y))
  }

  last = table.add_ball(at(1022, 1022))
  table.tick()
  if blocked_count(table) != 1 { panic("only one of the pockets can be filled") }
  check_short_sends(edit table, last, "Pockets with one mouth")
}

fn main() {
  for seed in 0..8 { pockets_of_any_shape(seed) }
  sixteen_pockets()
  pockets_with_one_mouth()
}
