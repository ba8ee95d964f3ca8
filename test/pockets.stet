// Balls whose destinations are walled in mustn't make other balls' sends slow.
import pintable { Table }
import /tests/stopwatch { at, blocked_count, finish, square_table, timed_tick }

const side = 1024

// About one frame of a show.
const limit = 20ms

// Sends a ball one pin at a time, along the row that it's in, and checks the tick after each send.
fn check_short_sends(edit table: Table, ball: Int, title: Str) {
  (home, blocked) = (table.balls()[ball].place, blocked_count(table))
  var slowest = 0s
  for turn in 0..10 {
    destination = at(home.x - 1 - turn % 2, home.y)
    table.send(ball, destination)
    slowest = max(slowest, timed_tick(edit table))
    while table.balls()[ball].status is :traveling { table.tick() }
    if table.balls()[ball].place != destination { panic("the ball wasn't delivered") }
    if blocked_count(table) != blocked { panic("the same balls should stay blocked") }
  }

  Console.print("{title}: {blocked} blocked, and {slowest} for the slowest tick after a send")
  if slowest >= limit { panic("a send froze the table") }
}

fn sixteen_pockets() {
  var table = square_table(side)
  for j in 0..16 {
    (x, y) = (8 + 12 * (j % 4), 8 + 12 * (j / 4))
    for wall in [at(x - 2, y), at(x + 2, y), at(x, y - 2), at(x, y + 2)] {
      _ = table.add_ball(wall)
    }

    table.send(table.add_ball(at(x + 5, y + 5)), at(x, y))
  }

  last = table.add_ball(at(1022, 1022))
  finish(edit table)
  if blocked_count(table) != 16 { panic("each pocket should block its ball") }
  check_short_sends(edit table, last, "Sixteen pockets")
}

fn main() { sixteen_pockets() }
