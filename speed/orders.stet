// Large, tight figures on an open table all arrive, in any order of sends, and without a long
// freeze.
import pintable { Place }
import /tests/tables { at, blocked_count, check_all_delivered, square_table }
import ./stopwatch { Stopwatch }

// Sends the balls in order. `last_tick` is the one in which the last should come to rest.
fn check_figure(
  title: Str,
  side: Int,
  trips: [(Place, Place)],
  is_reversed: Bool = false,
  last_tick: Int? = none,
) {
  var table = square_table(side), watch = Stopwatch.new(1m)
  var sends = trips.map(((from, to)) => (table.add_ball(from), to))
  if is_reversed { sends.reverse() }
  for (ball, to) in sends { table.send(ball, to) }
  while table.is_carrying() { watch.tick(edit table) }

  Console.print(
    "{title}: {blocked_count(table)} blocked, {table.now} ticks, {watch.slowest(0)} for the slowest"
  )
  check_all_delivered(table, last_tick)
  if watch.slowest(0) > 5s { panic("a tight figure froze the table") }
}

fn check_shift(width: Int, right: Int, down: Int, last_tick_if_reversed: Int) {
  trips = List.filled_by(width * width, i => {
    (x, y) = (100 + 2 * (i % width), 100 + 2 * (i / width))
    (at(x, y), at(x + right, y + down))
  })

  check_figure("A block of {trips.size}, shifted", 256, trips)
  check_figure("The same, last ball first", 256, trips, true, last_tick_if_reversed)
}

fn main() {
  check_shift(6, 1, 1, 30)
  check_shift(16, 10, 0, 132)
  check_figure("A block in the far corner", 1024, List.filled_by(64, i => {
    (at(4 * (i % 8), 4 * (i / 8)), at(1009 + 2 * (i % 8), 1009 + 2 * (i / 8)))
  }))
}
