// A tight figure, whose outer places wall in its inner ones, mustn't take much longer to plan than
// a loose one.
import pintable { Place, Table }
import random
import /tests/tables { at, check_all_delivered, finish, square_table }
import ./stopwatch { best_of_three, timed_tick }

fn table_with_balls(side: Int, count: Int) -> Table {
  var table = square_table(side)
  for i in 0..count { _ = table.add_ball(at(4 * (i % 16), 4 * (i / 16))) }
  table
}

// A ball's place in a block of 16 by 16, in the middle of the table.
fn block_place(side: Int, gap: Int, ball: Int) -> Place {
  k = 37 * ball % 256
  at(side / 2 + gap * (k % 16), side / 2 + gap * (k / 16))
}

fn check_first_ticks(title: Str, tight: Duration, loose: Duration) {
  Console.print("{title}: {tight.ms()} ms to plan if it's tight, and {loose.ms()} ms if it's loose")
  if tight > loose * 3 { panic("a tight figure froze the table") }
}

// Returns the time of the first tick.
fn block_at_once(gap: Int, last_tick: Int) -> Duration {
  var table = table_with_balls(1024, 256)
  for ball in 0..256 { table.send(ball, block_place(1024, gap, ball)) }
  time = timed_tick(edit table)
  finish(edit table)
  check_all_delivered(table, last_tick)
  time
}

// Returns the time of the whole run.
fn block_by_ticks(gap: Int, last_tick: Int) -> Duration {
  var table = table_with_balls(256, 256)
  start = Clock.monotonic()
  for ball in 0..256 {
    table.send(ball, block_place(256, gap, ball))
    table.tick()
  }

  finish(edit table)
  time = Clock.monotonic() - start
  check_all_delivered(table, last_tick)
  time
}

// The limit is 10 s on a machine that plans the loose block at once in 2/3 s, and more on a slower
// one.
fn check_block_by_ticks(loose_at_once: Duration) {
  limit = max(10s, loose_at_once * 15)
  best = best_of_three(limit, () => {
    (tight, loose) = (block_by_ticks(2, 3680), block_by_ticks(6, 4836))
    Console.print("A ball a tick: {tight.ms()} ms if it's tight, and {loose.ms()} ms if it's loose")
    tight
  })

  if best >= limit { panic("a tight figure froze the table") }
}

// Places in a patch, in any order, of which most are as close together as balls can be.
fn any_figure(edit rng: random.Rng) -> List<Place> {
  (width, height) = (14 + rng.below(8), 14 + rng.below(8))
  var figure = List
    .filled_by(width * height, i => at(i % width, i / width))
    .filter(place => (place.x + place.y) % 2 == 0 and rng.chance(0.8))
  rng.shuffle(edit figure)
  figure
}

// Returns the time of the first tick. The figure spreads up and to the left from its corner.
fn figure_at_once(figure: [Place], corner: Place, scale: Int) -> Duration {
  var table = table_with_balls(384, figure.size)
  for ball, place in figure {
    table.send(ball, at(corner.x - scale * place.x, corner.y - scale * place.y))
  }

  timed_tick(edit table)
}

// They're in the open, at an edge and in a corner by turns.
fn check_any_figure(seed: Int) {
  var rng = random.new(seed)
  figure = any_figure(edit rng)
  corner = [at(300, 300), at(383, 300), at(383, 383)][seed % 3]
  (tight, loose) = (figure_at_once(figure, corner, 1), figure_at_once(figure, corner, 3))
  check_first_ticks("The figure from seed {seed}", tight, loose)
}

fn main() {
  for seed in 0..6 { check_any_figure(seed) }
  (tight, loose) = (block_at_once(2, 10_544), block_at_once(6, 11_452))
  check_first_ticks("A block", tight, loose)
  check_block_by_ticks(loose)
}
