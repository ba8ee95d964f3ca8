// Balls that are fenced in, and can't take each other's places, mustn't slow the show outside.
import pintable { Place, Table }
import random
import /tests/tables { at, blocked_count, finish, square_table }
import ./stopwatch { Stopwatch, check_show }

// The fence's balls are never sent.
type Pen { fence: List<Place>, balls: List<Place> }

const corner = Pen { fence: [at(1, 2), at(3, 1)], balls: [at(0, 0), at(2, 0)] }

// Each ball is sent to the next one's place, or else out of its pen. Either way it's blocked.
fn table_with_pens(pens: [Pen], is_trading: Bool) -> Table {
  var table = square_table(1024)
  for pen in pens {
    for place in pen.fence { _ = table.add_ball(place) }
    for i, place in pen.balls {
      next = pen.balls[(i + 1) % pen.balls.size]
      table.send(table.add_ball(place), if is_trading { next } else { at(9 + 3 * i, 9 + 3 * i) })
    }
  }

  table.tick()
  table
}

fn destination(k: Int) -> Place { at(20 + 389 * k % 997, 20 + 607 * k % 991) }

// Adds 128 balls, and sends each on when it's delivered. Returns how many deliveries there were.
fn run_show(edit table: Table, ticks: Int, edit watch: Stopwatch) -> Int {
  for i in 0..128 {
    table.send(table.add_ball(at(20 + 4 * (i % 16), 20 + 4 * (i / 16))), destination(i + 1))
  }

  var delivered = 0
  for _ in 0..ticks {
    for delivery in watch.tick(edit table) {
      delivered += 1
      table.send(delivery.ball, destination(128 + delivered))
    }
  }

  delivered
}

// Returns the table after the show in which the balls were to trade places, and its deliveries.
fn check_pens(title: Str, pens: [Pen], ticks: Int) -> ignorable (Table, Int) {
  var table = table_with_pens(pens, false), watch = Stopwatch.new(1h)
  delivered = run_show(edit table, ticks, edit watch)
  Console.print("{title}, sent out: {watch.total()} in all")

  // Each pen is tried again after every send. With one, the show may take three times as long.
  check_show("{title}, trading", watch.total() * (2 + pens.size), 20, (edit other_watch) => {
    table = table_with_pens(pens, true)
    if run_show(edit table, ticks, edit other_watch) != delivered { panic("the shows differ") }
  })

  table.tick()  // No ball is reported as blocked between a send and the next tick.
  if blocked_count(table) != pens.sum(pen => pen.balls.size) { panic("a ball got through") }
  (table, delivered)
}

fn check_corner() {
  var (table, delivered) = check_pens("Two in a corner", [corner], 20_000)
  if delivered != 362 { panic("the show had another number of deliveries") }

  table.send(1, at(30, 1))
  finish(edit table)
  if table.balls()[2..4].map(ball => ball.place) != corner.balls.reversed() {
    panic("the balls didn't trade places once the fence was open")
  }
}

// A corridor that's closed at both ends, in which no ball can pass another. It's either full of
// balls, or has one at each end.
fn any_pen(left: Int, edit rng: random.Rng) -> Pen {
  (count, gap) = if rng.chance(0.5) { (2 + rng.below(5), 2) } else { (2, 2 + 2 * rng.below(40)) }
  (y, length) = ([0, 10, 1023][rng.below(3)], gap * (count - 1))
  var fence: List<Place> = [at(left - 2, y), at(left + length + 2, y)]
  for x in left..=left + length by 2 { fence.extend([at(x, y - 2), at(x, y + 2)]) }
  Pen {
    fence: fence.filter(place => 0 <= place.y < 1024),
    balls: List.filled_by(count, i => at(left + gap * i, y)),
  }
}

// Each ball of a tight block is sent in a tick of its own, so they often have to be planned again.
fn fill_block(edit table: Table, edit watch: Stopwatch) {
  balls = List.filled_by(64, i => table.add_ball(at(20 + 4 * (i % 8), 20 + 4 * (i / 8))))
  for i, ball in balls {
    k = 37 * i % 64
    table.send(ball, at(200 + 2 * (k % 8), 200 + 2 * (k / 8)))
    watch.tick(edit table)
  }

  while table.is_carrying() { watch.tick(edit table) }
  if blocked_count(table) != 2 { panic("only the two in the corner should be blocked") }
}

fn check_block() {
  var table = table_with_pens([corner], false), watch = Stopwatch.new(1h)
  fill_block(edit table, edit watch)
  Console.print("A block, with two sent out: {watch.total()} in all")
  check_show("A block, with two trading", watch.total() * 3, 64, (edit other_watch) => {
    table = table_with_pens([corner], true)
    fill_block(edit table, edit other_watch)
  })
}

fn main() {
  check_block()
  for seed in 0..4 {
    var rng = random.new(seed)
    pens = List.filled_by(1 + seed, i => any_pen(100 + 200 * i, edit rng))
    check_pens("Pens from seed {seed}", pens, 10_000)
  }

  check_corner()
}
