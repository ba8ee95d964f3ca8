// What the tests of planning share. Only a built program has a real clock.
import pintable { Place, Settings, Table }

pub fn at(x: Int, y: Int) -> Place { Place { x, y } }

pub fn square_table(side: Int) -> Table {
  Table.new(Settings { columns: side, rows: side, max_step: 24, rows_per_tick: side / 8 })
}

pub fn finish(edit table: Table) {
  while table.is_carrying() { table.tick() }
}

pub fn blocked_count(table: Table) -> Int { table.balls().count(ball => ball.status is :blocked) }

// Runs a tick, and returns how long it took. Other work on the machine can only add to that, so
// this is the least of three tries, of which two are on copies.
pub fn timed_tick(edit table: Table) -> Duration {
  var least = forever
  for _ in 0..2 {
    var twin = copy table
    least = min(least, time_of(() => twin.tick()))
  }

  min(least, time_of(() => table.tick()))
}

fn time_of(work: fn()) -> Duration {
  start = Clock.monotonic()
  work()
  Clock.monotonic() - start
}
