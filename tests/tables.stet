// Helpers for making and running whole tables. Built programs use them too, so this isn't a .tests
// file.
import pintable { Place, Settings, Table }

pub fn at(x: Int, y: Int) -> Place { Place { x, y } }

pub fn square_table(side: Int) -> Table {
  Table.new(Settings { columns: side, rows: side, max_step: 24, rows_per_tick: side / 8 })
}

// Ticks until nothing is carried. inspector.tests has a slower one, which checks each tick.
pub fn finish(edit table: Table) {
  while table.is_carrying() { table.tick() }
}

pub fn blocked_count(table: Table) -> Int { table.balls().count(ball => ball.status is :blocked) }

// Panics unless every ball has been delivered, and the table has run for just so many ticks.
pub fn check_all_delivered(table: Table, last_tick: Int? = none) {
  if table.balls().any(ball => ball.status is not :delivered(_)) { panic("a ball was left") }
  if last_tick is some(tick) and table.now != tick {
    panic("the balls took another number of ticks")
  }
}
