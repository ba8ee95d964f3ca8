// With a limit, the pins that a hollow has left go back to the frame on show.
import pintable { Count, Picture, Place, Settings, Table }

fn at(x: Int, y: Int) -> Place { Place { x, y } }

// The first few balls go back and forth along their rows, and keep the bus full.
type Show { table: Table, shuttle_count: Int, deliveries: List<Int> }

fn Show.new(settings: Settings, limit: Count?, rows: [Int]) -> Show {
  var table = Table.new(settings)
  table.set_wait_limit(limit)
  for y in rows {
    table.send(table.add_ball(at(0, y)), at(settings.columns - 1, y))
  }

  Show { table, shuttle_count: rows.size, deliveries: List.filled(rows.size, 0) }
}

fn Show.run_until(edit self, last_tick: Int) {
  while @table.now < last_tick {
    for delivery in @table.tick() {
      if delivery.ball >= @shuttle_count { continue }
      @deliveries[delivery.ball] += 1
      @table.send(
        delivery.ball,
        at(@table.settings.columns - 1 - delivery.place.x, delivery.place.y),
      )
    }
  }
}

// A fifth ball rolls up from the bottom edge of a flat frame.
fn five_balls(limit: Count?) -> Show {
  settings = Settings { columns: 32, rows: 32, max_step: 40, rows_per_tick: 4, hollow_depth: 70 }
  var show = Show.new(settings, limit, [1, 5, 9, 13])
  show.table.show(List.filled(32 * 32, u8(140)))
  show.table.send(show.table.add_ball(at(20, 31)), at(20, 19))
  show
}

fn Show.expect_only_a_hollow(self) {
  for y in 16..32 {
    for x in 0..32 {
      distance = (x - 20).abs() + (y - 19).abs()
      expect @table.height_at(at(x, y)) == u8(min(70 + 40 * distance, 140))
    }
  }
}

test "a ball leaves no trench in a still or paused relief, and the others keep going" {
  var show = five_balls(32)
  show.run_until(60)
  if each(false, true) { show.table.pause() }
  for tick in [1000, 5000] {
    show.run_until(tick)
    show.expect_only_a_hollow()
  }

  expect show.table.picture() == Picture { frame: 0, taken_at: 1, formed_at: 44 }
  expect show.deliveries.sum() >= 50
}

test "nor does it with a limit of 1" {
  var show = five_balls(1)
  show.run_until(1000)
  show.expect_only_a_hollow()
  show.run_until(2000)
  show.deliveries.fill(0)
  show.run_until(5000)
  show.expect_only_a_hollow()
  expect show.deliveries.all(count => count > 0)
}

test "with no limit, no ball waits for the pins behind it" {
  var show = five_balls(none)
  show.run_until(5000)
  expect show.table.balls()[4].status == :delivered(135) and show.deliveries.sum() == 72
  expect show.table.picture() == Picture { frame: 0, taken_at: 1 }
}
