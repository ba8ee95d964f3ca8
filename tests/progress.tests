// A show never stops sending balls, so nothing may have to wait for the table to fall quiet.
import pintable { Place, Settings, Table }

fn at(x: Int, y: Int) -> Place { Place { x, y } }

// A table on which some balls go back and forth for good.
type Show { table: Table, ends: Map<Int, (Place, Place)> = Map() }

fn Show.new(settings: Settings) -> Show { Show { table: Table.new(settings) } }

fn Show.add_shuttle(edit self, from: Place, to: Place) {
  ball = @table.add_ball(from)
  @table.send(ball, to)
  @ends[ball] = (from, to)
}

fn Show.tick(edit self) {
  for delivery in @table.tick() {
    (from, to) = @ends.get(delivery.ball) else continue
    @table.send(delivery.ball, if delivery.place == to { from } else { to })
  }
}

fn Show.run(edit self, ticks: Int) {
  for _ in 0..ticks { @tick() }
}

// Whether something comes true within so many ticks.
fn Show.reaches(edit self, ticks: Int, is_done: fn(Table) -> Bool) -> Bool {
  for _ in 0..ticks {
    @tick()
    if is_done(@table) { return true }
  }

  false
}

fn Show.delivers(edit self, ball: Int, ticks: Int) -> Bool {
  @reaches(ticks, table => table.balls()[ball].status is :delivered(_))
}

// The last ball is in a valley, and can't move until the decorative rows beside it have sunk.
test "a ball gets there while other balls could fill the bus" {
  var show = Show.new(Settings { columns: 6, rows: 24, max_step: 16, rows_per_tick: 2 })
  for y in [1, 4, 7] { show.add_shuttle(at(0, y), at(5, y)) }
  ball = show.table.add_ball(at(0, 22))
  show.table.show(List.filled_by(6 * 24, i => if i / 6 >= 19 { 60 } else { 128 }))
  show.table.send(ball, at(5, 22))
  expect show.delivers(ball, 2000)
}

// At any time, one of these balls is late in a hop.
test "a frame is shown while balls with slow motors leave most of the bus free" {
  var show = Show.new(Settings {
    columns: 6,
    rows: 20,
    max_step: 100,
    rows_per_tick: 20,
    max_travel: 1,
    hollow_depth: 70,
    ticks_per_pin: 120,
  })

  for y in [1, 5, 9, 13] {
    show.add_shuttle(at(0, y), at(5, y))
    show.run(30)
  }

  show.run(120)
  show.table.show(List.filled(6 * 20, u8(140)))
  expect show.reaches(2000, table => table.height_at(at(0, 19)) == 140)
}
