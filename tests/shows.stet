// Shows in which some balls go back and forth for good.
import pintable { Count, Delivery, Place, Refusal, Settings, Table }
import ./tables { at }

// What a show runs on, which is a table or the twins.
pub trait Venue {
  add_ball(edit self, place: Place) -> Int fails Refusal
  send(edit self, ball: Int, place: Place) fails Refusal
  set_wait_limit(edit self, limit: Count?)
  play(edit self, take frames: List<List<u8>>, period: Count) fails Refusal
  tick(edit self) -> List<Delivery>
}

pub Table is Venue {
  fn add_ball(edit self, place: Place) -> Int { @add_ball(place) }
  fn send(edit self, ball: Int, place: Place) { @send(ball, place) }
  fn set_wait_limit(edit self, limit: Count?) { @set_wait_limit(limit) }
  fn play(edit self, take frames: List<List<u8>>, period: Count) { @play(frames, period) }
  fn tick(edit self) -> List<Delivery> { @tick() }
}

pub data Shuttle { from: Place, to: Place, deliveries: Int = 0 }

// The shuttles are by their balls' numbers.
pub data Show<T: Venue + Owned> { table: T, shuttles: Map<Int, Shuttle> = Map() }

pub fn new_show(settings: Settings) -> Show<Table> { Show { table: Table.new(settings) } }

pub fn Show.add_shuttle(edit self, from: Place, to: Place) {
  ball = @table.add_ball(from)
  @table.send(ball, to)
  @shuttles[ball] = Shuttle { from, to }
}

// Runs a tick, and sends back the shuttles that it delivered.
pub fn Show.tick(edit self) {
  for delivery in @table.tick() {
    edit shuttle = @shuttles.get(delivery.ball) else continue
    shuttle.deliveries += 1
    @table.send(delivery.ball, if delivery.place == shuttle.to { shuttle.from } else { shuttle.to })
  }
}

pub fn Show.run(edit self, ticks: Int) {
  for _ in 0..ticks { @tick() }
}

// Whether something comes true within so many ticks.
pub fn Show.reaches(edit self, ticks: Int, is_done: fn(T) -> Bool) -> Bool {
  for _ in 0..ticks {
    @tick()
    if is_done(@table) { return true }
  }

  false
}

// How many times each shuttle has been delivered.
pub fn Show.deliveries(self) -> List<Int> { @shuttles.map((_, shuttle) => shuttle.deliveries) }

// Flat frames take turns under a limit, while balls go back and forth in every other row.
pub data FlatLoop { settings: Settings, lanes: Int, limit: Count, frames: Int, period: Count }

// The picture waits in three ticks of four, and never for 21 in a row. Its wait reaches the limit
// every 30 ticks or so, sometimes on a frame that has formed.
pub const short_loop = FlatLoop {
  settings: Settings {
    columns: 5,
    rows: 12,
    max_step: 24,
    rows_per_tick: 2,
    max_travel: 3,
    hollow_depth: 2,
    ticks_per_pin: 3,
  },
  lanes: 2,
  limit: 21,
  frames: 4,
  period: 5,
}

pub fn FlatLoop.start(self) -> Show<Table> { @start_on(Table.new(@settings)) }

// The table has to be new, and have the loop's settings.
pub fn FlatLoop.start_on<T: Venue + Owned>(self, take table: T) -> Show<T> {
  Settings { columns, rows, .. } = @settings
  var show = Show { table }
  show.table.set_wait_limit(@limit)
  for lane in 0..@lanes { show.add_shuttle(at(0, 2 * lane), at(columns - 1, 2 * lane)) }
  show.table.play(
    List.filled_by(@frames, i => List.filled(columns * rows, u8(128 + 4 * i))),
    @period,
  )
  show
}
