import pintable { Ball, Delivery, MaxStep, MaxTravel, Place, Refusal, Settings, Status, Table }
import random
import ./inspector { checked_finish, checked_tick, checked_run }
import ./tables { at }

const roomy = Settings { columns: 9, rows: 9, max_step: 16, rows_per_tick: 9, hollow_depth: 8 }

fn statuses(table: Table) -> List<Status> { table.balls().map(ball => ball.status) }

test "a ball is set down, carried at its pace, and delivered in the tick that it arrives" {
  var table = Table.new(roomy)
  ball = table.add_ball(at(1, 4))
  expect statuses(table) == [:placing]
  checked_run(edit table, 10)
  expect statuses(table) == [:idle] and table.height_at(at(1, 4)) == 120

  // Hops begin after 10, 18 and 26 ticks, and each takes two.
  table.send(ball, at(4, 4))
  checked_run(edit table, 17)
  expect table.balls() == [Ball { place: at(3, 4), status: :traveling }]
  expect table.tick() == [Delivery { ball, place: at(4, 4), sent_at: 10, delivered_at: 28 }]
  expect statuses(table) == [:delivered(28)] and not table.is_carrying()
}

test "a ball's rows go before the relief's, and the relief's still get their turns" {
  var table = Table.new(Settings { ..roomy, rows_per_tick: 3 })
  _ = table.add_ball(at(4, 6))
  table.play([List.filled(81, u8(130)), List.filled(81, u8(134))], 1)
  checked_tick(edit table)
  expect table.commands().map(command => command.row) == [5, 6, 7]
  checked_run(edit table, 2)
  expect table.height_at(at(0, 0)) == 130 and table.height_at(at(8, 8)) == 130
}

test "a ball that's sent to its own place is delivered at once, even on a table of one pin" {
  var table = Table.new(Settings { ..roomy, columns: each(1, 9), rows: 1 })
  table.send(table.add_ball(at(0, 0)), at(0, 0))
  expect checked_finish(edit table)
    == [Delivery { ball: 0, place: at(0, 0), sent_at: 0, delivered_at: 1 }]
}

test "a ball can be redirected on its way" {
  var table = Table.new(roomy)
  table.send(table.add_ball(at(0, 0)), at(8, 8))
  checked_run(edit table, 25)
  table.send(0, at(0, 5))
  expect checked_finish(edit table).map(delivery => (delivery.place, delivery.sent_at))
    == [(at(0, 5), 25)]
}

fn table_of(columns: Int, rows: Int) -> Table {
  Table.new(Settings { columns, rows, max_step: 24, rows_per_tick: rows })
}

// The ball's first hop begins in tick 9.
fn ball_sent_along_a_row() -> Table {
  var table = table_of(16, 8)
  table.send(table.add_ball(at(1, 2)), at(11, 2))
  table
}

test "a ball that's sent to the same place again is delivered once, from the later send" {
  var table = ball_sent_along_a_row()
  checked_run(edit table, 40)
  place = at(11, 2)
  table.send(0, place)
  expect checked_finish(edit table) == [Delivery { ball: 0, place, sent_at: 40, delivered_at: 82 }]
  table.send(0, place)
  expect checked_finish(edit table) == [Delivery { ball: 0, place, sent_at: 82, delivered_at: 83 }]
}

test "a ball can be added beside another's next pin until that hop has begun" {
  var table = ball_sent_along_a_row()
  checked_run(edit table, 8)
  var earlier = copy table
  expect earlier.add_ball(at(3, 2)) == 1
  checked_run(edit table, 1)
  expect table.add_ball(at(3, 2)) fails :too_near_a_ball(_)
  expect table.add_ball(at(4, 2)) == 1
}

test "two balls pass each other on a table of three rows" {
  var table = table_of(20, 3)
  table.send(table.add_ball(at(17, 0)), at(12, 1))
  table.send(table.add_ball(at(1, 0)), at(16, 1))
  checked_finish(edit table)
  expect statuses(table) == [:delivered(116), :delivered(146)]
}

test "a ball that's stopped in a crowd finishes a long stretch, and then comes back" {
  var table = Table.new(Settings { columns: 256, rows: 256, max_step: 24, rows_per_tick: 32 })
  for i in 0..48 {
    k = 37 * i % 256
    ball = table.add_ball(at(4 * (i % 16), 4 * (i / 16)))
    table.send(ball, at(128 + 6 * (k % 16), 128 + 6 * (k / 16)))
  }

  for _ in 0..100 { table.tick() }
  stops = table.balls().map(ball => ball.place)
  for ball, place in stops { table.send(ball, place) }
  var furthest = 0
  while table.is_carrying() {
    table.tick()
    furthest = max(furthest, table.balls()[45].place.distance_to(stops[45]))
  }

  expect stops[45] == at(52, 20) and furthest == 64 and table.now == 1122
  expect statuses(table).all(status => status is :delivered(_))
}

test "a ball is blocked until the one at its destination is sent away" {
  var table = Table.new(roomy)
  table.send(table.add_ball(at(0, 0)), at(4, 5))
  other = table.add_ball(at(4, 4))
  expect checked_finish(edit table) == [] and statuses(table) == [:blocked, :idle]
  table.send(other, at(0, 0))
  expect checked_finish(edit table).size == 2
  expect table.balls().map(ball => ball.place) == [at(4, 5), at(0, 0)]
}

// The first ball's destination seals the corner, so it has to go last.
test "one of two balls that are sent to the same corner gets there" {
  var table = Table.new(roomy)
  table.send(table.add_ball(at(5, 5)), at(1, 1))
  for place in [at(8, 0), at(0, 8)] { table.send(table.add_ball(place), at(0, 0)) }
  expect checked_finish(edit table).map(delivery => delivery.place) == [at(0, 0), at(1, 1)]
}

test "a ball isn't shut in, or out, by one that was sent earlier and is still far away" {
  (from, to) = each((at(0, 0), at(8, 0)), (at(8, 0), at(0, 0)))
  var table = Table.new(roomy)
  ball = table.add_ball(from)
  table.send(table.add_ball(at(8, 8)), at(1, 1))
  checked_tick(edit table)
  table.send(ball, to)
  checked_finish(edit table)
  expect table.balls().map(each => each.place) == [to, at(1, 1)]
}

test "bad places and numbers are refused" {
  var table = Table.new(roomy)
  ball = table.add_ball(at(4, 4))
  outside = each(at(-1, 0), at(0, 9), at(Int.max_value(), Int.min_value()))
  expect table.add_ball(outside) fails :off_table(_)
  expect table.add_ball(each(at(4, 4), at(4, 5))) fails :too_near_a_ball(_)
  expect table.send(ball, outside) fails :off_table(_)
  expect table.send(each(-1, 1), at(0, 0)) fails :no_such_ball(_)
  expect checked_finish(edit table) == [] and statuses(table) == [:idle]
}

fn text_of_refusal(call: fn() fails Refusal) -> Text {
  call() catch refusal { return "{refusal}" }
  "it wasn't refused"
}

test "each refusal says what was wrong" {
  var table = table_of(9, 9)
  _ = table.add_ball(at(4, 4))
  expect text_of_refusal(() => table.play([], 1)) == "an animation needs at least one frame"
  expect text_of_refusal(() => table.play([List.filled(81, u8(128)), [128]], 1))
    == "frame 1 doesn't have exactly one height for each pin"
  expect text_of_refusal(() => { _ = table.add_ball(at(9, 0)) }) == "(9, 0) is off the table"
  expect text_of_refusal(() => { _ = table.add_ball(at(4, 5)) })
    == "a ball is on or beside (4, 5), or is about to be"
  expect text_of_refusal(() => table.send(1, at(0, 0))) == "the table has no ball 1"
  expect text_of_refusal(() => { _ = table_of(1 << 31, 1 << 31) })
    == "the table has more pins than a list can hold"
}

// A frame of noise, or of one extreme, or of a steep slope.
fn wild_frame(settings: Settings, edit rng: random.Rng) -> List<u8> {
  kind = rng.below(5)
  List.filled_by(settings.columns * settings.rows, i => match kind {
    0 => u8(rng.below(256))
    1 => 0
    2 => 255
    3 => u8(min(255, i % settings.columns * 60))
    else => u8(max(0, 255 - i / settings.columns * 60))
  })
}

type Allowance = Int where 1 <= it <= 6
type Pace = Int where 1 <= it <= 4

test "three balls take each other's places, whatever is playing" (
  max_step: MaxStep,
  max_travel: MaxTravel,
  rows_per_tick: Allowance,
  hollow_depth: u8,
  ticks_per_pin: Pace,
  seed: u16,
) {
  settings = Settings {
    columns: 6,
    rows: 6,
    max_step,
    max_travel,
    rows_per_tick,
    hollow_depth,
    ticks_per_pin,
  }

  var rng = random.new(seed), table = Table.new(settings)
  table.play(
    List.filled_by(1 + rng.below(5), _ => wild_frame(settings, edit rng)),
    1 + rng.below(9),
  )
  stations = [at(0, 0), at(5, 2), at(2, 4)]
  for i, station in stations { table.send(table.add_ball(station), stations[(i + 1) % 3]) }

  expect checked_finish(edit table).size == 3
  expect table.balls().map(ball => ball.place) == [stations[1], stations[2], stations[0]]
}

type Side = Int where 1 <= it <= 7

test "the rules hold when balls, destinations and frames come at any time" (
  columns: Side,
  rows: Side,
  max_step: MaxStep,
  rows_per_tick: Allowance,
  hollow_depth: u8,
  seed: u16,
) {
  settings = Settings { columns, rows, max_step, rows_per_tick, hollow_depth, ticks_per_pin: 1 }
  var rng = random.new(seed), table = Table.new(settings), wanted = Map<Int, Place>()
  for _ in 0..100 {
    place = at(rng.below(columns), rng.below(rows))
    match rng.below(12) {
      0 => _ = table.add_ball(place) catch :too_near_a_ball(_) { continue }
      1 => table.show(wild_frame(settings, edit rng))
      2 | 3 => if not table.balls().is_empty() {
        ball = rng.below(table.balls().size)
        table.send(ball, place)
        wanted[ball] = place
      }
      else => checked_tick(edit table)
    }
  }

  checked_finish(edit table)
  for number, place in wanted {
    ball = table.balls()[number]
    expect if ball.place == place { ball.status is :delivered(_) } else { ball.status is :blocked }
  }
}
