// A show never stops sending balls, so nothing may have to wait for the table to fall quiet.
import pintable { Place, Settings, Table }
import random
import /core/grid { Grid }
import /core/samples { spaced_places }
import ./shows { FlatLoop, Show, new_show, short_loop }
import ./tables { at }

const roomy = Settings { columns: 12, rows: 12, max_step: 16, rows_per_tick: 12, hollow_depth: 8 }

fn delivers(edit show: Show<Table>, ball: Int, ticks: Int) -> Bool {
  show.reaches(ticks, table => table.balls()[ball].status is :delivered(_))
}

// The last ball is in a valley, and can't move until the decorative rows beside it have sunk.
test "a ball gets there while other balls could fill the bus" {
  var show = new_show(Settings { columns: 6, rows: 24, max_step: 16, rows_per_tick: 2 })
  for y in [1, 4, 7] { show.add_shuttle(at(0, y), at(5, y)) }
  ball = show.table.add_ball(at(0, 22))
  show.table.show(List.filled_by(6 * 24, i => if i / 6 >= 19 { 60 } else { 128 }))
  show.table.send(ball, at(5, 22))
  expect delivers(edit show, ball, 2000)
}

// At any time, one of these balls is late in a hop.
test "a frame is shown while balls with slow motors leave most of the bus free" {
  var show = new_show(Settings {
    columns: 6,
    rows: 20,
    max_step: 100,
    rows_per_tick: 20,
    max_travel: 1,
    hollow_depth: 70,
    ticks_per_pin: 120,
  })

  for y in [1, 5, 9, 13] {
    show.add_shuttle(at(0, y), at(5, y))
    show.run(30)
  }

  show.run(120)
  show.table.show(List.filled(6 * 20, u8(140)))
  expect show.reaches(2000, table => table.height_at(at(0, 19)) == 140)
}

// Each loop comes back to a frame that has formed, and so stops waiting for a while. In the first,
// that's before the limit is reached. In the second, it's before the hops have all finished.
test "a limit keeps a short loop from freezing for good" {
  settings = Settings { ..short_loop.settings, rows: 11, rows_per_tick: 1, ticks_per_pin: 4 }
  var show =
    each(short_loop, FlatLoop { settings, lanes: 3, limit: 7, frames: 4, period: 4 }).start()
  show.run(300)
  for _ in 0..100 {
    expect show.reaches(60, table => table.picture()?.taken_at == table.now)
  }
}

test "balls keep moving during a pause, whenever it begins" {
  var show = short_loop.start()
  for _ in 0..300 {
    show.tick()
    var paused = copy show
    paused.table.pause()
    paused.run(100)
    for ball in 0..2 {
      place = paused.table.balls()[ball].place
      expect paused.reaches(100, table => table.balls()[ball].place != place)
    }
  }
}

test "a limit that's set during a pause on a frame that has formed holds no ball back" {
  var show = short_loop.start()
  show.run(270)
  expect show.table.picture()?.formed_at == 252
  show.table.pause()
  var free = copy show
  show.table.set_wait_limit(1)
  free.table.set_wait_limit(none)
  for _ in 0..100 {
    show.tick()
    free.tick()
    expect show.table.balls() == free.table.balls()
  }
}

// The first freezes if a pause lets the balls go at once, and the second if it lets them go as soon
// as the table could take a frame.
test "frequent pauses don't keep the picture from advancing" {
  quick = Settings { ..short_loop.settings, rows: 14, rows_per_tick: 1, max_travel: 8 }
  slow = Settings { ..quick, rows_per_tick: 3, max_travel: 1, hollow_depth: 24, ticks_per_pin: 4 }
  (flat_loop, paused, unpaused) = each(
    (FlatLoop { settings: quick, lanes: 4, limit: 20, frames: 4, period: 7 }, 1, 1),
    (FlatLoop { settings: slow, lanes: 4, limit: 23, frames: 2, period: 1 }, 90, 10),
  )
  var show = flat_loop.start()
  while show.table.now < 6000 {
    show.table.pause()
    show.run(paused)
    show.table.resume()
    show.run(unpaused)
    expect show.table.now - (show.table.picture()?.taken_at else 0) < 2000
  }
}

// Two plateaus, with a cliff between them that runs along a row.
fn terraces(settings: Settings, edit rng: random.Rng) -> List<u8> {
  (edge, upper, lower) = (rng.below(settings.rows), u8(rng.below(256)), u8(rng.below(256)))
  List.filled_by(settings.columns * settings.rows, i => {
    if i / settings.columns < edge { upper } else { lower }
  })
}

test "a ball with a row to itself gets there, whatever is playing and however slow the bus" (
  seed: u16,
) {
  var rng = random.new(seed)
  settings = Settings {
    columns: 5,
    rows: 16,
    max_step: u8(8 + rng.below(40)),
    rows_per_tick: 1 + rng.below(3),
    hollow_depth: u8(rng.below(60)),
    ticks_per_pin: 1 + rng.below(8),
  }

  var show = new_show(settings)
  for lane in 0..1 + rng.below(4) { show.add_shuttle(at(0, 2 * lane), at(4, 2 * lane)) }
  ball = show.table.add_ball(at(0, 14))
  show.table.play(List.filled_by(3, _ => terraces(settings, edit rng)), 1 + rng.below(20))
  show.run(rng.below(50))
  show.table.send(ball, at(4, 14))
  expect delivers(edit show, ball, 10_000)
}

test "with any limit, the picture keeps advancing and a ball gets there" (seed: u16) {
  var rng = random.new(seed)
  settings = Settings {
    columns: 5,
    rows: 10,
    max_step: u8(16 + rng.below(40)),
    rows_per_tick: 1 + rng.below(3),
    max_travel: u8([8, 255][rng.below(2)]),
    hollow_depth: u8(rng.below(40)),
    ticks_per_pin: 1 + rng.below(8),
  }

  var show = new_show(settings)
  show.table.set_wait_limit(1 + rng.below([2, 40][rng.below(2)]))
  for lane in 0..1 + rng.below(3) { show.add_shuttle(at(0, 2 * lane), at(4, 2 * lane)) }
  frames = List.filled_by(2 + rng.below(3), _ => terraces(settings, edit rng))
  show.table.play(frames, 1 + rng.below(8), plays_every_frame: rng.chance(0.5))
  ball = show.table.add_ball(at(0, 8))
  show.table.send(ball, at(4, 8))
  expect delivers(edit show, ball, 10_000)
  for _ in 0..5 {
    expect show.reaches(10_000, table => table.picture()?.taken_at == table.now)
  }
}

test "with any limit, a ball gets there during a pause, and the picture goes on after it" (
  seed: u16,
) {
  var rng = random.new(seed)
  var show = short_loop.start()
  show.table.set_wait_limit(1 + rng.below(40))
  frames = List.filled_by(2 + rng.below(3), _ => terraces(show.table.settings, edit rng))
  show.table.play(frames, 1 + rng.below(8), plays_every_frame: rng.chance(0.5))
  ball = show.table.add_ball(at(0, 10))
  show.run(rng.below(300))
  show.table.pause()
  show.table.send(ball, at(4, 10))
  expect delivers(edit show, ball, 10_000)
  show.table.resume()
  expect show.reaches(10_000, table => table.picture()?.taken_at == table.now)
}

test "a bus with room for every row shows a new frame, however the balls' hops overlap" (
  seed: u16,
) {
  var rng = random.new(seed)
  settings = Settings {
    columns: 5,
    rows: 24,
    max_step: u8(40 + rng.below(100)),
    rows_per_tick: 24,
    max_travel: u8(1 + rng.below(3)),
    hollow_depth: u8(rng.below(100)),
    ticks_per_pin: 1 + rng.below(150),
  }

  var show = new_show(settings)
  for lane in 0..1 + rng.below(10) {
    show.add_shuttle(at(0, 2 * lane), at(4, 2 * lane))
    show.run(rng.below(40))
  }

  show.run(settings.ticks_per_pin)
  show.table.show(List.filled(5 * 24, u8(140)))
  expect show.reaches(2000, table => table.height_at(at(0, 23)) == 140)
}

// The first ball follows a hand that keeps changing its mind, and each of its routes is in the way.
test "a ball gets there while another keeps being redirected" {
  var table = Table.new(roomy)
  steered = table.add_ball(at(6, 6))
  ball = table.add_ball(at(9, 0))
  table.send(ball, at(6, 10))
  for tick in 0..1000 {
    if tick % 8 == 0 {
      table.send(steered, if tick % 16 == 0 { at(11, 6) } else { at(0, 6) })
    }

    table.tick()
  }

  expect table.balls()[ball].status is :delivered(_)
}

test "a ball gets there while any of the others are steered or sent back and forth" (seed: u16) {
  var rng = random.new(seed)
  settings = Settings { ..roomy, ticks_per_pin: 2 + rng.below(3) }
  (count, period) = (2 + rng.below(4), settings.ticks_per_pin * (1 + rng.below(2)))
  places = spaced_places(Grid { columns: 12, rows: 12 }, 3 * count, edit rng)
  ball = rng.below(count)
  var show = new_show(settings), steered = List<Int>()
  for number in 0..count {
    if number != ball and rng.chance(0.3) {
      show.add_shuttle(places[3 * number], places[3 * number + 1])
    } else {
      show.table.send(show.table.add_ball(places[3 * number]), places[3 * number + 1])
      if number != ball { steered.push(number) }
    }
  }

  for turn in 0..2000 / period {
    if delivers(edit show, ball, period) { break }
    for number in steered { show.table.send(number, places[3 * number + 2 - turn % 2]) }
  }

  expect show.table.balls()[ball].status is :delivered(_)
}

// Each trip of the first ball ends clear of the last one's route, but passes its next pin.
test "a ball gets there while another keeps crossing in front of it" {
  var show = new_show(Settings { ..roomy, columns: 11, rows: 11, ticks_per_pin: 2 })
  show.add_shuttle(at(9, 8), at(8, 9))
  for place in [at(9, 10), at(5, 7)] { _ = show.table.add_ball(place) }
  ball = show.table.add_ball(at(6, 8))
  show.table.send(ball, at(7, 7))
  expect delivers(edit show, ball, 1000)
}

// Few layouts keep a ball waiting for long, so each seed tries many.
test "on a crowded table, a ball gets there or is blocked while others go back and forth" (
  seed: u16,
) {
  var rng = random.new(seed)
  for _ in 0..40 {
    places = spaced_places(Grid { columns: 5, rows: 5 }, 8, edit rng)
    var show = new_show(Settings { ..roomy, columns: 5, rows: 5, ticks_per_pin: 2 })
    ball = places.size / 2 - 1
    for number in 0..ball { show.add_shuttle(places[2 * number], places[2 * number + 1]) }
    show.table.send(show.table.add_ball(places[2 * ball]), places[2 * ball + 1])
    expect show.reaches(1000, table => table.balls()[ball].status is :delivered(_) | :blocked)
  }
}
