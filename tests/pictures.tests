// What the table reports of its picture, and playing every frame.
import pintable { Picture, Place, Settings, Table }
import ./inspector { checked_tick, run }

fn small_table(rows_per_tick: Int) -> Table {
  Table.new(Settings { columns: 4, rows: 8, max_step: 24, rows_per_tick })
}

fn flat(height: u8) -> List<u8> { List.filled(4 * 8, height) }

fn three_frames() -> List<List<u8>> { [flat(140), flat(150), flat(130)] }

fn formed(frame: Int, taken_at: Int, formed_at: Int) -> Picture {
  Picture { frame, taken_at, formed_at }
}

// Runs some ticks, and returns the last report of each frame that was on show.
fn pictures_in(edit table: Table, ticks: Int) -> List<Picture> {
  var pictures = Map<Int, Picture>()
  for _ in 0..ticks {
    checked_tick(edit table)
    if table.picture() is some(picture) { pictures[picture.taken_at] = picture }
  }

  pictures.values()
}

test "a still frame is reported as taken, and then as formed" {
  var table = small_table(2)
  expect table.picture() is none
  table.show(flat(140))
  expect table.picture() is none
  for tick in 1..=6 {
    checked_tick(edit table)
    expect table.picture()
      == if tick < 4 { Picture { frame: 0, taken_at: 1 } } else { formed(0, 1, 4) }
  }

  table.show(flat(140))
  expect table.picture() is none
  expect pictures_in(edit table, 1) == [formed(0, 7, 7)]
  expect table.show([140]) fails :wrong_frame_size(0)
  expect table.picture() == formed(0, 7, 7)
}

test "a frame that's skipped is never reported" {
  var table = small_table(2)
  table.play(three_frames(), 2, repeats: false)
  expect pictures_in(edit table, 30) == [formed(0, 1, 4), formed(2, 5, 8)]
}

test "on a fast bus, each frame forms in the tick that takes it" {
  var table = small_table(8)
  table.play(three_frames(), 2, repeats: false, plays_every_frame: each(false, true))
  expect pictures_in(edit table, 30) == [formed(0, 1, 1), formed(1, 3, 3), formed(2, 5, 5)]
}

test "the frame of an earlier animation isn't reported, even when the pins reach it" {
  var table = small_table(2)
  table.show(flat(140))
  run(edit table, 1)
  table.show(flat(150))
  expect pictures_in(edit table, 3) == [] and table.heights() == flat(140)
  expect pictures_in(edit table, 4) == [formed(0, 5, 8)]
}

// The second frame leaves the last row where it has got to, and the first row fills the bus.
test "a frame forms even if rows that needn't move are still waiting for their turns" {
  settings = Settings { columns: 1, rows: 2, max_step: 24, rows_per_tick: 1, max_travel: 1 }
  var table = Table.new(settings)
  table.show([140, 140])
  run(edit table, 2)
  table.show([130, 129])
  expect pictures_in(edit table, 1) == [formed(0, 3, 3)]
}

test "a frame forms with its slopes smoothed and its hollows, and stays formed as a ball rolls" {
  var table = Table.new(Settings { columns: 6, rows: 1, max_step: 24, rows_per_tick: 1 })
  ball = table.add_ball(Place { x: 0, y: 0 })
  table.show([128, 128, 128, 128, 128, 176])
  expect pictures_in(edit table, 2) == [formed(0, 1, 2)]
  expect table.heights() == [104, 128, 128, 128, 140, 164]
  table.send(ball, Place { x: 3, y: 0 })
  expect pictures_in(edit table, 40) == [formed(0, 1, 2)] and not table.is_carrying()
}

test "when every frame is played, each has its time after it has formed" {
  var once = small_table(2), looping = small_table(2)
  once.play(three_frames(), 2, repeats: false, plays_every_frame: true)
  looping.play(three_frames(), 2, plays_every_frame: true)
  lap = [formed(0, 1, 4), formed(1, 6, 9), formed(2, 11, 14)]
  expect pictures_in(edit once, 40) == lap
  expect pictures_in(edit looping, 19) == [lap[0], lap[1], lap[2], formed(0, 16, 19)]
}

test "a lone frame is taken only once" {
  var table = small_table(2)
  table.play([flat(140)], 1, repeats: each(true, false), plays_every_frame: true)
  expect pictures_in(edit table, 20) == [formed(0, 1, 4)]
}

test "a frame's time may be as long as an Int" {
  var table = small_table(2)
  table.play(three_frames(), Int.max_value(), plays_every_frame: true)
  expect pictures_in(edit table, 20) == [formed(0, 1, 4)]
}

test "playing every frame goes on after a refusal, and gives way to a new animation" {
  var table = small_table(2)
  table.play(three_frames(), 2, plays_every_frame: true)
  run(edit table, 4)
  expect table.play([], 1, plays_every_frame: true) fails :no_frames
  expect table.play([[1]], 1, plays_every_frame: true) fails :wrong_frame_size(0)
  run(edit table, 2)
  expect table.picture() == Picture { frame: 1, taken_at: 6 }
  table.show(flat(160))
  expect pictures_in(edit table, 20) == [formed(0, 10, 13)] and table.heights() == flat(160)
}
