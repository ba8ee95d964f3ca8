// What the table reports of its picture, playing every frame, and pausing.
import pintable { Picture, Place, Settings, Table }
import ./inspector { checked_tick, checked_run }

fn small_table(rows_per_tick: Int) -> Table {
  Table.new(Settings { columns: 4, rows: 8, max_step: 24, rows_per_tick })
}

fn flat(height: u8) -> List<u8> { List.filled(4 * 8, height) }

fn three_frames() -> List<List<u8>> { [flat(140), flat(150), flat(130)] }

fn formed(frame: Int, taken_at: Int, formed_at: Int) -> Picture {
  Picture { frame, taken_at, formed_at }
}

// Runs some ticks, and returns the last report of each frame that was on show.
fn pictures_in(edit table: Table, ticks: Int) -> List<Picture> {
  var pictures = Map<Int, Picture>()
  for _ in 0..ticks {
    checked_tick(edit table)
    if table.picture() is some(picture) { pictures[picture.taken_at] = picture }
  }

  pictures.values()
}

test "a still frame is reported as taken, and then as formed" {
  var table = small_table(2)
  expect table.picture() is none
  table.show(flat(140))
  expect table.picture() is none
  for tick in 1..=6 {
    checked_tick(edit table)
    expect table.picture()
      == if tick < 4 { Picture { frame: 0, taken_at: 1 } } else { formed(0, 1, 4) }
  }

  table.show(flat(140))
  expect table.picture() is none
  expect pictures_in(edit table, 1) == [formed(0, 7, 7)]
  expect table.show([140]) fails :wrong_frame_size(0)
  expect table.picture() == formed(0, 7, 7)
}

test "a frame that's skipped is never reported" {
  var table = small_table(2)
  table.play(three_frames(), 2, repeats: false)
  expect pictures_in(edit table, 30) == [formed(0, 1, 4), formed(2, 5, 8)]
}

test "on a fast bus, each frame forms in the tick that takes it" {
  var table = small_table(8)
  table.play(three_frames(), 2, repeats: false, plays_every_frame: each(false, true))
  expect pictures_in(edit table, 30) == [formed(0, 1, 1), formed(1, 3, 3), formed(2, 5, 5)]
}

test "the frame of an earlier animation isn't reported, even when the pins reach it" {
  var table = small_table(2)
  table.show(flat(140))
  checked_run(edit table, 1)
  table.show(flat(150))
  expect pictures_in(edit table, 3) == [] and table.heights() == flat(140)
  expect pictures_in(edit table, 4) == [formed(0, 5, 8)]
}

// The second frame leaves the last row where it has got to, and the first row fills the bus.
test "a frame forms even if rows that needn't move are still waiting for their turns" {
  settings = Settings { columns: 1, rows: 2, max_step: 24, rows_per_tick: 1, max_travel: 1 }
  var table = Table.new(settings)
  table.show([140, 140])
  checked_run(edit table, 2)
  table.show([130, 129])
  expect pictures_in(edit table, 1) == [formed(0, 3, 3)]
}

test "a frame forms with its slopes smoothed and its hollows, and stays formed as a ball rolls" {
  var table = Table.new(Settings { columns: 6, rows: 1, max_step: 24, rows_per_tick: 1 })
  ball = table.add_ball(Place { x: 0, y: 0 })
  table.show([128, 128, 128, 128, 128, 176])
  expect pictures_in(edit table, 2) == [formed(0, 1, 2)]
  expect table.heights() == [104, 128, 128, 128, 140, 164]
  table.send(ball, Place { x: 3, y: 0 })
  expect pictures_in(edit table, 40) == [formed(0, 1, 2)] and not table.is_carrying()
}

test "when every frame is played, each has its time after it has formed" {
  var once = small_table(2), looping = small_table(2)
  once.play(three_frames(), 2, repeats: false, plays_every_frame: true)
  looping.play(three_frames(), 2, plays_every_frame: true)
  lap = [formed(0, 1, 4), formed(1, 6, 9), formed(2, 11, 14)]
  expect pictures_in(edit once, 40) == lap
  expect pictures_in(edit looping, 19) == [lap[0], lap[1], lap[2], formed(0, 16, 19)]
}

test "a lone frame is taken only once" {
  var table = small_table(2)
  table.play([flat(140)], 1, repeats: each(true, false), plays_every_frame: true)
  expect pictures_in(edit table, 20) == [formed(0, 1, 4)]
}

test "a frame's time may be as long as an Int" {
  var table = small_table(2)
  table.play(three_frames(), Int.max_value(), plays_every_frame: true)
  expect pictures_in(edit table, 20) == [formed(0, 1, 4)]
}

test "playing every frame goes on after a refusal, and gives way to a new animation" {
  var table = small_table(2)
  table.play(three_frames(), 2, plays_every_frame: true)
  checked_run(edit table, 4)
  expect table.play([], 1, plays_every_frame: true) fails :no_frames
  expect table.play([[1]], 1, plays_every_frame: true) fails :wrong_frame_size(0)
  checked_run(edit table, 2)
  expect table.picture() == Picture { frame: 1, taken_at: 6 }
  table.show(flat(160))
  expect pictures_in(edit table, 20) == [formed(0, 10, 13)] and table.heights() == flat(160)
}

// Plays the three frames at 4 ticks each on a fast bus, and pauses halfway through the second.
fn paused_after_tick_6(plays_every_frame: Bool = false) -> Table {
  var table = small_table(8)
  table.play(three_frames(), 4, plays_every_frame: plays_every_frame)
  checked_run(edit table, 6)
  expect not table.is_paused()
  table.pause()
  table
}

test "a pause keeps the frame on show, which has the rest of its time afterward" {
  var table = paused_after_tick_6(plays_every_frame: each(false, true))
  repeats_calls = each(false, true)
  for tick in 7..=16 {
    checked_tick(edit table)
    expect table.is_paused() and table.commands() == [] and table.picture() == formed(1, 5, 5)
    if repeats_calls and tick == 10 { table.pause() }
  }

  table.resume()
  expect not table.is_paused() and pictures_in(edit table, 1) == [formed(1, 5, 5)]
  if repeats_calls { table.resume() }
  expect pictures_in(edit table, 6) == [formed(1, 5, 5), formed(2, 19, 19), formed(0, 23, 23)]
}

test "the first frame is still taken if the pause comes before it" {
  (plays_every_frame, next_at) = each((false, 15), (true, 14))
  var table = small_table(8)
  table.play(three_frames(), 4, plays_every_frame: plays_every_frame)
  table.pause()
  expect pictures_in(edit table, 10) == [formed(0, 1, 1)]
  table.resume()
  expect pictures_in(edit table, 5) == [formed(0, 1, 1), formed(1, next_at, next_at)]
}

// The bus is busy with the still frame until tick 4.
test "with no frame on show, a pause takes the one that was due when it began" {
  var table = small_table(2)
  table.show(flat(160))
  checked_run(edit table, 1)
  table.play(three_frames(), 1)
  expect pictures_in(edit table, 1) == []
  table.pause()
  expect pictures_in(edit table, 20) == [formed(1, 5, 8)]
}

test "a paused frame forms and stays, even if a later one was already due" {
  var table = small_table(2)
  table.play(three_frames(), 2, repeats: false)
  checked_run(edit table, 3)
  table.pause()
  expect pictures_in(edit table, 7) == [formed(0, 1, 4)]
  table.resume()
  expect pictures_in(edit table, 20) == [formed(1, 11, 14), formed(2, 15, 18)]
}

test "when every frame is played, one that forms in a pause has its time after the resume" {
  var table = small_table(2)
  table.play(three_frames(), 2, repeats: false, plays_every_frame: true)
  checked_run(edit table, 2)
  table.pause()
  expect pictures_in(edit table, 8) == [formed(0, 1, 4)]
  table.resume()
  expect pictures_in(edit table, 20) == [formed(0, 1, 4), formed(1, 12, 15), formed(2, 17, 20)]
}

test "a still frame ends the pause, unless it's refused" {
  var table = paused_after_tick_6()
  checked_run(edit table, 1)
  expect table.show([160]) fails :wrong_frame_size(0)
  expect table.is_paused() and pictures_in(edit table, 1) == [formed(1, 5, 5)]
  table.show(flat(160))
  expect not table.is_paused() and pictures_in(edit table, 1) == [formed(0, 9, 9)]
  table.pause()
  expect table.is_paused()
}

test "a new animation ends the pause, and starts from its beginning" {
  var table = paused_after_tick_6()
  expect table.play([], 4) fails :no_frames
  expect table.is_paused() and pictures_in(edit table, 4) == [formed(1, 5, 5)]
  table.play(three_frames(), 4)
  expect not table.is_paused()
  expect pictures_in(edit table, 5) == [formed(0, 11, 11), formed(1, 15, 15)]
}

test "with no animation, there's nothing to pause or resume" {
  var table = small_table(8)
  if each(true, false) { table.pause() } else { table.resume() }
  expect not table.is_paused()
  table.play(three_frames(), 4)
  expect pictures_in(edit table, 9) == [formed(0, 1, 1), formed(1, 5, 5), formed(2, 9, 9)]
}

test "a ball keeps its pace through a pause" {
  var table = Table.new(Settings { columns: 16, rows: 8, max_step: 24, rows_per_tick: 8 })
  table.play(three_frames().map(frame => List.filled(16 * 8, frame[0])), 4)
  table.send(table.add_ball(Place { x: 1, y: 2 }), Place { x: 11, y: 2 })
  checked_run(edit table, 6)
  table.pause()
  expect pictures_in(edit table, 100).map(picture => (picture.frame, picture.taken_at)) == [(1, 5)]
  expect table.balls()[0].status is :delivered(82)
}

test "without its paused ticks, a show is the same as one that was never paused" (
  pauses: List<Bool>,
) {
  var table = small_table(8)
  table.play(three_frames(), 3, plays_every_frame: each(false, true))
  checked_run(edit table, 1)
  var unpaused = copy table
  for is_paused in pauses {
    if is_paused { table.pause() } else { table.resume() }
    checked_tick(edit table)
    if not is_paused { unpaused.tick() }
    expect table.picture()?.frame == unpaused.picture()?.frame
    expect table.heights() == unpaused.heights()
  }
}
